piece,bass,middle,top
Lile,120.17,,178.58
Lile,132.19,,197.76
Lile,146.25,,218.14
Lile,132.71,,198.03
Lile,120.07,,179.40
Lile,132.40,,198.42
Lile,146.21,,218.37
Lile,132.42,,198.50
Lile,120.09,,179.75
Lile,132.54,,198.39
Lile,146.46,,218.79
Lile,132.29,,198.53
Lile,119.83,,180.04
Lile,132.55,,198.65
Lile,146.34,,219.74
Lile,132.76,,199.05
Lile,120.02,,180.38
Lile,132.52,,199.15
Lile,146.20,,219.74
Lile,132.52,,199.42
Lile,119.85,,180.69
Lile,132.45,,199.71
Lile,146.54,,220.72
Lile,132.52,,199.61
Odoia,137.02,,207.28
Odoia,151.16,,228.70
Odoia,167.21,,253.08
Odoia,150.69,,228.61
Odoia,136.97,,206.68
Odoia,151.38,,227.62
Odoia,167.04,,251.90
Odoia,151.16,,228.00
Odoia,136.94,,205.89
Odoia,151.19,,227.13
Odoia,166.88,,251.49
Odoia,150.83,,227.10
Odoia,137.09,,205.77
Odoia,151.62,,226.34
Odoia,166.95,,250.24
Odoia,151.21,,226.46
Odoia,136.70,,204.69
Odoia,151.20,,226.07
Odoia,167.17,,249.45
Odoia,151.41,,225.55
Odoia,137.12,,204.24
Odoia,151.28,,225.17
Odoia,166.91,,248.42
Odoia,151.27,,224.59
