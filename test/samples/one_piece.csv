piece,bass,middle,top
Lile,121.98,149.86,182.67
,134.03,164.84,202.19
,148.60,198.08,222.66
,134.18,178.74,201.46
,121.50,149.17,182.67
Lile,133.75,164.47,201.21
,148.36,197.88,222.26
,133.36,178.72,200.15
,121.63,161.24,181.71
,134.25,177.41,200.55
Lile,147.10,180.29,220.80
,133.67,163.24,200.35
,120.95,160.29,181.75
,133.15,176.84,199.53
,147.26,180.31,220.09
Lile,133.02,162.88,199.98
