 Piece ,bass,middle,top
Lile,120.03,147.31,179.62
 Lile ,132.65,161.90,198.40
,146.60,194.57,218.92
Lile,132.28,176.43,198.08
Lile,119.64,145.92,179.07
 Lile ,131.64,160.80,196.98
,144.78,193.55,217.91
Lile,131.39,175.24,196.63
Lile,118.94,158.61,178.76
 Lile ,130.95,174.67,195.90
,144.53,176.23,216.35
Lile,131.25,159.44,196.75
Lile,118.54,157.72,177.87
 Lile ,130.80,174.50,195.86
,143.88,176.11,215.63
Lile,130.34,159.27,196.02
Odoia,141.01,172.78,211.28
Odoia,155.94,191.13,233.94
Odoia,172.80,228.96,258.31
Odoia,155.83,207.60,234.03
Odoia,141.56,173.36,212.49
Odoia,157.16,191.76,233.67
Odoia,172.85,229.89,258.85
Odoia,157.09,208.59,233.88
Odoia,142.08,189.07,212.40
Odoia,156.56,208.76,235.33
Odoia,173.20,212.25,261.17
Odoia,156.87,192.02,235.62
Odoia,142.83,189.54,214.43
Odoia,156.96,209.29,236.13
Odoia,173.63,212.65,261.24
Odoia,157.97,193.10,236.42
Lile,126.65,155.04,190.80
Lile,139.48,171.58,209.24
Lile,155.20,206.39,232.95
Lile,140.05,187.02,210.19
Lile,126.78,155.51,189.95
Lile,140.10,171.91,210.36
Lile,154.66,207.33,232.25
Lile,140.03,186.91,210.08
Lile,126.89,169.09,191.40
Lile,140.22,186.92,210.66
Lile,155.53,189.40,231.89
Lile,141.02,171.06,210.15
Lile,127.20,170.13,190.09
Lile,139.43,187.13,210.08
Lile,154.67,189.70,232.34
Lile,140.31,171.46,210.96
lile,133.15,162.13,199.15
lile,146.87,180.36,220.27
lile,161.50,216.19,242.52
