bass,middle,top
161.78,197.75,242.64
132.73,177.1,199.42
120.04,146.72,180.63
146.22,194.84,219.66
132.74,162.47,199.03
162.19,215.11,242.65
132.66,131.28,132.59
120.33,118.7,120.09
119.86,160.38,179.74
161.54,159.94,161.91
146.34,178.63,219.43
119.6,146.3,179.91
161.47,215.19,242.52
132.53,176.72,198.92
161.36,163.23,160.75
119.94,146.17,179.71
146.33,178.58,219.58
146.24,178.35,219.4
132.21,177.14,198.46
146.22,178.45,220.07
132.46,176.29,198.2
120.03,121.37,119.77
161.96,163.1,161.11
161.68,215.85,243.2
120.06,118.79,120.43
133.12,161.46,198.3
120.1,121.29,119.99
