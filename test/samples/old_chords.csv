bass,middle,top
161.49,196.73,242.92
120.14,159.88,180.08
145.88,206.97,
161.37,214.4,241.67
161.82,197.42,242.22
146.39,178.74,219.63
162.22,215.35,241.46
161.23,197.22,241.94
132.74,162.15,198.45
120.4,159.24,179.92
146.15,207.63,
119.9,159.86,179.8
146.26,178.75,220.13
119.5,146.49,180.1
132.73,187.41,
161.57,228.32,
119.8,146.78,179.34
146.1,177.53,219.38
146.4,194.93,218.53
161.36,215.14,242.59
120.19,146.52,179.9
161.63,196.75,242.86
161.28,214.82,241.72
146.15,194.44,219.68
132.72,161.68,198.73
