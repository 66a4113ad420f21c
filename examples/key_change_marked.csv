bass,middle,top,piece
133.19,163.092,197.847,
120.089,158.871,180.225,
133.285,162.268,199.677,
147.359,195.7,218.599,
132.694,176.738,199.11,
133.662,161.615,198.591,
132.361,176.227,199.885,
145.279,179.562,220.044,
132.065,162.433,199.431,
132.917,162.66,198.736,
132.432,163.035,199.365,
146.223,179.686,218.576,
161.545,215.844,243.279,
146.196,178.776,219.212,
161.499,197.55,243.442,
161.821,198.152,243.571,
146.173,194.597,218.323,
132.491,161.955,199.3,
132.61,177.327,198.585,
147.168,178.855,220.79,
146.615,178.496,219.01,
145.968,196.38,217.9,
161.528,196.56,243.295,
146.137,196.333,219.888,
161.226,197.736,241.649,
146.274,179.037,220.946,
161.812,215.59,242.006,
162.674,197.622,242.927,
146.306,194.719,220.261,
132.653,161.694,199.542,
120.668,146.904,180.231,
131.922,176.082,198.231,
136.816,167.111,204.614,lower key
137.114,167.888,203.984,
150.195,200.674,226.577,
136.747,182.137,204.819,
123.987,151.714,185.258,
136.121,182.694,205.468,
123.757,151.675,184.631,
123.142,164.429,185.765,
136.223,181.197,203.723,
150.769,183.504,226.482,
151.079,200.108,226.26,
135.794,166.947,206.011,
123.403,150.546,185.665,
112.457,148.516,168.506,
123.891,164.893,185.397,
112.782,149.163,169.119,
112.054,136.983,167.047,
112.15,136.035,167.212,
123.133,151.558,185.428,
137.066,166.472,203.678,
150.382,183.796,226.654,
136.63,167.718,204.074,
150.306,184.716,226.392,
166.989,203.612,248.76,
183.439,223.973,277.185,
165.4,202.756,248.872,
183.647,223.426,275.541,
182.846,225.362,274.878,
184.152,224.481,274.382,
166.388,223.025,249.595,
150.919,202.043,227.747,
150.127,200.642,225.868,
