bass,middle,top
,134.092,
,148.049,
,163.459,
,180.474,
,180.474,
,163.459,
,148.049,
,134.092,
110,134.092,163.459
121.45,148.049,180.474
134.092,163.459,199.259
148.049,180.474,220
148.049,180.474,220
134.092,163.459,199.259
121.45,148.049,180.474
110,134.092,163.459
109.366,133.319,162.518
120.75,147.196,179.434
133.319,162.518,198.112
147.196,179.434,218.733
147.196,179.434,218.733
133.319,162.518,198.112
120.75,147.196,179.434
109.366,133.319,162.518
108.737,132.551,161.582
120.055,146.349,178.401
132.551,161.582,196.971
146.349,178.401,217.473
146.349,178.401,217.473
132.551,161.582,196.971
120.055,146.349,178.401
108.737,132.551,161.582
103.826,126.566,154.285
114.633,139.74,170.345
126.566,154.285,188.076
139.74,170.345,207.652
103.826,138.431,
103.826,138.752,
103.826,138.112,
103.826,,183.401
