bass,middle,top
110,134.092,163.459
121.45,148.049,180.474
134.092,163.459,199.259
148.049,180.474,220
148.049,180.474,220
134.092,163.459,199.259
121.45,148.049,180.474
110,134.092,163.459
109.051,132.935,162.049
120.402,146.772,178.917
132.935,162.049,197.54
146.772,178.917,218.102
146.772,178.917,218.102
132.935,162.049,197.54
120.402,146.772,178.917
109.051,132.935,162.049
108.11,131.788,160.651
119.363,145.506,177.373
131.788,160.651,195.836
145.506,177.373,216.221
145.506,177.373,216.221
131.788,160.651,195.836
119.363,145.506,177.373
108.11,131.788,160.651
107.178,130.651,159.265
118.334,144.25,175.843
130.651,159.265,194.147
144.25,175.843,214.355
144.25,175.843,214.355
130.651,159.265,194.147
118.334,144.25,175.843
107.178,130.651,159.265
,,
,,
,,
,,
,,
,,
,,
,,
,,
,,
,,
,,
,,
,,
,,
,,
,,
,,
,,
,,
,,
,,
,,
,,
,,
,,
,,
,,
,,
,,
,,
,,
102.634,125.112,152.513
113.317,138.135,168.388
125.112,152.513,185.915
138.135,168.388,205.267
138.135,168.388,205.267
125.112,152.513,185.915
113.317,138.135,168.388
102.634,125.112,152.513
101.748,124.032,151.197
112.339,136.943,166.935
124.032,151.197,184.312
136.943,166.935,203.496
136.943,166.935,203.496
124.032,151.197,184.312
112.339,136.943,166.935
101.748,124.032,151.197
100.87,122.962,149.893
111.37,135.762,165.495
122.962,149.893,182.721
135.762,165.495,201.741
135.762,165.495,201.741
122.962,149.893,182.721
111.37,135.762,165.495
100.87,122.962,149.893
100,121.902,148.6
110.409,134.59,164.067
121.902,148.6,181.145
134.59,164.067,200
134.59,164.067,200
121.902,148.6,181.145
110.409,134.59,164.067
100,121.902,148.6
