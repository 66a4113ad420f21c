bass,middle,top
110,134.092,163.459
121.45,148.049,180.474
134.092,163.459,199.259
148.049,180.474,220
148.049,180.474,220
134.092,163.459,199.259
121.45,148.049,180.474
110,134.092,163.459
109.051,132.935,162.049
120.402,146.772,178.917
132.935,162.049,197.54
146.772,178.917,218.102
146.772,178.917,218.102
132.935,162.049,197.54
120.402,146.772,178.917
109.051,132.935,162.049
108.11,131.788,160.651
119.363,145.506,177.373
131.788,160.651,195.836
145.506,177.373,216.221
145.506,177.373,216.221
131.788,160.651,195.836
119.363,145.506,177.373
108.11,131.788,160.651
107.178,130.651,159.265
118.334,144.25,175.843
130.651,159.265,194.147
144.25,175.843,214.355
144.25,175.843,214.355
130.651,159.265,194.147
118.334,144.25,175.843
107.178,130.651,159.265
,130.651,
,144.25,
,159.265,
,175.843,
,175.843,
,159.265,
,144.25,
,130.651,
,130.651,
,144.25,
,159.265,
,175.843,
,175.843,
,159.265,
,144.25,
,130.651,
,130.651,
,144.25,
,159.265,
,175.843,
,175.843,
,159.265,
,144.25,
,130.651,
,130.651,
,144.25,
,159.265,
,175.843,
,175.843,
,159.265,
,144.25,
,130.651,
107.178,130.651,159.265
118.334,144.25,175.843
130.651,159.265,194.147
144.25,175.843,214.355
144.25,175.843,214.355
130.651,159.265,194.147
118.334,144.25,175.843
107.178,130.651,159.265
106.253,129.524,157.891
117.313,143.006,174.326
129.524,157.891,192.472
143.006,174.326,212.506
143.006,174.326,212.506
129.524,157.891,192.472
117.313,143.006,174.326
106.253,129.524,157.891
105.336,128.406,156.529
116.301,141.772,172.822
128.406,156.529,190.811
141.772,172.822,210.673
141.772,172.822,210.673
128.406,156.529,190.811
116.301,141.772,172.822
105.336,128.406,156.529
104.428,127.299,155.179
115.297,140.549,171.331
127.299,155.179,189.165
140.549,171.331,208.855
140.549,171.331,208.855
127.299,155.179,189.165
115.297,140.549,171.331
104.428,127.299,155.179
