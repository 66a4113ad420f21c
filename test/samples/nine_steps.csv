bass,middle,top
122.08,147.284,177.435
147.807,179.296,220.608
147.969,197.959,223.768
133.565,197.283,264.81
135.774,133.872,198.477
121.649,149.253,197.283
121.649,177.435,217.273
164.788,198.933,241.947
161.838,199.367,244.161
110.06,149.532,163.548
122.974,181.659,244.256
133.01,134.62,199.81
110.894,133.01,180.572
121.786,181.411,220.608
109.697,134.972,162.141
134.164,164.788,198.23
134.62,179.018,196.789
163.371,241.315,325.033
120.658,122.666,180.178
148.458,183.565,247.06
164.103,245.333,293.161
149.021,180.376,217.273
109.568,133.01,164.103
109.282,145.556,162.818
147.807,218.864,300.57
132.762,133.399,196.789
165.097,199.586,269.944
149.253,220.867,266.02
121.251,149.253,181.941
121.115,149.907,183.565
149.532,198.477,218.226
134.164,199.586,262.321
147.641,149.253,218.864
149.021,179.766,243.298
131.834,197.283,241.645
150.585,180.973,218.565
163.727,200.568,242.502
146.581,201.76,217.818
164.103,240.941,323.874
121.384,120.245,181.941
147.969,181.411,239.889
163.371,241.315,297.636
165.097,199.586,242.768
162.141,199.81,242.23
162.818,221.142,245.948
147.284,221.789,293.926
135.435,134.164,201.76
146.581,179.296,245.333
147.641,220.608,268.329
149.907,182.739,222.204
148.818,180.77,216.296
109.432,149.021,163.727
149.253,222.761,300.074
110.571,110.18,163.009
111.381,134.164,179.541
133.01,199.151,244.495
110.304,134.788,163.548
134.019,163.371,196.789
164.788,219.881,242.502
148.818,219.881,300.866
120.822,122.974,180.376
164.103,200.044,269.239
122.247,178.237,219.137
120.822,148.632,181.659
131.834,162.818,200.879
119.944,164.788,181.411
161.433,238.81,321.68
133.565,134.788,200.294
119.944,146.214,201.76
147.807,219.137,268.623
110.433,134.164,163.192
133.399,165.097,199.151
163.192,217.818,245.333
163.009,243.857,327.22
164.533,162.393,247.06
109.282,135.774,179.018
122.974,179.018,219.64
163.371,198.477,240.491
163.911,195.904,240.491
165.511,220.12,242.23
110.18,161.433,220.843
145.556,146.214,221.445
147.284,178.684,242.23
147.284,218.864,263.667
134.164,162.393,200.294
165.097,200.294,243.298
163.009,223.768,241.315
136.388,200.294,274.666
108.637,109.94,164.103
120.47,149.532,199.151
136.388,202.672,241.315
120.658,150.585,180.77
110.894,133.722,165.097
134.788,179.541,199.151
162.393,242.502,332.224
148.632,148.458,216.296
163.548,195.904,267.744
132.429,199.367,245.333
163.727,196.789,245.948
146.214,181.185,218.565
122.247,163.911,181.941
161.838,242.23,328.007
136.388,133.565,197.959
163.192,199.81,268.924
162.393,243.298,299.814
147.468,179.018,223.768
123.53,147.284,180.572
148.292,200.044,220.867
109.113,165.097,218.384
149.253,150.585,220.12
111.884,133.722,179.296
134.788,200.568,243.857
133.01,161.838,199.81
122.247,146.581,181.659
133.01,180.178,199.81
160.707,243.571,321.181
134.311,133.01,197.283
109.568,134.019,179.766
110.06,164.788,202.672
132.429,163.009,200.044
120.658,150.585,179.766
136.388,180.77,200.568
135.435,202.672,273.244
121.251,121.115,179.018
121.115,147.807,200.879
147.468,219.393,270.363
108.148,131.834,163.009
149.907,180.178,222.761
119.405,163.009,177.435
148.458,220.12,292.02
148.458,149.021,222.204
110.571,134.972,181.411
111.102,163.192,198.71
108.909,135.435,162.615
134.62,161.433,197.652
121.786,161.433,179.541
122.247,179.766,241.869
110.06,108.148,163.727
131.834,162.615,216.296
120.245,182.739,219.881
134.788,202.672,297.264
109.697,164.533,244.495
122.974,181.941,267.444
146.581,220.867,326.741
122.666,180.376,268.924
110.722,162.615,238.81
133.399,201.76,292.428
109.282,164.308,242.502
110.18,161.838,244.875
136.388,199.586,299.814
147.468,219.393,330.193
162.141,243.571,367.129
131.834,198.933,294.166
163.548,245.333,362.822
161.433,239.889,361.144
121.928,177.435,268.623
163.911,240.941,357.368
135.182,199.367,294.936
147.807,219.137,324.282
134.019,197.959,294.568
