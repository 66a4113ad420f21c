bass,middle,top
120.0,,179.24
132.49,,197.31
146.28,,218.21
161.51,,240.96
161.51,,241.26
146.28,,218.05
132.49,,197.8
120.0,,179.17
120.0,,179.18
132.49,,197.97
146.28,,218.76
161.51,,241.7
161.51,,241.64
146.28,,219.29
132.49,,198.48
120.0,,179.3
120.0,,180.29
132.49,,198.78
146.28,,219.49
161.51,,242.72
161.51,,242.82
146.28,,219.98
132.49,,199.12
120.0,,180.65
120.0,,180.37
132.49,,199.92
146.28,,220.14
161.51,,243.46
161.51,,243.63
146.28,,220.81
132.49,,199.98
120.0,,181.36
