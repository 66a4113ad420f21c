bass,middle,top
124.72,152.84,187.25
137.86,169.15,206.12
152.14,202.67,227.93
137.82,183.70,207.98
124.91,152.78,187.61
137.43,168.39,206.91
151.87,202.14,227.76
137.23,183.92,207.10
125.40,165.97,186.87
137.50,183.53,206.35
152.10,185.71,226.99
137.97,168.07,206.75
124.36,165.90,185.98
137.05,183.21,206.33
151.52,185.63,226.44
137.28,167.76,205.41
124.38,151.97,186.04
137.04,167.74,205.61
151.41,201.52,227.56
137.56,183.07,205.44
123.92,152.04,186.06
137.40,167.74,205.67
150.96,201.51,226.18
136.40,182.46,204.77
123.75,165.46,186.57
136.78,182.07,205.52
151.28,184.99,225.98
136.51,167.69,204.49
123.76,165.36,186.06
136.37,181.86,204.76
150.34,184.53,225.66
136.66,166.64,204.42
