piece,label,bass,middle,top
Lile,,,,
,0:00,118.10,145.29,177.45
,0:02,130.77,159.89,195.83
,0:04,144.40,192.11,215.92
,0:06,130.47,173.76,196.26
,0:08,118.73,145.70,178.08
,0:10,131.15,160.68,196.60
,0:12,144.24,193.53,217.09
,0:14,131.44,174.95,198.42
,0:16,119.45,158.90,178.21
,0:18,131.95,175.09,198.06
,0:20,145.02,178.12,218.81
,0:22,131.71,161.60,198.05
,0:24,119.95,159.29,179.82
,0:26,132.95,175.65,198.03
,0:28,146.39,178.71,218.64
Odoia,,,,
,3:00,138.70,170.23,209.13
,3:02,154.13,188.51,230.41
,3:04,169.83,226.00,253.79
,3:06,153.66,205.42,230.87
,3:08,139.33,170.25,209.10
,3:10,153.85,188.59,231.35
,3:12,169.33,226.78,254.48
,3:14,153.96,205.02,232.04
,3:16,140.07,186.58,209.44
,3:18,154.02,205.74,231.91
,3:20,170.72,209.33,255.92
,3:22,155.41,189.73,233.23
,3:24,140.37,186.84,210.03
,3:26,155.30,207.05,232.60
,3:28,171.43,209.52,256.67
