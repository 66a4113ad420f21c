label,bass,middle,top
0:00,135.86,180.78,204.86
0:01,123.44,152.81,184.79
0:03,122.83,165.23,184.18
0:04,135.53,167.63,202.74
0:06,149.14,184.07,224.76
0:07,150.02,166.87,225.62
0:08,149.18,185.24,224.00
0:10,134.37,163.79,202.39
0:12,148.63,168.32,223.24
0:14,149.85,182.76,223.89
0:16,149.51,199.19,223.42
0:18,133.95,165.74,203.09
0:20,147.98,182.60,223.11
0:21,134.88,167.53,201.22
0:23,121.93,162.82,185.03
0:24,135.35,174.65,201.87
0:25,121.99,162.84,184.27
0:27,122.49,129.63,183.13
0:29,121.88,148.96,183.73
0:30,122.21,162.48,184.38
0:31,121.82,183.46,224.71
0:32,135.34,165.96,202.09
0:33,121.52,149.41,184.06
0:35,133.49,164.21,201.37
0:37,148.15,185.50,223.51
0:38,148.19,187.00,223.23
0:39,164.43,198.17,246.24
0:40,147.68,181.17,221.86
0:42,163.26,188.95,247.27
0:44,179.77,270.81,362.75
0:46,181.37,219.70,268.01
0:47,163.73,201.39,246.58
0:49,180.14,203.74,270.39
0:51,181.68,220.41,270.69
0:52,162.96,246.55,327.40
0:53,147.44,221.46,
0:54,148.19,182.31,222.15
0:55,163.32,199.71,245.13
0:57,149.29,197.96,223.23
0:59,162.95,184.09,244.30
1:00,147.68,223.07,294.76
1:01,164.23,197.64,245.04
1:03,179.78,201.46,270.11
1:04,163.22,200.13,245.45
1:06,147.36,180.23,222.00
1:08,147.92,181.69,221.31
1:10,162.40,198.76,243.97
1:12,162.17,244.98,325.90
1:13,179.20,270.29,
1:15,180.30,219.00,267.20
1:16,162.50,198.79,242.86
1:18,148.03,179.44,220.87
1:20,146.73,219.57,293.45
1:22,133.21,162.56,200.24
1:24,147.63,220.59,
1:25,133.18,161.85,198.65
1:26,147.14,182.21,218.99
1:28,132.33,199.43,243.11
1:30,133.27,199.72,
1:32,133.77,162.94,197.59
1:34,146.26,177.46,218.45
1:36,161.08,199.03,243.55
1:38,145.83,195.99,218.45
1:40,162.29,243.06,
1:42,145.62,217.60,
1:43,131.64,197.57,
1:44,132.95,161.23,198.06
1:46,146.43,170.60,219.32
1:48,133.06,175.17,197.62
1:49,145.68,181.03,219.61
1:51,131.76,174.65,198.49
1:53,146.30,187.51,220.11
1:55,132.18,160.33,199.29
1:56,146.35,180.15,218.15
1:58,161.45,213.93,240.72
1:59,160.67,212.84,241.30
2:01,177.09,217.35,263.23
2:02,177.67,237.83,265.68
2:04,176.63,236.23,263.92
2:05,160.11,212.98,239.87
2:07,160.95,180.76,239.15
2:09,159.74,241.72,320.80
2:10,177.73,214.34,265.67
2:11,175.54,216.75,265.29
2:13,159.75,213.76,241.42
2:15,176.11,236.11,266.34
2:17,176.97,215.77,264.88
2:18,176.54,199.42,266.92
2:19,176.46,219.94,264.09
2:21,160.72,215.57,238.08
2:22,160.32,197.29,241.43
2:24,159.89,241.67,319.83
2:25,175.89,198.73,264.68
2:26,159.04,212.99,239.39
2:28,158.52,239.45,291.47
2:30,176.64,264.31,352.43
2:31,176.88,212.91,263.06
2:32,159.24,180.15,237.46
2:34,143.84,217.68,289.32
2:36,159.77,196.47,240.29
2:37,143.35,176.70,216.97
2:38,130.28,172.73,195.64
2:40,117.91,143.30,176.84
2:42,131.49,173.69,194.96
2:44,118.02,157.51,176.22
2:45,118.83,143.72,177.44
2:47,130.25,174.39,196.07
2:48,118.11,131.49,176.06
2:49,118.21,145.64,177.24
2:51,117.80,144.91,176.88
2:52,117.74,143.48,178.02
2:54,118.05,143.22,175.61
2:55,117.52,132.79,176.30
2:57,129.82,159.67,195.76
2:59,143.66,175.14,215.99
3:00,158.01,196.23,237.97
3:02,174.01,198.81,261.10
3:04,175.20,263.34,345.92
3:05,173.78,216.19,261.59
3:07,174.75,233.30,261.50
