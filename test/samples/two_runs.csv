piece,bass,middle,top
first run,130.63,160.49,196.96
first run,144.31,176.31,216.69
first run,159.52,212.86,238.35
first run,143.73,192.42,216.49
first run,130.90,160.02,195.61
first run,143.76,177.13,215.64
first run,158.36,210.85,238.04
first run,143.59,191.12,215.29
first run,129.95,173.33,195.30
first run,143.30,190.07,215.20
first run,157.45,193.28,236.15
first run,142.92,174.63,214.49
first run,130.30,172.29,194.35
first run,142.18,189.91,214.25
first run,157.25,192.69,235.99
first run,141.97,174.41,213.06
second run,145.51,178.81,218.87
second run,161.02,197.75,241.83
second run,177.86,238.14,266.66
second run,160.72,214.12,241.50
second run,146.22,184.31,219.58
second run,161.89,198.10,242.17
second run,178.53,237.53,266.64
second run,161.52,214.85,241.71
second run,146.70,194.92,218.79
second run,161.19,216.00,241.69
second run,178.30,218.19,267.32
second run,161.44,197.11,241.57
second run,145.96,194.41,219.45
second run,161.80,214.38,242.14
second run,177.59,217.52,266.85
second run,161.26,197.13,240.36
second run,142.98,174.34,213.47
second run,157.60,192.34,235.24
second run,173.93,231.72,260.09
second run,157.66,209.86,235.41
second run,143.10,174.56,213.22
second run,157.52,192.66,236.57
second run,173.18,232.06,261.17
second run,157.61,209.97,236.76
