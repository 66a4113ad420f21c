bass,middle,top,piece
130.39,159.66,195.03,
143.21,175.17,215.22,
157.96,210.28,237.61,
143.39,191.25,214.57,
129.78,158.83,194.00,
143.40,175.44,216.03,
158.13,210.55,237.77,
143.17,191.09,214.47,
129.62,173.05,194.65,
143.02,190.05,214.69,
157.82,193.47,236.81,
143.21,174.84,214.39,
129.53,171.91,193.83,
142.57,191.07,214.06,
157.76,193.09,236.13,
142.10,174.95,213.72,
129.33,157.57,193.48,
142.90,174.99,213.10,
156.77,209.52,236.28,
142.42,189.84,213.07,
129.07,158.18,193.15,
141.78,173.81,213.75,
156.35,209.14,234.94,
142.08,189.28,213.20,
129.12,171.63,193.61,
141.96,189.01,213.20,
155.69,191.81,235.16,
121.25,147.39,181.06,lower key
133.11,163.19,198.96,
146.69,195.31,219.70,
132.65,176.89,199.23,
120.05,147.40,180.24,
131.77,162.94,198.94,
146.22,195.30,219.83,
132.60,176.33,198.97,
119.59,160.46,179.50,
132.36,176.47,198.75,
146.04,179.06,217.35,
132.20,161.79,198.15,
120.12,159.13,179.51,
131.45,176.10,197.36,
145.20,179.35,218.95,
131.91,161.53,197.21,
119.11,146.30,178.23,
131.83,160.62,197.69,
145.00,194.51,218.59,
131.43,174.58,197.03,
119.10,145.47,178.80,
131.74,160.86,196.96,
145.29,193.12,217.98,
131.18,175.59,196.79,
