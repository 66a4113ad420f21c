bass,middle,top
149.91,183.83,224.89
165.39,202.16,248.16
183.10,243.60,274.62
165.42,220.50,248.10
149.08,183.55,224.75
165.32,201.34,246.71
181.84,242.54,273.52
164.92,220.06,247.05
149.41,199.14,223.63
165.41,219.82,247.82
181.53,222.14,272.48
164.52,201.73,246.99
148.81,198.06,223.18
164.84,218.62,246.70
181.55,221.25,272.10
164.68,200.03,246.10
