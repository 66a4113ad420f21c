file,line,label,voices,cents,drift,cluster
tape.csv,3,0:00,bass-middle,358.712,0,habit 2
tape.csv,3,0:00,middle-top,346.173,0,habit 2
tape.csv,3,0:00,bass-top,704.885,0,habit 4
tape.csv,4,0:02,bass-middle,348.058,0,habit 2
tape.csv,4,0:02,middle-top,351.027,0,habit 2
tape.csv,4,0:02,bass-top,699.085,0,habit 4
tape.csv,5,0:04,bass-middle,494.235,0,habit 3
tape.csv,5,0:04,middle-top,202.277,0,habit 1
tape.csv,5,0:04,bass-top,696.512,0,habit 4
tape.csv,6,0:06,bass-middle,496.054,0,habit 3
tape.csv,6,0:06,middle-top,210.804,0,habit 1
tape.csv,6,0:06,bass-top,706.858,0,habit 4
tape.csv,7,0:08,bass-middle,354.379,0,habit 2
tape.csv,7,0:08,middle-top,347.430,0,habit 2
tape.csv,7,0:08,bass-top,701.809,0,habit 4
tape.csv,8,0:10,bass-middle,351.567,0,habit 2
tape.csv,8,0:10,middle-top,349.287,0,habit 2
tape.csv,8,0:10,bass-top,700.854,0,habit 4
tape.csv,9,0:12,bass-middle,508.903,0,habit 3
tape.csv,9,0:12,middle-top,198.883,0,habit 1
tape.csv,9,0:12,bass-top,707.786,0,habit 4
tape.csv,10,0:14,bass-middle,495.046,17,habit 3
tape.csv,10,0:14,middle-top,217.937,17,habit 1
tape.csv,10,0:14,bass-top,712.983,17,habit 4
tape.csv,11,0:16,bass-middle,494.054,17,habit 3
tape.csv,11,0:16,middle-top,198.551,17,habit 1
tape.csv,11,0:16,bass-top,692.605,17,habit 4
tape.csv,12,0:18,bass-middle,489.726,17,habit 3
tape.csv,12,0:18,middle-top,213.409,17,habit 1
tape.csv,12,0:18,bass-top,703.135,17,habit 4
tape.csv,13,0:20,bass-middle,355.917,17,habit 2
tape.csv,13,0:20,middle-top,356.195,17,habit 2
tape.csv,13,0:20,bass-top,712.112,17,habit 4
tape.csv,14,0:22,bass-middle,354.075,17,habit 2
tape.csv,14,0:22,middle-top,352.125,17,habit 2
tape.csv,14,0:22,bass-top,706.200,17,habit 4
tape.csv,15,0:24,bass-middle,491.067,17,habit 3
tape.csv,15,0:24,middle-top,209.878,17,habit 1
tape.csv,15,0:24,bass-top,700.945,17,habit 4
tape.csv,16,0:26,bass-middle,482.184,17,habit 3
tape.csv,16,0:26,middle-top,207.618,17,habit 1
tape.csv,16,0:26,bass-top,689.802,17,habit 4
tape.csv,17,0:28,bass-middle,345.364,17,habit 2
tape.csv,17,0:28,middle-top,349.124,17,habit 2
tape.csv,17,0:28,bass-top,694.488,17,habit 4
tape.csv,19,3:00,bass-middle,354.621,0,habit 2
tape.csv,19,3:00,middle-top,356.297,0,habit 2
tape.csv,19,3:00,bass-top,710.918,0,habit 4
tape.csv,20,3:02,bass-middle,348.592,0,habit 2
tape.csv,20,3:02,middle-top,347.474,0,habit 2
tape.csv,20,3:02,bass-top,696.066,0,habit 4
tape.csv,21,3:04,bass-middle,494.678,0,habit 3
tape.csv,21,3:04,middle-top,200.775,0,habit 1
tape.csv,21,3:04,bass-top,695.453,0,habit 4
tape.csv,22,3:06,bass-middle,502.602,0,habit 3
tape.csv,22,3:06,middle-top,202.205,0,habit 1
tape.csv,22,3:06,bass-top,704.807,0,habit 4
tape.csv,23,3:08,bass-middle,346.978,0,habit 2
tape.csv,23,3:08,middle-top,355.846,0,habit 2
tape.csv,23,3:08,bass-top,702.824,0,habit 4
tape.csv,24,3:10,bass-middle,352.474,0,habit 2
tape.csv,24,3:10,middle-top,353.789,0,habit 2
tape.csv,24,3:10,bass-top,706.263,0,habit 4
tape.csv,25,3:12,bass-middle,505.747,0,habit 3
tape.csv,25,3:12,middle-top,199.510,0,habit 1
tape.csv,25,3:12,bass-top,705.257,0,habit 4
tape.csv,26,3:14,bass-middle,495.851,12,habit 3
tape.csv,26,3:14,middle-top,214.331,12,habit 1
tape.csv,26,3:14,bass-top,710.182,12,habit 4
tape.csv,27,3:16,bass-middle,496.376,12,habit 3
tape.csv,27,3:16,middle-top,200.091,12,habit 1
tape.csv,27,3:16,bass-top,696.467,12,habit 4
tape.csv,28,3:18,bass-middle,501.245,12,habit 3
tape.csv,28,3:18,middle-top,207.291,12,habit 1
tape.csv,28,3:18,bass-top,708.536,12,habit 4
tape.csv,29,3:20,bass-middle,352.976,12,habit 2
tape.csv,29,3:20,middle-top,347.897,12,habit 2
tape.csv,29,3:20,bass-top,700.873,12,habit 4
tape.csv,30,3:22,bass-middle,345.442,12,habit 2
tape.csv,30,3:22,middle-top,357.366,12,habit 2
tape.csv,30,3:22,bass-top,702.808,12,habit 4
tape.csv,31,3:24,bass-middle,495.082,12,habit 3
tape.csv,31,3:24,middle-top,202.551,12,habit 1
tape.csv,31,3:24,bass-top,697.633,12,habit 4
tape.csv,32,3:26,bass-middle,497.905,12,habit 3
tape.csv,32,3:26,middle-top,201.447,12,habit 1
tape.csv,32,3:26,bass-top,699.352,12,habit 4
tape.csv,33,3:28,bass-middle,347.362,12,habit 2
tape.csv,33,3:28,middle-top,351.392,12,habit 2
tape.csv,33,3:28,bass-top,698.754,12,habit 4
