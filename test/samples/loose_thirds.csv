bass,middle,top
110,133.104,
110,,165.094
110,137.309,
110,,164.803
110,132.307,
110,,166.026
110,134.217,
110,,165.368
110,132.932,
110,,164.95
110,136.206,
110,,163.989
110,135.741,
110,,165.244
110,136.042,
110,,164.442
110,135.203,
110,,164.684
110,135.332,
110,,165.022
110,132.746,
110,,165.131
110,132.034,
110,,165.284
110,134.091,
110,,164.596
110,130.358,
110,,164.23
110,133.699,
110,,165.782
110,133.833,
110,,164.641
110,134.585,
110,,165.206
110,135.464,
110,,166.291
110,133.964,
110,,164.878
110,139.075,
110,,164.765
110,137.026,
110,,165.058
110,134.463,
110,,165.512
110,136.573,
110,,165.325
110,133.416,
110,,164.914
110,134.952,
110,,164.841
110,135.6,
110,,165.413
110,134.829,
110,,164.549
110,138.153,
110,,165.7
110,134.707,
110,,164.986
110,136.785,
110,,163.727
110,135.888,
110,,164.498
110,134.34,
110,,165.568
110,133.264,
110,,164.725
110,132.54,
110,,165.884
110,136.382,
110,,164.381
110,137.662,
110,,165.63
110,131.228,
110,,164.129
110,133.56,
110,,165.461
110,131.696,
110,,164.312
110,135.077,
110,,165.168
