piece,bass,middle,top
Lile,110,,164.842
,121.45,,184.927
,148.049,,220.69
,121.45,,181.484
,134.092,,198.866
,148.049,,221.63
,134.092,,200.522
,148.049,,224.104
,163.459,,243.547
,148.049,,220.098
,163.459,,247.199
,134.092,,201.015
,163.459,,244.87
,163.459,,247.721
,148.049,,220.883
,163.459,,244.613
,121.45,,180.865
,134.092,,198.308
,110,,164.435
,134.092,,199.209
,163.459,,242.136
,121.45,,182.989
,134.092,,201.373
,163.459,,245.955
,163.459,,245.212
,163.459,,245.299
,110,,163.634
,121.45,,183.281
,163.459,,245.126
,134.092,,200.594
,134.092,,201.524
,110,,165.255
,110,,165.907
,148.049,,220.788
,148.049,,220.974
,110,,165.447
,134.092,,200.299
,110,,166.106
,148.049,,218.275
,121.45,,183.523
,110,,163.289
,134.092,,203.547
,148.049,,223.177
,148.049,,222.253
,110,,165.66
,110,,164.728
,163.459,,243.298
,163.459,,245.756
,110,,165.586
,148.049,,221.062
,163.459,,244.072
,134.092,,201.852
,163.459,,245.756
,134.092,,199.586
,163.459,,244.785
,121.45,,182.903
,110,,165.133
,134.092,,202.137
,110,,166.976
,110,,163.289
,110,,166.221
,163.459,,240.995
,163.459,,246.832
,110,,164.312
,121.45,,182.668
,148.049,,220.974
,134.092,,199.973
,163.459,,246.537
,134.092,,201.448
,121.45,,182.525
,110,,164.554
,134.092,,201.085
,134.092,,202.359
,134.092,,199.472
,121.45,,182.256
,148.049,,222.094
,148.049,,222.767
,148.049,,222.334
,163.459,,246.285
,148.049,,219.308
,163.459,,242.839
,163.459,,244.35
,110,,162.679
,163.459,,243.427
,163.459,,244.613
,134.092,,200.059
,148.049,,224.366
,121.45,,181.938
,134.092,,201.015
,148.049,,223.894
,134.092,,199.348
,163.459,,243.547
,134.092,,202.976
,163.459,,244.439
,134.092,,200.735
,110,,163.136
,148.049,,221.231
,163.459,,243.661
,134.092,,204.176
,110,,164.842
Odoia,110,,162.647
,110,,163.013
,163.459,,242.675
,134.092,,198.376
,134.092,,198.961
,121.45,,180.195
,148.049,,219.886
,121.45,,180.036
,110,,162.862
,134.092,,198.472
,121.45,,180.614
,163.459,,243.436
,148.049,,219.025
,134.092,,199.012
,121.45,,180.674
,110,,163.646
,110,,163.352
,163.459,,243.154
,121.45,,181.07
,134.092,,199.525
,163.459,,243.411
,121.45,,180.783
,134.092,,200.444
,134.092,,199.428
,110,,163.498
,163.459,,243.19
,134.092,,199.726
,163.459,,243.502
,121.45,,180.792
,148.049,,220.563
,134.092,,199.928
,163.459,,243.682
,134.092,,200.073
,148.049,,221.191
,134.092,,200.618
,148.049,,220.362
,134.092,,200.4
,148.049,,221.036
,163.459,,245.06
,148.049,,221.237
,110,,164.517
,148.049,,221.32
,121.45,,182.009
,121.45,,182.161
,110,,164.184
,148.049,,221.226
,163.459,,245.087
,163.459,,245.057
,148.049,,222.056
,163.459,,244.873
,121.45,,181.982
,110,,165.101
,148.049,,222.211
,163.459,,245.484
,134.092,,200.787
,163.459,,244.597
,134.092,,201.727
,121.45,,182.641
,110,,165.087
,163.459,,245.547
,134.092,,201.354
,110,,165.792
,121.45,,182.374
,110,,165.424
,110,,164.829
,163.459,,246.314
,121.45,,182.839
,148.049,,222.693
,163.459,,245.774
,110,,165.493
,110,,165.438
,148.049,,222.589
,110,,165.578
,121.45,,182.871
,163.459,,245.959
,134.092,,201.668
,121.45,,182.852
,110,,166.534
,163.459,,246.541
,163.459,,246.752
,148.049,,223.421
,110,,166.404
,163.459,,246.834
,110,,165.9
,134.092,,202.692
,121.45,,183.663
,134.092,,202.397
,163.459,,246.05
,148.049,,224.444
,110,,166.6
,134.092,,202.222
,121.45,,183.296
,121.45,,183.607
,110,,166.692
,163.459,,247.563
,110,,166.683
,121.45,,183.576
,121.45,,184.308
,134.092,,203.219
,121.45,,183.732
Kviria,148.049,,222.587
,110,,166.976
,163.459,,243.77
,121.45,,183.668
,110,,165.66
,134.092,,199.472
,148.049,,221.552
,163.459,,245.299
,163.459,,243.874
,148.049,,221.313
,110,,163.289
,163.459,,243.427
,148.049,,220.974
,110,,165.907
,134.092,,199.348
,148.049,,220.69
,134.092,,200.805
,148.049,,221.394
,148.049,,219.945
,148.049,,220.586
,110,,164.9
,121.45,,181.938
,121.45,,181.415
,163.459,,246.06
,134.092,,200.735
,163.459,,245.212
,110,,166.002
,148.049,,219.308
,121.45,,182.668
,148.049,,222.416
,121.45,,179.612
,110,,163.727
,134.092,,202.976
,134.092,,204.176
,163.459,,244.526
,134.092,,201.3
,110,,166.221
,148.049,,222.016
,110,,166.704
,163.459,,245.66
,148.049,,223.066
,110,,166.106
,134.092,,200.221
,163.459,,244.259
,163.459,,242.42
,110,,164.842
,163.459,,245.955
,110,,165.82
,148.049,,222.334
,121.45,,179.058
,121.45,,179.058
,148.049,,222.334
,110,,165.82
,163.459,,245.955
,110,,164.842
,163.459,,242.42
,110,,164.374
,148.049,,221.062
,121.45,,183.395
,110,,165.738
,134.092,,201.524
,110,,166.704
,110,,164.957
,110,,166.221
,148.049,,222.253
,134.092,,200.594
,163.459,,248.894
,134.092,,202.976
,110,,163.727
,110,,162.679
,163.459,,245.567
,163.459,,245.854
,163.459,,242.136
,121.45,,183.281
,110,,165.015
,163.459,,244.699
,110,,165.586
,163.459,,244.167
,110,,164.785
,163.459,,245.04
,134.092,,199.79
,163.459,,242.839
,121.45,,181.617
,110,,164.728
,121.45,,181.04
,121.45,,180.554
,121.45,,183.177
,148.049,,220.974
,163.459,,243.427
,148.049,,219.771
,134.092,,200.449
,134.092,,200.059
,163.459,,245.299
,148.049,,221.552
,134.092,,199.472
,163.459,,246.17
,148.049,,223.894
,110,,164.045
,148.049,,224.734
,163.459,,245.756
