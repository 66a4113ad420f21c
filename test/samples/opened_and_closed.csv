bass,middle,top
110,,218.859
110,,134.164
110,,218.387
110,,134.078
110,,219.518
110,,134.396
110,,220.057
110,,134.024
110,,218.801
110,,134.35
110,,217.63
110,,134.232
110,,219.483
110,,134.645
110,,218.008
110,,134.601
110,,219.42
110,,134.284
110,,218.68
110,,134.47
110,,219.032
110,,134.738
110,,219.305
110,,134.584
110,,219.421
110,,134.52
110,,219.27
110,,134.878
110,,218.892
110,,133.971
110,,218.528
110,,134.448
110,,219.024
110,,134.222
110,,218.442
110,,134.371
110,,220.108
110,,134.408
110,,218.742
110,,134.597
110,,165.291
110,,165.403
110,,165.259
110,,164.703
110,,164.13
110,,164.62
110,,164.945
110,,164.338
110,,164.37
110,,163.678
110,,165.362
110,,164.824
110,,165.174
110,,165.008
110,,164.304
110,,164.784
110,,164.069
110,,164.529
110,,165.448
110,,164.904
110,,165.64
110,,164.553
110,,165.148
110,,164.182
110,,165.201
110,,164.455
110,,164.966
110,,164.884
110,,164.683
110,,165.075
110,,164.505
110,,163.992
110,,164.724
110,,164.987
110,,164.844
110,,165.5
110,,164.598
110,,164.428
110,,165.123
110,,164.764
110,,164.864
110,,164.641
110,,164.267
110,,165.325
110,,165.03
110,,164.399
110,,164.227
110,,165.052
110,,165.957
110,,164.744
110,,163.883
110,,164.576
110,,164.804
110,,165.229
110,,165.562
110,,165.099
110,,165.749
110,,164.662
110,,164.48
110,,164.924
110,,164.924
110,,164.48
110,,164.662
110,,165.749
110,,165.099
110,,165.562
110,,165.229
110,,164.804
110,,164.576
110,,163.883
110,,164.744
110,,165.957
110,,165.052
110,,164.227
110,,164.399
110,,165.03
110,,165.325
110,,164.267
110,,164.641
110,,164.864
110,,164.764
110,,165.123
110,,164.428
110,,164.598
110,,165.5
110,,164.844
110,,164.987
110,,164.724
110,,163.992
110,,164.505
110,,165.075
110,,164.683
110,,164.884
110,,164.966
110,,164.455
110,,165.201
110,,164.182
110,,165.148
110,,164.553
110,,165.64
110,,164.904
110,,165.448
110,,164.529
110,,164.069
110,,164.784
110,,164.304
110,,165.008
110,,165.174
110,,164.824
110,,165.362
110,,163.678
110,,164.37
110,,164.338
110,,164.945
110,,164.62
110,,164.13
110,,164.703
110,,165.259
110,,165.403
110,,165.291
110,,134.974
110,,220.302
110,,134.796
110,,221.728
110,,134.772
110,,220.101
110,,134.635
110,,220.739
110,,134.874
110,,220.29
110,,134.408
110,,220.707
110,,135.33
110,,221.139
110,,134.984
110,,221.343
110,,135.061
110,,221.277
110,,135.227
110,,221.053
110,,134.971
110,,220.749
110,,134.797
110,,221.546
110,,135.128
110,,220.172
110,,135.184
110,,221.712
110,,134.782
110,,219.892
110,,134.913
110,,221.126
110,,134.598
110,,222.447
110,,134.984
110,,221.953
110,,134.678
110,,220.861
110,,134.776
110,,221.389
