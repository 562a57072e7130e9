# The flow of a made-up pump, in litres a minute.
speed,pressure,temperature,flow
1000,0.0,0,32.933
1000,0.0,10,33.233
1000,0.0,20,33.333
1000,0.0,30,33.233
1000,0.0,40,32.933
1000,0.0,50,32.433
1000,0.0,60,31.733
1000,0.0,70,30.833
1000,0.0,80,29.733
1000,0.5,0,31.641
1000,0.5,10,31.930
1000,0.5,20,32.026
1000,0.5,30,31.930
1000,0.5,40,31.641
1000,0.5,50,31.161
1000,0.5,60,30.488
1000,0.5,70,29.624
1000,0.5,80,28.567
1000,1.0,0,30.294
1000,1.0,10,30.570
1000,1.0,20,30.662
1000,1.0,30,30.570
1000,1.0,40,30.294
1000,1.0,50,29.834
1000,1.0,60,29.190
1000,1.0,70,28.363
1000,1.0,80,27.351
1000,1.5,0,28.884
1000,1.5,10,29.148
1000,1.5,20,29.235
1000,1.5,30,29.148
1000,1.5,40,28.884
1000,1.5,50,28.446
1000,1.5,60,27.832
1000,1.5,70,27.043
1000,1.5,80,26.078
1000,2.0,0,27.402
1000,2.0,10,27.652
1000,2.0,20,27.735
1000,2.0,30,27.652
1000,2.0,40,27.402
1000,2.0,50,26.986
1000,2.0,60,26.404
1000,2.0,70,25.655
1000,2.0,80,24.740
1000,2.5,0,25.835
1000,2.5,10,26.070
1000,2.5,20,26.149
1000,2.5,30,26.070
1000,2.5,40,25.835
1000,2.5,50,25.443
1000,2.5,60,24.894
1000,2.5,70,24.188
1000,2.5,80,23.325
1000,3.0,0,24.166
1000,3.0,10,24.387
1000,3.0,20,24.460
1000,3.0,30,24.387
1000,3.0,40,24.166
1000,3.0,50,23.800
1000,3.0,60,23.286
1000,3.0,70,22.625
1000,3.0,80,21.818
1000,3.5,0,22.374
1000,3.5,10,22.578
1000,3.5,20,22.646
1000,3.5,30,22.578
1000,3.5,40,22.374
1000,3.5,50,22.034
1000,3.5,60,21.559
1000,3.5,70,20.947
1000,3.5,80,20.200
1000,4.0,0,20.424
1000,4.0,10,20.610
1000,4.0,20,20.672
1000,4.0,30,20.610
1000,4.0,40,20.424
1000,4.0,50,20.114
1000,4.0,60,19.680
1000,4.0,70,19.122
1000,4.0,80,18.440
1200,0.0,0,39.520
1200,0.0,10,39.880
1200,0.0,20,40.000
1200,0.0,30,39.880
1200,0.0,40,39.520
1200,0.0,50,38.920
1200,0.0,60,38.080
1200,0.0,70,37.000
1200,0.0,80,35.680
1200,0.5,0,38.082
1200,0.5,10,38.429
1200,0.5,20,38.545
1200,0.5,30,38.429
1200,0.5,40,38.082
1200,0.5,50,37.504
1200,0.5,60,36.695
1200,0.5,70,35.654
1200,0.5,80,34.382
1200,1.0,0,36.588
1200,1.0,10,36.922
1200,1.0,20,37.033
1200,1.0,30,36.922
1200,1.0,40,36.588
1200,1.0,50,36.033
1200,1.0,60,35.255
1200,1.0,70,34.255
1200,1.0,80,33.033
1200,1.5,0,35.031
1200,1.5,10,35.350
1200,1.5,20,35.456
1200,1.5,30,35.350
1200,1.5,40,35.031
1200,1.5,50,34.499
1200,1.5,60,33.754
1200,1.5,70,32.797
1200,1.5,80,31.627
1200,2.0,0,33.400
1200,2.0,10,33.705
1200,2.0,20,33.806
1200,2.0,30,33.705
1200,2.0,40,33.400
1200,2.0,50,32.893
1200,2.0,60,32.183
1200,2.0,70,31.271
1200,2.0,80,30.155
1200,2.5,0,31.686
1200,2.5,10,31.975
1200,2.5,20,32.071
1200,2.5,30,31.975
1200,2.5,40,31.686
1200,2.5,50,31.205
1200,2.5,60,30.532
1200,2.5,70,29.666
1200,2.5,80,28.608
1200,3.0,0,29.874
1200,3.0,10,30.146
1200,3.0,20,30.237
1200,3.0,30,30.146
1200,3.0,40,29.874
1200,3.0,50,29.421
1200,3.0,60,28.786
1200,3.0,70,27.969
1200,3.0,80,26.972
1200,3.5,0,27.945
1200,3.5,10,28.199
1200,3.5,20,28.284
1200,3.5,30,28.199
1200,3.5,40,27.945
1200,3.5,50,27.521
1200,3.5,60,26.927
1200,3.5,70,26.163
1200,3.5,80,25.230
1200,4.0,0,25.872
1200,4.0,10,26.108
1200,4.0,20,26.186
1200,4.0,30,26.108
1200,4.0,40,25.872
1200,4.0,50,25.479
1200,4.0,60,24.929
1200,4.0,70,24.222
1200,4.0,80,23.358
1400,0.0,0,46.107
1400,0.0,10,46.527
1400,0.0,20,46.667
1400,0.0,30,46.527
1400,0.0,40,46.107
1400,0.0,50,45.407
1400,0.0,60,44.427
1400,0.0,70,43.167
1400,0.0,80,41.627
1400,0.5,0,44.543
1400,0.5,10,44.949
1400,0.5,20,45.084
1400,0.5,30,44.949
1400,0.5,40,44.543
1400,0.5,50,43.867
1400,0.5,60,42.920
1400,0.5,70,41.703
1400,0.5,80,40.215
1400,1.0,0,42.923
1400,1.0,10,43.314
1400,1.0,20,43.444
1400,1.0,30,43.314
1400,1.0,40,42.923
1400,1.0,50,42.271
1400,1.0,60,41.359
1400,1.0,70,40.186
1400,1.0,80,38.752
1400,1.5,0,41.239
1400,1.5,10,41.615
1400,1.5,20,41.740
1400,1.5,30,41.615
1400,1.5,40,41.239
1400,1.5,50,40.613
1400,1.5,60,39.736
1400,1.5,70,38.609
1400,1.5,80,37.232
1400,2.0,0,39.483
1400,2.0,10,39.843
1400,2.0,20,39.963
1400,2.0,30,39.843
1400,2.0,40,39.483
1400,2.0,50,38.884
1400,2.0,60,38.045
1400,2.0,70,36.966
1400,2.0,80,35.647
1400,2.5,0,37.646
1400,2.5,10,37.989
1400,2.5,20,38.103
1400,2.5,30,37.989
1400,2.5,40,37.646
1400,2.5,50,37.074
1400,2.5,60,36.274
1400,2.5,70,35.245
1400,2.5,80,33.988
1400,3.0,0,35.714
1400,3.0,10,36.039
1400,3.0,20,36.148
1400,3.0,30,36.039
1400,3.0,40,35.714
1400,3.0,50,35.172
1400,3.0,60,34.413
1400,3.0,70,33.437
1400,3.0,80,32.244
1400,3.5,0,33.672
1400,3.5,10,33.978
1400,3.5,20,34.081
1400,3.5,30,33.978
1400,3.5,40,33.672
1400,3.5,50,33.160
1400,3.5,60,32.445
1400,3.5,70,31.524
1400,3.5,80,30.400
1400,4.0,0,31.497
1400,4.0,10,31.784
1400,4.0,20,31.879
1400,4.0,30,31.784
1400,4.0,40,31.497
1400,4.0,50,31.019
1400,4.0,60,30.349
1400,4.0,70,29.488
1400,4.0,80,28.436
1600,0.0,0,52.693
1600,0.0,10,53.173
1600,0.0,20,53.333
1600,0.0,30,53.173
1600,0.0,40,52.693
1600,0.0,50,51.893
1600,0.0,60,50.773
1600,0.0,70,49.333
1600,0.0,80,47.573
1600,0.5,0,51.020
1600,0.5,10,51.485
1600,0.5,20,51.640
1600,0.5,30,51.485
1600,0.5,40,51.020
1600,0.5,50,50.246
1600,0.5,60,49.161
1600,0.5,70,47.767
1600,0.5,80,46.063
1600,1.0,0,49.290
1600,1.0,10,49.739
1600,1.0,20,49.889
1600,1.0,30,49.739
1600,1.0,40,49.290
1600,1.0,50,48.542
1600,1.0,60,47.494
1600,1.0,70,46.147
1600,1.0,80,44.501
1600,1.5,0,47.497
1600,1.5,10,47.930
1600,1.5,20,48.074
1600,1.5,30,47.930
1600,1.5,40,47.497
1600,1.5,50,46.776
1600,1.5,60,45.766
1600,1.5,70,44.468
1600,1.5,80,42.882
1600,2.0,0,45.634
1600,2.0,10,46.049
1600,2.0,20,46.188
1600,2.0,30,46.049
1600,2.0,40,45.634
1600,2.0,50,44.941
1600,2.0,60,43.971
1600,2.0,70,42.724
1600,2.0,80,41.200
1600,2.5,0,43.691
1600,2.5,10,44.089
1600,2.5,20,44.222
1600,2.5,30,44.089
1600,2.5,40,43.691
1600,2.5,50,43.028
1600,2.5,60,42.099
1600,2.5,70,40.905
1600,2.5,80,39.446
1600,3.0,0,41.658
1600,3.0,10,42.037
1600,3.0,20,42.164
1600,3.0,30,42.037
1600,3.0,40,41.658
1600,3.0,50,41.025
1600,3.0,60,40.140
1600,3.0,70,39.001
1600,3.0,80,37.610
1600,3.5,0,39.520
1600,3.5,10,39.880
1600,3.5,20,40.000
1600,3.5,30,39.880
1600,3.5,40,39.520
1600,3.5,50,38.920
1600,3.5,60,38.080
1600,3.5,70,37.000
1600,3.5,80,35.680
1600,4.0,0,37.260
1600,4.0,10,37.599
1600,4.0,20,37.712
1600,4.0,30,37.599
1600,4.0,40,37.260
1600,4.0,50,36.694
1600,4.0,60,35.902
1600,4.0,70,34.884
1600,4.0,80,33.639
1800,0.0,0,59.280
1800,0.0,10,59.820
1800,0.0,20,60.000
1800,0.0,30,59.820
1800,0.0,40,59.280
1800,0.0,50,58.380
1800,0.0,60,57.120
1800,0.0,70,55.500
1800,0.0,80,53.520
1800,0.5,0,57.510
1800,0.5,10,58.034
1800,0.5,20,58.209
1800,0.5,30,58.034
1800,0.5,40,57.510
1800,0.5,50,56.637
1800,0.5,60,55.415
1800,0.5,70,53.843
1800,0.5,80,51.922
1800,1.0,0,55.684
1800,1.0,10,56.191
1800,1.0,20,56.360
1800,1.0,30,56.191
1800,1.0,40,55.684
1800,1.0,50,54.838
1800,1.0,60,53.655
1800,1.0,70,52.133
1800,1.0,80,50.273
1800,1.5,0,53.796
1800,1.5,10,54.286
1800,1.5,20,54.449
1800,1.5,30,54.286
1800,1.5,40,53.796
1800,1.5,50,52.979
1800,1.5,60,51.836
1800,1.5,70,50.365
1800,1.5,80,48.569
1800,2.0,0,51.839
1800,2.0,10,52.311
1800,2.0,20,52.468
1800,2.0,30,52.311
1800,2.0,40,51.839
1800,2.0,50,51.052
1800,2.0,60,49.950
1800,2.0,70,48.533
1800,2.0,80,46.802
1800,2.5,0,49.805
1800,2.5,10,50.259
1800,2.5,20,50.410
1800,2.5,30,50.259
1800,2.5,40,49.805
1800,2.5,50,49.049
1800,2.5,60,47.990
1800,2.5,70,46.629
1800,2.5,80,44.966
1800,3.0,0,47.685
1800,3.0,10,48.119
1800,3.0,20,48.264
1800,3.0,30,48.119
1800,3.0,40,47.685
1800,3.0,50,46.961
1800,3.0,60,45.947
1800,3.0,70,44.644
1800,3.0,80,43.051
1800,3.5,0,45.466
1800,3.5,10,45.880
1800,3.5,20,46.018
1800,3.5,30,45.880
1800,3.5,40,45.466
1800,3.5,50,44.775
1800,3.5,60,43.809
1800,3.5,70,42.567
1800,3.5,80,41.048
1800,4.0,0,43.133
1800,4.0,10,43.525
1800,4.0,20,43.656
1800,4.0,30,43.525
1800,4.0,40,43.133
1800,4.0,50,42.478
1800,4.0,60,41.561
1800,4.0,70,40.382
1800,4.0,80,38.942
2000,0.0,0,65.867
2000,0.0,10,66.467
2000,0.0,20,66.667
2000,0.0,30,66.467
2000,0.0,40,65.867
2000,0.0,50,64.867
2000,0.0,60,63.467
2000,0.0,70,61.667
2000,0.0,80,59.467
2000,0.5,0,64.011
2000,0.5,10,64.594
2000,0.5,20,64.788
2000,0.5,30,64.594
2000,0.5,40,64.011
2000,0.5,50,63.039
2000,0.5,60,61.679
2000,0.5,70,59.929
2000,0.5,80,57.791
2000,1.0,0,62.100
2000,1.0,10,62.665
2000,1.0,20,62.854
2000,1.0,30,62.665
2000,1.0,40,62.100
2000,1.0,50,61.157
2000,1.0,60,59.837
2000,1.0,70,58.140
2000,1.0,80,56.066
2000,1.5,0,60.128
2000,1.5,10,60.675
2000,1.5,20,60.858
2000,1.5,30,60.675
2000,1.5,40,60.128
2000,1.5,50,59.215
2000,1.5,60,57.937
2000,1.5,70,56.294
2000,1.5,80,54.285
2000,2.0,0,58.089
2000,2.0,10,58.618
2000,2.0,20,58.794
2000,2.0,30,58.618
2000,2.0,40,58.089
2000,2.0,50,57.207
2000,2.0,60,55.972
2000,2.0,70,54.385
2000,2.0,80,52.445
2000,2.5,0,55.976
2000,2.5,10,56.486
2000,2.5,20,56.656
2000,2.5,30,56.486
2000,2.5,40,55.976
2000,2.5,50,55.126
2000,2.5,60,53.936
2000,2.5,70,52.407
2000,2.5,80,50.537
2000,3.0,0,53.780
2000,3.0,10,54.270
2000,3.0,20,54.433
2000,3.0,30,54.270
2000,3.0,40,53.780
2000,3.0,50,52.963
2000,3.0,60,51.820
2000,3.0,70,50.351
2000,3.0,80,48.554
2000,3.5,0,51.490
2000,3.5,10,51.959
2000,3.5,20,52.116
2000,3.5,30,51.959
2000,3.5,40,51.490
2000,3.5,50,50.709
2000,3.5,60,49.614
2000,3.5,70,48.207
2000,3.5,80,46.487
2000,4.0,0,49.094
2000,4.0,10,49.541
2000,4.0,20,49.690
2000,4.0,30,49.541
2000,4.0,40,49.094
2000,4.0,50,48.349
2000,4.0,60,47.305
2000,4.0,70,45.964
2000,4.0,80,44.324
2200,0.0,0,72.453
2200,0.0,10,73.113
2200,0.0,20,73.333
2200,0.0,30,73.113
2200,0.0,40,72.453
2200,0.0,50,71.353
2200,0.0,60,69.813
2200,0.0,70,67.833
2200,0.0,80,65.413
2200,0.5,0,70.521
2200,0.5,10,71.163
2200,0.5,20,71.377
2200,0.5,30,71.163
2200,0.5,40,70.521
2200,0.5,50,69.450
2200,0.5,60,67.951
2200,0.5,70,66.024
2200,0.5,80,63.669
2200,1.0,0,68.534
2200,1.0,10,69.158
2200,1.0,20,69.366
2200,1.0,30,69.158
2200,1.0,40,68.534
2200,1.0,50,67.493
2200,1.0,60,66.037
2200,1.0,70,64.164
2200,1.0,80,61.875
2200,1.5,0,66.488
2200,1.5,10,67.093
2200,1.5,20,67.295
2200,1.5,30,67.093
2200,1.5,40,66.488
2200,1.5,50,65.478
2200,1.5,60,64.065
2200,1.5,70,62.248
2200,1.5,80,60.027
2200,2.0,0,64.376
2200,2.0,10,64.963
2200,2.0,20,65.158
2200,2.0,30,64.963
2200,2.0,40,64.376
2200,2.0,50,63.399
2200,2.0,60,62.031
2200,2.0,70,60.271
2200,2.0,80,58.121
2200,2.5,0,62.194
2200,2.5,10,62.760
2200,2.5,20,62.949
2200,2.5,30,62.760
2200,2.5,40,62.194
2200,2.5,50,61.249
2200,2.5,60,59.927
2200,2.5,70,58.228
2200,2.5,80,56.150
2200,3.0,0,59.931
2200,3.0,10,60.477
2200,3.0,20,60.659
2200,3.0,30,60.477
2200,3.0,40,59.931
2200,3.0,50,59.021
2200,3.0,60,57.748
2200,3.0,70,56.110
2200,3.0,80,54.108
2200,3.5,0,57.580
2200,3.5,10,58.105
2200,3.5,20,58.279
2200,3.5,30,58.105
2200,3.5,40,57.580
2200,3.5,50,56.706
2200,3.5,60,55.482
2200,3.5,70,53.908
2200,3.5,80,51.985
2200,4.0,0,55.129
2200,4.0,10,55.631
2200,4.0,20,55.798
2200,4.0,30,55.631
2200,4.0,40,55.129
2200,4.0,50,54.292
2200,4.0,60,53.120
2200,4.0,70,51.613
2200,4.0,80,49.772
2400,0.0,0,79.040
2400,0.0,10,79.760
2400,0.0,20,80.000
2400,0.0,30,79.760
2400,0.0,40,79.040
2400,0.0,50,77.840
2400,0.0,60,76.160
2400,0.0,70,74.000
2400,0.0,80,71.360
2400,0.5,0,77.039
2400,0.5,10,77.740
2400,0.5,20,77.974
2400,0.5,30,77.740
2400,0.5,40,77.039
2400,0.5,50,75.869
2400,0.5,60,74.232
2400,0.5,70,72.126
2400,0.5,80,69.553
2400,1.0,0,74.984
2400,1.0,10,75.667
2400,1.0,20,75.895
2400,1.0,30,75.667
2400,1.0,40,74.984
2400,1.0,50,73.846
2400,1.0,60,72.252
2400,1.0,70,70.203
2400,1.0,80,67.698
2400,1.5,0,72.871
2400,1.5,10,73.535
2400,1.5,20,73.756
2400,1.5,30,73.535
2400,1.5,40,72.871
2400,1.5,50,71.765
2400,1.5,60,70.216
2400,1.5,70,68.225
2400,1.5,80,65.791
2400,2.0,0,70.696
2400,2.0,10,71.340
2400,2.0,20,71.554
2400,2.0,30,71.340
2400,2.0,40,70.696
2400,2.0,50,69.622
2400,2.0,60,68.120
2400,2.0,70,66.188
2400,2.0,80,63.826
2400,2.5,0,68.451
2400,2.5,10,69.074
2400,2.5,20,69.282
2400,2.5,30,69.074
2400,2.5,40,68.451
2400,2.5,50,67.411
2400,2.5,60,65.956
2400,2.5,70,64.086
2400,2.5,80,61.800
2400,3.0,0,66.130
2400,3.0,10,66.732
2400,3.0,20,66.933
2400,3.0,30,66.732
2400,3.0,40,66.130
2400,3.0,50,65.126
2400,3.0,60,63.720
2400,3.0,70,61.913
2400,3.0,80,59.704
2400,3.5,0,63.724
2400,3.5,10,64.305
2400,3.5,20,64.498
2400,3.5,30,64.305
2400,3.5,40,63.724
2400,3.5,50,62.757
2400,3.5,60,61.402
2400,3.5,70,59.661
2400,3.5,80,57.532
2400,4.0,0,61.224
2400,4.0,10,61.782
2400,4.0,20,61.968
2400,4.0,30,61.782
2400,4.0,40,61.224
2400,4.0,50,60.295
2400,4.0,60,58.993
2400,4.0,70,57.320
2400,4.0,80,55.275
2600,0.0,0,85.627
2600,0.0,10,86.407
2600,0.0,20,86.667
2600,0.0,30,86.407
2600,0.0,40,85.627
2600,0.0,50,84.327
2600,0.0,60,82.507
2600,0.0,70,80.167
2600,0.0,80,77.307
2600,0.5,0,83.563
2600,0.5,10,84.324
2600,0.5,20,84.578
2600,0.5,30,84.324
2600,0.5,40,83.563
2600,0.5,50,82.294
2600,0.5,60,80.518
2600,0.5,70,78.235
2600,0.5,80,75.444
2600,1.0,0,81.447
2600,1.0,10,82.189
2600,1.0,20,82.436
2600,1.0,30,82.189
2600,1.0,40,81.447
2600,1.0,50,80.211
2600,1.0,60,78.479
2600,1.0,70,76.254
2600,1.0,80,73.533
2600,1.5,0,79.275
2600,1.5,10,79.997
2600,1.5,20,80.238
2600,1.5,30,79.997
2600,1.5,40,79.275
2600,1.5,50,78.071
2600,1.5,60,76.386
2600,1.5,70,74.220
2600,1.5,80,71.572
2600,2.0,0,77.041
2600,2.0,10,77.743
2600,2.0,20,77.977
2600,2.0,30,77.743
2600,2.0,40,77.041
2600,2.0,50,75.872
2600,2.0,60,74.234
2600,2.0,70,72.129
2600,2.0,80,69.556
2600,2.5,0,74.741
2600,2.5,10,75.422
2600,2.5,20,75.649
2600,2.5,30,75.422
2600,2.5,40,74.741
2600,2.5,50,73.606
2600,2.5,60,72.018
2600,2.5,70,69.975
2600,2.5,80,67.479
2600,3.0,0,72.368
2600,3.0,10,73.027
2600,3.0,20,73.247
2600,3.0,30,73.027
2600,3.0,40,72.368
2600,3.0,50,71.269
2600,3.0,60,69.731
2600,3.0,70,67.753
2600,3.0,80,65.336
2600,3.5,0,69.914
2600,3.5,10,70.551
2600,3.5,20,70.763
2600,3.5,30,70.551
2600,3.5,40,69.914
2600,3.5,50,68.852
2600,3.5,60,67.366
2600,3.5,70,65.456
2600,3.5,80,63.121
2600,4.0,0,67.371
2600,4.0,10,67.984
2600,4.0,20,68.189
2600,4.0,30,67.984
2600,4.0,40,67.371
2600,4.0,50,66.348
2600,4.0,60,64.916
2600,4.0,70,63.075
2600,4.0,80,60.825
2800,0.0,0,92.213
2800,0.0,10,93.053
2800,0.0,20,93.333
2800,0.0,30,93.053
2800,0.0,40,92.213
2800,0.0,50,90.813
2800,0.0,60,88.853
2800,0.0,70,86.333
2800,0.0,80,83.253
2800,0.5,0,90.093
2800,0.5,10,90.914
2800,0.5,20,91.187
2800,0.5,30,90.914
2800,0.5,40,90.093
2800,0.5,50,88.725
2800,0.5,60,86.810
2800,0.5,70,84.348
2800,0.5,80,81.339
2800,1.0,0,87.922
2800,1.0,10,88.723
2800,1.0,20,88.990
2800,1.0,30,88.723
2800,1.0,40,87.922
2800,1.0,50,86.587
2800,1.0,60,84.718
2800,1.0,70,82.316
2800,1.0,80,79.379
2800,1.5,0,85.696
2800,1.5,10,86.476
2800,1.5,20,86.737
2800,1.5,30,86.476
2800,1.5,40,85.696
2800,1.5,50,84.395
2800,1.5,60,82.573
2800,1.5,70,80.231
2800,1.5,80,77.369
2800,2.0,0,83.410
2800,2.0,10,84.170
2800,2.0,20,84.423
2800,2.0,30,84.170
2800,2.0,40,83.410
2800,2.0,50,82.144
2800,2.0,60,80.371
2800,2.0,70,78.091
2800,2.0,80,75.305
2800,2.5,0,81.060
2800,2.5,10,81.798
2800,2.5,20,82.045
2800,2.5,30,81.798
2800,2.5,40,81.060
2800,2.5,50,79.829
2800,2.5,60,78.106
2800,2.5,70,75.891
2800,2.5,80,73.184
2800,3.0,0,78.640
2800,3.0,10,79.356
2800,3.0,20,79.595
2800,3.0,30,79.356
2800,3.0,40,78.640
2800,3.0,50,77.446
2800,3.0,60,75.774
2800,3.0,70,73.625
2800,3.0,80,70.999
2800,3.5,0,76.143
2800,3.5,10,76.836
2800,3.5,20,77.067
2800,3.5,30,76.836
2800,3.5,40,76.143
2800,3.5,50,74.987
2800,3.5,60,73.368
2800,3.5,70,71.287
2800,3.5,80,68.744
2800,4.0,0,73.561
2800,4.0,10,74.231
2800,4.0,20,74.454
2800,4.0,30,74.231
2800,4.0,40,73.561
2800,4.0,50,72.444
2800,4.0,60,70.880
2800,4.0,70,68.870
2800,4.0,80,66.413
3000,0.0,0,98.800
3000,0.0,10,99.700
3000,0.0,20,100.000
3000,0.0,30,99.700
3000,0.0,40,98.800
3000,0.0,50,97.300
3000,0.0,60,95.200
3000,0.0,70,92.500
3000,0.0,80,89.200
3000,0.5,0,96.628
3000,0.5,10,97.509
3000,0.5,20,97.802
3000,0.5,30,97.509
3000,0.5,40,96.628
3000,0.5,50,95.161
3000,0.5,60,93.107
3000,0.5,70,90.467
3000,0.5,80,87.239
3000,1.0,0,94.407
3000,1.0,10,95.267
3000,1.0,20,95.553
3000,1.0,30,95.267
3000,1.0,40,94.407
3000,1.0,50,92.973
3000,1.0,60,90.967
3000,1.0,70,88.387
3000,1.0,80,85.234
3000,1.5,0,92.131
3000,1.5,10,92.971
3000,1.5,20,93.250
3000,1.5,30,92.971
3000,1.5,40,92.131
3000,1.5,50,90.733
3000,1.5,60,88.774
3000,1.5,70,86.257
3000,1.5,80,83.179
3000,2.0,0,89.799
3000,2.0,10,90.617
3000,2.0,20,90.889
3000,2.0,30,90.617
3000,2.0,40,89.799
3000,2.0,50,88.435
3000,2.0,60,86.527
3000,2.0,70,84.073
3000,2.0,80,81.073
3000,2.5,0,87.404
3000,2.5,10,88.200
3000,2.5,20,88.465
3000,2.5,30,88.200
3000,2.5,40,87.404
3000,2.5,50,86.077
3000,2.5,60,84.219
3000,2.5,70,81.830
3000,2.5,80,78.911
3000,3.0,0,84.941
3000,3.0,10,85.715
3000,3.0,20,85.973
3000,3.0,30,85.715
3000,3.0,40,84.941
3000,3.0,50,83.651
3000,3.0,60,81.846
3000,3.0,70,79.525
3000,3.0,80,76.688
3000,3.5,0,82.405
3000,3.5,10,83.156
3000,3.5,20,83.406
3000,3.5,30,83.156
3000,3.5,40,82.405
3000,3.5,50,81.154
3000,3.5,60,79.402
3000,3.5,70,77.150
3000,3.5,80,74.398
3000,4.0,0,79.788
3000,4.0,10,80.515
3000,4.0,20,80.757
3000,4.0,30,80.515
3000,4.0,40,79.788
3000,4.0,50,78.577
3000,4.0,60,76.881
3000,4.0,70,74.700
3000,4.0,80,72.035
