bass,middle,top
,134.646,163.983
110,134.879,
,134.646,163.512
110,134.413,
,134.646,163.609
110,134.413,
,134.646,164.274
110,134.879,
,134.646,164.371
110,134.879,
,134.646,163.899
110,134.413,
,134.646,163.995
110,134.413,
,134.646,164.662
110,134.879,
,134.646,164.759
110,134.879,
,134.646,164.286
110,134.413,
,134.646,164.383
110,134.413,
,134.646,165.051
110,134.879,
,134.646,165.148
110,134.879,
,134.646,164.674
110,134.413,
,134.646,164.771
110,134.413,
,134.646,165.441
110,134.879,
,134.646,165.538
110,134.879,
,134.646,165.063
110,134.413,
,134.646,165.161
110,134.413,
,134.646,165.832
110,134.879,
,134.646,165.93
110,134.879,
,134.646,165.453
110,134.413,
,134.646,165.551
110,134.413,
,134.646,166.223
110,134.879,
