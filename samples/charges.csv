date,project,service,amount
2026-11-01,Donations,compute,3.76
2026-11-01,Donations,database,2.61
2026-11-01,Food bank map,compute,2.49
2026-11-01,Food bank map,maps,0.39
2026-11-01,Oral history,compute,7.85
2026-11-01,Oral history,storage,2.69
2026-11-01,Website,compute,3.97
2026-11-01,Website,cdn,1.34
2026-11-02,Donations,compute,4.65
2026-11-02,Donations,database,2.76
2026-11-02,Food bank map,compute,2.64
2026-11-02,Food bank map,maps,0.41
2026-11-02,Oral history,compute,8.26
2026-11-02,Oral history,storage,2.36
2026-11-02,Website,compute,3.01
2026-11-02,Website,cdn,1.41
2026-11-03,Donations,compute,4.75
2026-11-03,Donations,database,3.48
2026-11-03,Food bank map,compute,2.91
2026-11-03,Food bank map,maps,0.39
2026-11-03,Oral history,compute,8.78
2026-11-03,Oral history,storage,2.94
2026-11-03,Website,compute,3.72
2026-11-03,Website,cdn,1.37
2026-11-04,Donations,compute,4.84
2026-11-04,Donations,database,2.59
2026-11-04,Food bank map,compute,2.71
2026-11-04,Food bank map,maps,0.48
2026-11-04,Oral history,compute,9.52
2026-11-04,Oral history,storage,2.44
2026-11-04,Website,compute,3.36
2026-11-04,Website,cdn,1.00
2026-11-05,Donations,compute,4.93
2026-11-05,Donations,database,3.55
2026-11-05,Food bank map,compute,2.65
2026-11-05,Food bank map,maps,0.41
2026-11-05,Oral history,compute,11.05
2026-11-05,Oral history,storage,2.88
2026-11-05,Website,compute,3.92
2026-11-05,Website,cdn,1.37
2026-11-06,Donations,compute,4.21
2026-11-06,Donations,database,2.99
2026-11-06,Food bank map,compute,2.70
2026-11-06,Food bank map,maps,0.44
2026-11-06,Oral history,compute,8.21
2026-11-06,Oral history,storage,2.58
2026-11-06,Website,compute,3.83
2026-11-06,Website,cdn,0.98
2026-11-07,Donations,compute,3.44
2026-11-07,Donations,database,3.26
2026-11-07,Food bank map,compute,2.37
2026-11-07,Food bank map,maps,0.46
2026-11-07,Oral history,compute,9.39
2026-11-07,Oral history,storage,2.62
2026-11-07,Website,compute,4.08
2026-11-07,Website,cdn,1.05
2026-11-08,Donations,compute,4.05
2026-11-08,Donations,database,2.73
2026-11-08,Food bank map,compute,2.74
2026-11-08,Food bank map,maps,0.41
2026-11-08,Oral history,compute,8.95
2026-11-08,Oral history,storage,3.08
2026-11-08,Website,compute,3.16
2026-11-08,Website,cdn,1.23
2026-11-09,Donations,compute,4.88
2026-11-09,Donations,database,2.61
2026-11-09,Food bank map,compute,2.14
2026-11-09,Food bank map,maps,0.40
2026-11-09,Oral history,compute,10.51
2026-11-09,Oral history,storage,2.93
2026-11-09,Website,compute,3.04
2026-11-09,Website,cdn,1.12
2026-11-10,Donations,compute,3.66
2026-11-10,Donations,database,3.05
2026-11-10,Food bank map,compute,2.12
2026-11-10,Food bank map,maps,0.49
2026-11-10,Oral history,compute,11.00
2026-11-10,Oral history,storage,3.31
2026-11-10,Website,compute,3.72
2026-11-10,Website,cdn,1.42
2026-11-11,Donations,compute,3.39
2026-11-11,Donations,database,2.84
2026-11-11,Food bank map,compute,3.08
2026-11-11,Food bank map,maps,0.50
2026-11-11,Oral history,compute,9.16
2026-11-11,Oral history,storage,3.30
2026-11-11,Website,compute,3.56
2026-11-11,Website,cdn,1.35
2026-11-12,Donations,compute,3.85
2026-11-12,Donations,database,2.72
2026-11-12,Food bank map,compute,2.54
2026-11-12,Food bank map,maps,0.38
2026-11-12,Oral history,compute,9.05
2026-11-12,Oral history,storage,3.32
2026-11-12,Website,compute,3.17
2026-11-12,Website,cdn,0.96
2026-11-13,Donations,compute,3.44
2026-11-13,Donations,database,2.69
2026-11-13,Food bank map,compute,2.90
2026-11-13,Food bank map,maps,0.43
2026-11-13,Oral history,compute,8.70
2026-11-13,Oral history,storage,2.35
2026-11-13,Website,compute,4.06
2026-11-13,Website,cdn,1.16
2026-11-14,Donations,compute,3.71
2026-11-14,Donations,database,2.55
2026-11-14,Food bank map,compute,2.14
2026-11-14,Food bank map,maps,0.39
2026-11-14,Oral history,compute,10.17
2026-11-14,Oral history,storage,2.41
2026-11-14,Website,compute,2.78
2026-11-14,Website,cdn,1.20
2026-11-15,Donations,compute,3.78
2026-11-15,Donations,database,3.72
2026-11-15,Food bank map,compute,2.21
2026-11-15,Food bank map,maps,0.46
2026-11-15,Oral history,compute,10.54
2026-11-15,Oral history,storage,2.70
2026-11-15,Website,compute,4.06
2026-11-15,Website,cdn,1.19
2026-11-16,Donations,compute,3.77
2026-11-16,Donations,database,2.99
2026-11-16,Food bank map,compute,2.12
2026-11-16,Food bank map,maps,0.44
2026-11-16,Oral history,compute,8.54
2026-11-16,Oral history,storage,3.24
2026-11-16,Website,compute,3.85
2026-11-16,Website,cdn,1.20
2026-11-17,Donations,compute,3.41
2026-11-17,Donations,database,2.80
2026-11-17,Food bank map,compute,2.33
2026-11-17,Food bank map,maps,0.40
2026-11-17,Oral history,compute,8.48
2026-11-17,Oral history,storage,3.21
2026-11-17,Website,compute,2.91
2026-11-17,Website,cdn,0.98
2026-11-18,Donations,compute,4.92
2026-11-18,Donations,database,3.18
2026-11-18,Food bank map,compute,3.11
2026-11-18,Food bank map,maps,0.43
2026-11-18,Oral history,compute,11.02
2026-11-18,Oral history,storage,2.97
2026-11-18,Website,compute,3.80
2026-11-18,Website,cdn,1.32
2026-11-19,Donations,compute,4.19
2026-11-19,Donations,database,2.60
2026-11-19,Food bank map,compute,2.30
2026-11-19,Food bank map,maps,0.52
2026-11-19,Oral history,compute,11.02
2026-11-19,Oral history,storage,3.28
2026-11-19,Website,compute,3.18
2026-11-19,Website,cdn,1.28
2026-11-20,Donations,compute,4.70
2026-11-20,Donations,database,3.28
2026-11-20,Food bank map,compute,2.93
2026-11-20,Food bank map,maps,0.46
2026-11-20,Oral history,compute,10.09
2026-11-20,Oral history,storage,3.01
2026-11-20,Website,compute,3.08
2026-11-20,Website,cdn,1.40
2026-11-21,Donations,compute,4.97
2026-11-21,Donations,database,2.57
2026-11-21,Food bank map,compute,3.09
2026-11-21,Food bank map,maps,0.53
2026-11-21,Oral history,compute,10.14
2026-11-21,Oral history,storage,2.29
2026-11-21,Website,compute,3.94
2026-11-21,Website,cdn,1.02
2026-11-22,Donations,compute,4.99
2026-11-22,Donations,database,3.31
2026-11-22,Food bank map,compute,2.14
2026-11-22,Food bank map,maps,0.39
2026-11-22,Oral history,compute,10.01
2026-11-22,Oral history,storage,2.88
2026-11-22,Website,compute,3.74
2026-11-22,Website,cdn,1.41
2026-11-23,Donations,compute,3.73
2026-11-23,Donations,database,2.48
2026-11-23,Food bank map,compute,3.04
2026-11-23,Food bank map,maps,0.36
2026-11-23,Oral history,compute,10.93
2026-11-23,Oral history,storage,2.37
2026-11-23,Website,compute,3.82
2026-11-23,Website,cdn,1.34
2026-11-24,Donations,compute,4.83
2026-11-24,Donations,database,3.16
2026-11-24,Food bank map,compute,2.99
2026-11-24,Food bank map,maps,0.40
2026-11-24,Oral history,compute,10.15
2026-11-24,Oral history,storage,2.61
2026-11-24,Website,compute,3.93
2026-11-24,Website,cdn,1.33
2026-11-25,Donations,compute,4.15
2026-11-25,Donations,database,3.13
2026-11-25,Food bank map,compute,2.11
2026-11-25,Food bank map,maps,0.37
2026-11-25,Oral history,compute,9.86
2026-11-25,Oral history,storage,2.79
2026-11-25,Website,compute,3.90
2026-11-25,Website,cdn,1.25
2026-11-26,Donations,compute,3.59
2026-11-26,Donations,database,2.93
2026-11-26,Food bank map,compute,2.88
2026-11-26,Food bank map,maps,0.45
2026-11-26,Oral history,compute,7.64
2026-11-26,Oral history,storage,3.18
2026-11-26,Website,compute,3.85
2026-11-26,Website,cdn,1.00
2026-11-27,Donations,compute,4.27
2026-11-27,Donations,database,2.95
2026-11-27,Food bank map,compute,2.90
2026-11-27,Food bank map,maps,0.42
2026-11-27,Oral history,compute,8.49
2026-11-27,Oral history,storage,2.79
2026-11-27,Website,compute,4.03
2026-11-27,Website,cdn,1.01
2026-11-28,Donations,compute,3.55
2026-11-28,Donations,database,3.25
2026-11-28,Food bank map,compute,3.00
2026-11-28,Food bank map,maps,0.45
2026-11-28,Oral history,compute,9.25
2026-11-28,Oral history,storage,3.20
2026-11-28,Website,compute,3.78
2026-11-28,Website,cdn,0.99
2026-11-29,Donations,compute,4.84
2026-11-29,Donations,database,2.72
2026-11-29,Food bank map,compute,2.39
2026-11-29,Food bank map,maps,0.51
2026-11-29,Oral history,compute,9.21
2026-11-29,Oral history,storage,3.13
2026-11-29,Website,compute,2.95
2026-11-29,Website,cdn,1.38
2026-11-30,Donations,compute,3.66
2026-11-30,Donations,database,2.67
2026-11-30,Food bank map,compute,2.59
2026-11-30,Food bank map,maps,0.42
2026-11-30,Oral history,compute,9.66
2026-11-30,Oral history,storage,3.25
2026-11-30,Website,compute,3.69
2026-11-30,Website,cdn,0.96
2026-12-01,Donations,compute,3.88
2026-12-01,Donations,database,3.16
2026-12-01,Food bank map,compute,2.59
2026-12-01,Food bank map,maps,0.49
2026-12-01,Oral history,compute,9.44
2026-12-01,Oral history,storage,2.32
2026-12-01,Website,compute,3.05
2026-12-01,Website,cdn,1.37
2026-12-02,Donations,compute,3.96
2026-12-02,Donations,database,3.43
2026-12-02,Food bank map,compute,3.11
2026-12-02,Food bank map,maps,0.47
2026-12-02,Oral history,compute,10.17
2026-12-02,Oral history,storage,2.92
2026-12-02,Website,compute,3.15
2026-12-02,Website,cdn,1.40
2026-12-03,Donations,compute,4.14
2026-12-03,Donations,database,3.61
2026-12-03,Food bank map,compute,2.40
2026-12-03,Food bank map,maps,0.52
2026-12-03,Oral history,compute,10.59
2026-12-03,Oral history,storage,2.93
2026-12-03,Website,compute,3.32
2026-12-03,Website,cdn,1.03
2026-12-04,Donations,compute,4.66
2026-12-04,Donations,database,2.93
2026-12-04,Food bank map,compute,2.77
2026-12-04,Food bank map,maps,0.38
2026-12-04,Oral history,compute,7.91
2026-12-04,Oral history,storage,2.40
2026-12-04,Website,compute,3.82
2026-12-04,Website,cdn,1.05
2026-12-05,Donations,compute,4.88
2026-12-05,Donations,database,2.94
2026-12-05,Food bank map,compute,2.68
2026-12-05,Food bank map,maps,0.42
2026-12-05,Oral history,compute,9.96
2026-12-05,Oral history,storage,2.34
2026-12-05,Website,compute,3.27
2026-12-05,Website,cdn,1.41
2026-12-06,Donations,compute,3.66
2026-12-06,Donations,database,3.29
2026-12-06,Food bank map,compute,2.42
2026-12-06,Food bank map,maps,0.41
2026-12-06,Oral history,compute,7.69
2026-12-06,Oral history,storage,2.26
2026-12-06,Website,compute,4.01
2026-12-06,Website,cdn,1.36
2026-12-07,Donations,compute,4.71
2026-12-07,Donations,database,3.48
2026-12-07,Food bank map,compute,3.07
2026-12-07,Food bank map,maps,0.39
2026-12-07,Oral history,compute,9.82
2026-12-07,Oral history,storage,2.79
2026-12-07,Website,compute,3.50
2026-12-07,Website,cdn,1.41
2026-12-08,Donations,compute,4.64
2026-12-08,Donations,database,3.68
2026-12-08,Food bank map,compute,2.20
2026-12-08,Food bank map,maps,0.48
2026-12-08,Oral history,compute,10.17
2026-12-08,Oral history,storage,3.07
2026-12-08,Website,compute,3.56
2026-12-08,Website,cdn,1.36
2026-12-09,Donations,compute,3.87
2026-12-09,Donations,database,3.63
2026-12-09,Food bank map,compute,2.50
2026-12-09,Food bank map,maps,0.47
2026-12-09,Oral history,compute,11.01
2026-12-09,Oral history,storage,3.03
2026-12-09,Website,compute,3.14
2026-12-09,Website,cdn,1.07
2026-12-10,Donations,compute,3.91
2026-12-10,Donations,database,3.26
2026-12-10,Food bank map,compute,3.12
2026-12-10,Food bank map,maps,0.52
2026-12-10,Oral history,compute,9.12
2026-12-10,Oral history,storage,2.69
2026-12-10,Website,compute,3.83
2026-12-10,Website,cdn,1.10
2026-12-11,Donations,compute,4.05
2026-12-11,Donations,database,2.50
2026-12-11,Food bank map,compute,2.27
2026-12-11,Food bank map,maps,0.46
2026-12-11,Oral history,compute,10.23
2026-12-11,Oral history,storage,2.93
2026-12-11,Website,compute,3.22
2026-12-11,Website,cdn,1.42
2026-12-12,Donations,compute,4.41
2026-12-12,Donations,database,2.67
2026-12-12,Food bank map,compute,2.15
2026-12-12,Food bank map,maps,0.54
2026-12-12,Oral history,compute,11.35
2026-12-12,Oral history,storage,3.27
2026-12-12,Website,compute,3.54
2026-12-12,Website,cdn,1.11
2026-12-13,Donations,compute,3.51
2026-12-13,Donations,database,2.80
2026-12-13,Food bank map,compute,2.31
2026-12-13,Food bank map,maps,0.53
2026-12-13,Oral history,compute,10.99
2026-12-13,Oral history,storage,3.11
2026-12-13,Website,compute,2.92
2026-12-13,Website,cdn,1.07
2026-12-14,Donations,compute,3.86
2026-12-14,Donations,database,3.66
2026-12-14,Food bank map,compute,2.25
2026-12-14,Food bank map,maps,0.50
2026-12-14,Oral history,compute,10.19
2026-12-14,Oral history,storage,2.85
2026-12-14,Website,compute,4.02
2026-12-14,Website,cdn,1.09
2026-12-15,Donations,compute,4.24
2026-12-15,Donations,database,2.68
2026-12-15,Food bank map,compute,2.18
2026-12-15,Food bank map,maps,0.37
2026-12-15,Oral history,compute,8.80
2026-12-15,Oral history,storage,2.38
2026-12-15,Website,compute,2.80
2026-12-15,Website,cdn,1.44
2026-12-16,Donations,compute,3.85
2026-12-16,Donations,database,3.58
2026-12-16,Food bank map,compute,2.81
2026-12-16,Food bank map,maps,0.49
2026-12-16,Oral history,compute,10.09
2026-12-16,Oral history,storage,3.31
2026-12-16,Website,compute,3.91
2026-12-16,Website,cdn,1.31
2026-12-17,Donations,compute,4.30
2026-12-17,Donations,database,3.34
2026-12-17,Food bank map,compute,2.83
2026-12-17,Food bank map,maps,0.46
2026-12-17,Oral history,compute,9.51
2026-12-17,Oral history,storage,2.41
2026-12-17,Website,compute,3.87
2026-12-17,Website,cdn,1.19
2026-12-18,Donations,compute,3.47
2026-12-18,Donations,database,2.69
2026-12-18,Food bank map,compute,2.99
2026-12-18,Food bank map,maps,0.41
2026-12-18,Oral history,compute,9.09
2026-12-18,Oral history,storage,3.00
2026-12-18,Website,compute,3.89
2026-12-18,Website,cdn,1.12
2026-12-19,Donations,compute,4.01
2026-12-19,Donations,database,3.00
2026-12-19,Food bank map,compute,2.11
2026-12-19,Food bank map,maps,0.52
2026-12-19,Oral history,compute,7.67
2026-12-19,Oral history,storage,3.32
2026-12-19,Website,compute,2.93
2026-12-19,Website,cdn,1.04
2026-12-20,Donations,compute,4.79
2026-12-20,Donations,database,3.50
2026-12-20,Food bank map,compute,2.32
2026-12-20,Food bank map,maps,0.46
2026-12-20,Oral history,compute,9.41
2026-12-20,Oral history,storage,3.04
2026-12-20,Website,compute,2.97
2026-12-20,Website,cdn,1.36
2026-12-21,Donations,compute,5.03
2026-12-21,Donations,database,3.36
2026-12-21,Food bank map,compute,3.04
2026-12-21,Food bank map,maps,0.53
2026-12-21,Oral history,compute,9.04
2026-12-21,Oral history,storage,3.19
2026-12-21,Website,compute,3.85
2026-12-21,Website,cdn,1.24
2026-12-22,Donations,compute,3.54
2026-12-22,Donations,database,3.25
2026-12-22,Food bank map,compute,3.03
2026-12-22,Food bank map,maps,0.41
2026-12-22,Oral history,compute,10.06
2026-12-22,Oral history,storage,3.24
2026-12-22,Website,compute,3.54
2026-12-22,Website,cdn,0.98
2026-12-23,Donations,compute,4.42
2026-12-23,Donations,database,2.80
2026-12-23,Food bank map,compute,2.97
2026-12-23,Food bank map,maps,0.48
2026-12-23,Oral history,compute,8.77
2026-12-23,Oral history,storage,3.24
2026-12-23,Website,compute,3.57
2026-12-23,Website,cdn,1.12
2026-12-24,Donations,compute,4.76
2026-12-24,Donations,database,3.59
2026-12-24,Food bank map,compute,3.01
2026-12-24,Food bank map,maps,0.52
2026-12-24,Oral history,compute,10.10
2026-12-24,Oral history,storage,3.02
2026-12-24,Website,compute,3.54
2026-12-24,Website,cdn,1.21
2026-12-25,Donations,compute,5.02
2026-12-25,Donations,database,2.92
2026-12-25,Food bank map,compute,2.16
2026-12-25,Food bank map,maps,0.49
2026-12-25,Oral history,compute,9.49
2026-12-25,Oral history,storage,2.85
2026-12-25,Website,compute,3.53
2026-12-25,Website,cdn,1.08
2026-12-26,Donations,compute,3.70
2026-12-26,Donations,database,2.57
2026-12-26,Food bank map,compute,2.89
2026-12-26,Food bank map,maps,0.52
2026-12-26,Oral history,compute,10.25
2026-12-26,Oral history,storage,2.37
2026-12-26,Website,compute,4.05
2026-12-26,Website,cdn,1.36
2026-12-27,Donations,compute,4.22
2026-12-27,Donations,database,2.48
2026-12-27,Food bank map,compute,2.96
2026-12-27,Food bank map,maps,0.47
2026-12-27,Oral history,compute,9.96
2026-12-27,Oral history,storage,2.26
2026-12-27,Website,compute,3.72
2026-12-27,Website,cdn,0.98
2026-12-28,Donations,compute,4.16
2026-12-28,Donations,database,2.66
2026-12-28,Food bank map,compute,2.45
2026-12-28,Food bank map,maps,0.52
2026-12-28,Oral history,compute,10.44
2026-12-28,Oral history,storage,3.15
2026-12-28,Website,compute,3.13
2026-12-28,Website,cdn,1.15
2026-12-29,Donations,compute,4.38
2026-12-29,Donations,database,2.52
2026-12-29,Food bank map,compute,2.51
2026-12-29,Food bank map,maps,0.54
2026-12-29,Oral history,compute,10.47
2026-12-29,Oral history,storage,3.21
2026-12-29,Website,compute,3.13
2026-12-29,Website,cdn,1.29
2026-12-30,Donations,compute,4.69
2026-12-30,Donations,database,3.35
2026-12-30,Food bank map,compute,2.53
2026-12-30,Food bank map,maps,0.39
2026-12-30,Oral history,compute,7.67
2026-12-30,Oral history,storage,3.23
2026-12-30,Website,compute,3.99
2026-12-30,Website,cdn,1.09
2026-12-31,Donations,compute,4.63
2026-12-31,Donations,database,2.98
2026-12-31,Food bank map,compute,2.73
2026-12-31,Food bank map,maps,0.51
2026-12-31,Oral history,compute,8.82
2026-12-31,Oral history,storage,2.93
2026-12-31,Website,compute,3.07
2026-12-31,Website,cdn,1.21
