# Every other strong drip is a little weaker, so this could be in twos or in fours.
0.501 0.91
0.989 0.34
1.472 0.74
1.951 0.38
2.442 0.86
2.927 0.34
3.446 0.75
3.932 0.40
4.451 0.99
4.963 0.37
5.460 0.72
5.985 0.38
6.268 0.29
6.501 0.96
7.044 0.39
7.579 0.69
7.840 0.29
7.905 0.11
8.125 0.36
8.622 0.90
8.759 0.22
8.923 0.26
9.197 0.39
9.747 0.69
10.289 0.38
10.849 0.91
11.427 0.37
11.698 0.24
11.974 0.65
12.545 0.36
13.132 0.95
13.709 0.38
14.284 0.68
14.890 0.37
15.478 0.89
15.790 0.24
16.069 0.39
16.683 0.68
17.284 0.37
17.594 0.28
17.899 0.97
18.520 0.35
19.130 0.69
19.770 0.34
20.405 0.99
21.031 0.39
21.670 0.65
22.326 0.34
22.991 0.98
23.463 0.15
23.620 0.38
24.286 0.67
24.954 0.36
25.279 0.22
25.629 0.99
26.298 0.34
26.980 0.69
27.689 0.35
28.033 0.30
