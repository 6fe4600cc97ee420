# A kitchen tap, slowing as it's closed. Each line has a time in seconds and a strength.
0.919 0.42
1.368 0.50
1.800 0.92
2.025 0.29
2.252 0.47
2.464 0.20
2.688 0.47
3.136 0.90
3.622 0.46
4.053 0.46
4.293 0.22
4.536 0.86
4.989 0.43
5.819 0.33
5.957 0.86
5.961 0.15
6.422 0.41
6.901 0.48
7.406 0.90
8.374 0.46
8.882 0.82
9.651 0.20
9.887 0.44
9.916 0.24
10.431 0.78
10.702 0.32
10.971 0.43
11.507 0.43
12.039 0.82
12.558 0.42
13.120 0.42
13.682 0.81
14.217 0.42
14.784 0.45
15.328 0.82
15.915 0.42
17.067 0.80
17.668 0.40
18.246 0.45
18.890 0.77
19.456 0.41
20.071 0.43
20.680 0.74
21.309 0.35
21.935 0.42
22.237 0.13
22.579 0.71
23.860 0.40
24.524 0.69
25.168 0.35
25.495 0.20
25.828 0.42
26.512 0.69
26.822 0.20
27.201 0.34
27.255 0.20
27.860 0.36
28.543 0.65
29.263 0.36
29.973 0.37
30.663 0.67
31.369 0.32
32.824 0.69
33.601 0.31
34.359 0.36
35.071 0.63
35.814 0.31
36.607 0.34
37.371 0.62
37.761 0.17
38.130 0.30
38.943 0.32
39.602 0.20
39.722 0.58
40.548 0.29
41.362 0.32
41.534 0.22
42.171 0.53
42.964 0.29
