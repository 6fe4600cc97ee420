# A slow tap in threes. Two faint splashes follow each drip.
1.00 9
1.10 2
1.18 1
4.00 4
4.10 2
4.18 1
7.05 5
7.15 2
7.23 1
10.15 9
10.25 2
10.33 1
13.30 4
13.40 2
13.48 1
16.50 5
16.60 2
16.68 1
19.75 9
19.85 2
19.93 1
23.05 4
23.15 2
23.23 1
26.40 5
26.50 2
26.58 1
29.80 9
29.90 2
29.98 1
33.25 4
33.35 2
33.43 1
36.75 5
36.85 2
36.93 1
