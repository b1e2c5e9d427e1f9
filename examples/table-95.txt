# How many probes rule out one more equally loaded branch, with 95% confidence.
# BRANCHES PROBES
1 6
2 11
3 16
4 21
5 27
6 33
7 38
8 44
9 51
10 57
11 63
12 70
13 76
14 83
15 90
16 96
