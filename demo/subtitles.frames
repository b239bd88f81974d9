buffer 32
16 0.250000
18 1.000000
0 1.750000
