buffer 64
6 0.000000
7 0.500000
6 1.000000
7 1.500000
