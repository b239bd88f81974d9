buffer 400
252 0.000000
12 0.125000
12 0.250000
12 0.375000
252 0.500000
13 0.625000
13 0.750000
13 0.875000
252 1.000000
13 1.125000
13 1.250000
13 1.375000
252 1.500000
13 1.625000
13 1.750000
13 1.875000
