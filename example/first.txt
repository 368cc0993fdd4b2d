0 0
6000 0
32000 1000
