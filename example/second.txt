0 0
6000 0
11000 2000
14000 2200
19000 500
23000 1200
32000 1000
