P2
4 3
255
9 9 9 9
9 64 0 128
9 100 180 200
