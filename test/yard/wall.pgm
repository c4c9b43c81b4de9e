P2
6 2
255
60 70 80 90 100 110
120 130 140 150 160 0
