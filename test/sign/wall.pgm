P2
5 2
255
60 70 80 90 100
120 130 140 150 160
