P2
4 3
255
9 9 9 9
9 30 0 60
9 45 90 20
