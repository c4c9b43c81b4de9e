P2
3 1
255
220 220 220
