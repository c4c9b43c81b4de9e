P2
1 3
255
255
255
255
