P2
4 3
255
255 255 255 255
255 200 180 90
255 240 150 35
