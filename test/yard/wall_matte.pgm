P2
6 2
255
255 255 255 255 255 255
255 255 255 255 255 0
