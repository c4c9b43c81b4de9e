P2
5 2
255
255 255 255 255 255
255 255 255 255 255
