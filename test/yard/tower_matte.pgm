P2
2 4
255
255 255
255 255
255 255
255 255
