P2
3 1
255
255 255 153
