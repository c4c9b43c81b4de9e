P2
4 3
255
51 51 51 51
51 102 85 0
51 153 170 204
