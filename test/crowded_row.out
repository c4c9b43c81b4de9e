P2
130 1
255
154 125 142 147 136 79 124 0 0 0 0 0 0 0 9 0 4 0 0 0 9 0 4 0 0 0 9 0 4 0 0 0 29 1 0 0 0 0 9 0 4 0 0 0 9 0 4 0 0 0 9 0 4 0 0 0 29 1 0 0 0 0 9 0 4 0 0 0 9 0 4 0 0 0 9 0 4 0 0 0 29 1 0 0 0 0 9 0 4 0 0 0 9 0 4 0 0 0 9 0 4 0 0 0 29 1 0 0 0 0 9 0 4 0 0 0 9 0 4 0 0 0 9 0 4 0 0 0 29 1
