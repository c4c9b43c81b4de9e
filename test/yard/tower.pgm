P2
2 4
255
250 240
230 220
210 200
190 180
