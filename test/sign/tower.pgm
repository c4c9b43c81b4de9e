P2
1 3
255
250
230
210
