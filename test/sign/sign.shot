# Painted smoke and a painted sign, around a rendered tower
frame 5 3
layer 10 tower.pgm tower_matte.pgm 1 0
straight 12.5 sign.pgm sign_matte.pgm 0 1
layer 40 wall.pgm wall_matte.pgm 0 1
straight 9 smoke.pgm smoke_matte.pgm -1 -1
