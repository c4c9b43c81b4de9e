# A tower between smoke and a wall
frame 6 3
layer 10 tower.pgm tower_matte.pgm 2 0

layer 40.5 wall.pgm wall_matte.pgm 0 1
layer 9 smoke.pgm smoke_matte.pgm -1 -1
