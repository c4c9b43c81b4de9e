+------+
|. #@  |
|-=:%-=|
|=+%#* |
+------+
Finished at tick 11, and identical to a single machine's picture.

Slices
node 0: nothing
node 1: smoke.pgm
node 2: tower.pgm
node 3: wall.pgm

Exchange schedule
round  node  merges depths  of pixels  at tick  expects pixels
    1     0  0 over 1       0-8              5  0-8 from node 1
    1     1  0 over 1       9-17             2  9-17 from node 0
    1     2  2 over 3       0-8              5  0-8 from node 3
    1     3  2 over 3       9-17             5  9-17 from node 2
    2     0  0-1 over 2-3   0-3              7  0-3 from node 2
    2     1  0-1 over 2-3   9-12             8  9-12 from node 3
    2     2  0-1 over 2-3   4-8              7  4-8 from node 0
    2     3  0-1 over 2-3   13-17            5  13-17 from node 1

Traffic
                              this run  central assembly
messages                            32                 4
bytes in all                       617               136
  partial results                  215               136
  finished strips                   82                 0
  results sent again                 0                 0
  requests and signs of life       320                 0
bytes to the busiest machine       146               136
Against central assembly with no faults: 454% of the bytes, and 107% at the busiest machine.
