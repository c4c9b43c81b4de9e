+------+
|. #@  |
|-=:%-=|
|=+%#* |
+------+
Finished at tick 182, and identical to a single machine's picture.

Slices
node 0: smoke.pgm
node 1: tower.pgm
node 2: wall.pgm

Exchange schedule
round  node  merges depths  of pixels  at tick  expects pixels
    1     0  0 over 1       0-8              4  0-8 from node 1
    1     1  0 over 1       9-17             2  9-17 from node 0
    2     0  0-1 over 2     0-5              5  0-5 from node 2
    2     1  0-1 over 2     12-17        never  12-17 from node 2
    2     2  0-1 over 2     6-11             7  6-8 from node 0, 9-11 from node 1

Recovery
tick  what happened
   4  node 1 crashes, losing 3 partial results
  90  the display gives up on node 1
 174  node 2 gives up on node 1
 175  node 2 renders depth 1 of pixels 12-17 in place of node 1
 181  node 2 reuses node 0's depth 0 of pixels 12-17
 181  node 2 merges depths 0-1 of pixels 12-17 in place of node 1
 181  node 2 reuses its own depth 2 of pixels 12-17
 181  node 2 merges depths 0-2 of pixels 12-17 in place of node 1
Reused 2 surviving partial results, and rendered 6 layer pixels again.

Traffic
                              this run  central assembly
messages                            59                 3
bytes in all                     1,012               120
  partial results                  162               120
  finished strips                   66                 0
  results sent again                 0                 0
  requests and signs of life       784                 0
bytes to the busiest machine       350               120
Against central assembly with no faults: 843% of the bytes, and 292% at the busiest machine.
