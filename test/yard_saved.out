Finished at tick 7, and identical to a single machine's picture.

Slices
node 0: smoke.pgm
node 1: tower.pgm, wall.pgm

Exchange schedule
round  node  merges depths  of pixels  at tick  expects pixels
    1     0  0 over 1       0-8              5  0-8 from node 1
    1     1  0 over 1       9-17             5  9-17 from node 0

Traffic
                              this run  central assembly
messages                            10                 2
bytes in all                       203               109
  partial results                   57               109
  finished strips                   50                 0
  results sent again                 0                 0
  requests and signs of life        96                 0
bytes to the busiest machine        82               109
Against central assembly with no faults: 186% of the bytes, and 75% at the busiest machine.
