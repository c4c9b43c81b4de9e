Finished at tick 7, and identical to a single machine's picture.

Slices
node 0: dots.pgm
node 1: bar.pgm

Exchange schedule
round  node  merges depths  of pixels  at tick  expects pixels
    1     0  0 over 1       0-11             5  0-11 from node 1
    1     1  0 over 1       12-23            5  12-23 from node 0

Traffic
                              this run  central assembly
messages                            10                 2
bytes in all                       180                80
  partial results                   32                80
  finished strips                   52                 0
  results sent again                 0                 0
  requests and signs of life        96                 0
bytes to the busiest machine        84                80
Against central assembly with no faults: 225% of the bytes, and 105% at the busiest machine.
