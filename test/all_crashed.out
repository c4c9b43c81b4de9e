The picture was never finished.

Exchange schedule
round  node  merges depths  of pixels  at tick  expects pixels
    1     0  0 over 1       0-7          never  0-7 from node 1
    1     1  0 over 1       8-15         never  8-15 from node 0

Recovery
tick  what happened
   1  node 0 crashes, losing 1 partial result
   2  node 1 crashes, losing 1 partial result
Reused 0 surviving partial results, and rendered 0 layer pixels again.

Traffic
                              this run  central assembly
messages                             4                 2
bytes in all                        64                62
  partial results                    0                62
  finished strips                    0                 0
  results sent again                 0                 0
  requests and signs of life        64                 0
bytes to the busiest machine        32                62
Against central assembly with no faults: 103% of the bytes, and 52% at the busiest machine.
