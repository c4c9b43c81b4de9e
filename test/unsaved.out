Finished at tick 4, and identical to a single machine's picture.

Slices
node 0: a.pgm

Exchange schedule
One node has nothing to exchange.

Traffic
                              this run  central assembly
messages                             2                 1
bytes in all                        38                24
  partial results                    0                24
  finished strips                   22                 0
  results sent again                 0                 0
  requests and signs of life        16                 0
bytes to the busiest machine        22                24
Against central assembly with no faults: 158% of the bytes, and 92% at the busiest machine.
