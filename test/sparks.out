+--------------------+
|   #-       #-      |
|   .        .       |
|                    |
|                    |
+--------------------+
Finished at tick 7, and identical to a single machine's picture.

Slices
node 0: spark.pgm
node 1: spark.pgm

Exchange schedule
round  node  merges depths  of pixels  at tick  expects pixels
    1     0  0 over 1       0-39             5  0-39 from node 1
    1     1  0 over 1       40-79            5  40-79 from node 0

Traffic
                              this run  central assembly
messages                            10                 2
bytes in all                       198                64
  partial results                   48                64
  finished strips                   54                 0
  results sent again                 0                 0
  requests and signs of life        96                 0
bytes to the busiest machine        86                64
Against central assembly with no faults: 309% of the bytes, and 134% at the busiest machine.
