+------------------------+
|    %%%%      ..        |
|   %%%#++--==@@@===***#:|
|    .==..  ..@@@---=*=-:|
|    *               @   |
|    *               @   |
|..++++++++..........@...|
+------------------------+
Finished at tick 63, and identical to a single machine's picture.

Exchange schedule
round  node  merges depths  of pixels  at tick  expects pixels
    1     0  0 over 1       0-71             4  0-71 from node 1
    1     1  0 over 1       72-143           2  72-143 from node 0
    2     0  0-1 over 2     0-47             5  0-47 from node 2
    2     1  0-1 over 2     96-143       never  96-143 from node 2
    2     2  0-1 over 2     48-95            7  48-71 from node 0, 72-95 from node 1

Recovery
tick  what happened
   4  node 1 crashes, losing 3 partial results
  30  the display gives up on node 1
  53  node 2 gives up on node 1
  54  node 2 renders depth 1 of pixels 96-143 in place of node 1
  60  node 2 reuses node 0's depth 0 of pixels 96-143
  60  node 2 merges depths 0-1 of pixels 96-143 in place of node 1
  60  node 2 reuses its own depth 2 of pixels 96-143
  60  node 2 merges depths 0-2 of pixels 96-143 in place of node 1
Reused 2 surviving partial results, and rendered 48 layer pixels again.

Traffic
                              this run  central assembly
messages                            35                 3
bytes in all                     1,042               408
  partial results                  474               408
  finished strips                  168                 0
  results sent again                 0                 0
  requests and signs of life       400                 0
bytes to the busiest machine       306               408
Against central assembly with no faults: 255% of the bytes, and 75% at the busiest machine.
