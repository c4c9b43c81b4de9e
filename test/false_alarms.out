+----------------+
|  %%%% ..::...  |
|   ==+:::@@==+=-|
|  *      ##     |
|.++++++..##.....|
+----------------+
Finished at tick 58, and identical to a single machine's picture.

Exchange schedule
round  node  merges depths  of pixels  at tick  expects pixels
    1     0  0 over 1       0-31             3  0-31 from node 1
    1     1  0 over 1       32-63            2  32-63 from node 0
    2     0  0-1 over 2     0-20             5  0-20 from node 2
    2     1  0-1 over 2     42-63            5  42-63 from node 2
    2     2  0-1 over 2     21-41           16  21-31 from node 0, 32-41 from node 1

Recovery
tick  what happened
  10  the display gives up on node 0, which is in fact alive
  10  the display gives up on node 2, which is in fact alive
  17  the display hears from node 2 again
  21  the display gives up on node 1, which is in fact alive
  22  the display hears from node 1 again
  32  the display gives up on node 1, which is in fact alive
  44  node 2 gives up on node 0, which is in fact alive
  45  node 2 renders depth 0 of pixels 0-20 in place of node 0
  55  node 2 gives up on node 1, which is in fact alive
  56  node 2 renders depth 1 of pixels 0-20 in place of node 1
  56  node 2 merges depths 0-1 of pixels 0-20 in place of node 0
  56  node 2 reuses its own depth 2 of pixels 0-20
  56  node 2 merges depths 0-2 of pixels 0-20 in place of node 0
Reused 1 surviving partial result, and rendered 42 layer pixels again.

Traffic
                              this run  central assembly
messages                            40                 3
bytes in all                     1,055               258
  partial results                  430               258
  finished strips                  186                 0
  results sent again                23                 0
  requests and signs of life       416                 0
bytes to the busiest machine       404               258
Against central assembly with no faults: 409% of the bytes, and 157% at the busiest machine.
