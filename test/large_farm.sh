#!/bin/sh
# Runs the built program on a large, odd number of nodes, with and without faults.
set -e

picture() { grep '^|' "$1"; }

"$PROGRAM" --nodes 1001 > calm
picture calm > expected
test "$(wc -l < expected)" -eq 24

# A fifth of the messages are lost, and every seventh node crashes, some of them during recovery.
crashes=$(for node in $(seq 0 7 1000); do echo "--crash $node@$((node % 130))"; done)
"$PROGRAM" --nodes 1001 --loss 20 $crashes > stormy
picture stormy | cmp - expected
test "$(grep -c ' crashes, losing ' stormy)" -eq 143
grep -q '^Reused ' stormy

# The same options give the same run.
"$PROGRAM" --nodes 1001 --loss 20 $crashes | cmp - stormy

# The most nodes that are allowed, on a tiny picture.
"$PROGRAM" --nodes 65535 --width 2 --height 2 > crowded
grep -q '^Finished at tick ' crowded
