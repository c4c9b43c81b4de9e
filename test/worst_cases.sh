#!/bin/sh
# Runs the built program at the limits of what it promises to survive.
set -e

# Checks that these faults still give the picture of a calm run on this many nodes.
finishes() {
  nodes=$1
  shift
  "$PROGRAM" --nodes "$nodes" > calm
  "$PROGRAM" --nodes "$nodes" "$@" > stormy
  grep '^|' calm > expected
  grep '^|' stormy | cmp - expected
}

# The most loss that's allowed, with all of the nodes and with just one left.
finishes 5 --loss 99
finishes 5 --loss 99 --patience 1 --crash 0@0 --crash 1@50 --crash 2@500 --crash 4@900

# One survivor of 300, while the others crash one after another.
crashes=$(for node in $(seq 0 299); do [ "$node" -eq 123 ] || echo "--crash $node@$((node % 40))"; done)
finishes 300 --loss 10 --patience 2 $crashes
test "$(grep -c ' crashes, losing ' stormy)" -eq 299

# Output that can't be written has an exit code of its own.
if [ -w /dev/full ]; then
  code=0
  "$PROGRAM" > /dev/full 2> complaint || code=$?
  test "$code" -eq 3
  grep -q '^layers: output was lost' complaint
fi
