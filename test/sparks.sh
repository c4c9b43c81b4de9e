#!/bin/sh
# Runs the built program on sparks in an HD frame, with a node for each.
set -e
. "$(dirname "$0")/scatter.sh"

# Checks that this many sparks give the same picture as they do on 8 nodes.
composites() {
  scatter sparks "$1" 8 8 1920 1080 1
  "$PROGRAM" --shot sparks.shot --nodes 8 --output expected > report
  timeout 60 "$PROGRAM" --shot sparks.shot --output out.pgm > report
  cmp out.pgm expected
}

composites 200
grep -q '^  finished strips  *22,412  *0$' report
grep -q ' 87% at the busiest machine' report

composites 1000
composites 10000
