#!/bin/sh
# Runs the built program on sparks in an HD frame, with a node for each.
set -e

{ echo 'P2 8 8 255'; yes 40 | head -n 64; } > spark.pgm

# Checks that this many sparks give the same picture as they do on 8 nodes.
composites() {
  {
    echo 'frame 1920 1080'
    seq 0 $(($1 - 1)) | while read -r i; do
      echo "layer $i spark.pgm spark.pgm $((37 * i % 1912)) $((53 * i % 1072))"
    done
  } > sparks.shot
  "$PROGRAM" --shot sparks.shot --nodes 8 --output expected > report
  timeout 60 "$PROGRAM" --shot sparks.shot --output out.pgm > report
  cmp out.pgm expected
}

composites 200
grep -q '^  finished strips  *22,412  *0$' report
grep -q ' 87% at the busiest machine' report

composites 1000
composites 10000
