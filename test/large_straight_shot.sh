#!/bin/sh
# Runs the built program on a shot with the most layers that are allowed, all but one straight.
set -e

printf 'P2 2 1 255 100 200' > haze.pgm
printf 'P2 2 1 255 1 0' > haze_matte.pgm
printf 'P2 2 1 255 0 7' > glass.pgm
printf 'P2 2 1 255 204 9' > glass_matte.pgm

# Each layer of haze adds under half a gray, and together they're all but its own gray of 100. The
# glass lets through a fifth of that.
{
  echo 'frame 2 1'
  seq 65534 | sed 's/.*/straight & haze.pgm haze_matte.pgm/'
  echo 'layer 0.5 glass.pgm glass_matte.pgm'
} > deep.shot
printf 'P2\n2 1\n255\n20 7\n' > expected

"$PROGRAM" --shot deep.shot --output out.pgm > report
cmp out.pgm expected
grep -qx 'node 65534: haze.pgm' report

# The limit counts both kinds of line together.
echo 'straight 0 haze.pgm haze_matte.pgm' >> deep.shot
code=0
"$PROGRAM" --shot deep.shot > report 2> complaint || code=$?
test "$code" -eq 2
test ! -s report
grep -q 'line 65537' complaint
