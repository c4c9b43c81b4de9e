#!/bin/sh
# Runs the built program on a shot with the most layers that are allowed.
set -e

printf 'P2 2 1 255 1 0' > haze.pgm
printf 'P2 2 1 255 0 7' > glass.pgm
printf 'P2 2 1 255 204 9' > glass_matte.pgm

# The glass is nearest, though it's listed last. It lets through a fifth of the haze, which adds up
# to all but white.
{
  echo 'frame 2 1'
  seq 65534 | sed 's/.*/layer & haze.pgm haze.pgm/'
  echo 'layer 0.5 glass.pgm glass_matte.pgm'
} > deep.shot
printf 'P2\n2 1\n255\n51 7\n' > expected

"$PROGRAM" --shot deep.shot --output out.pgm > report
cmp out.pgm expected
grep -qx 'node 65534: haze.pgm' report

"$PROGRAM" --shot "$PWD/deep.shot" --nodes 3 --loss 30 --crash 1@2 --output - | cmp - expected

# One more is too many.
echo 'layer 0 haze.pgm haze.pgm' >> deep.shot
code=0
"$PROGRAM" --shot deep.shot --output out.pgm > report 2> complaint || code=$?
test "$code" -eq 2
test ! -s report
grep -q 'line 65537' complaint
cmp out.pgm expected
