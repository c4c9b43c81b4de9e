#!/bin/sh
# Runs the built program on shots with the most layers that are allowed.
set -e

printf 'P2 2 1 255 0 7' > glass.pgm
printf 'P2 2 1 255 204 9' > glass_matte.pgm
printf 'P2 2 1 255 1 0' > haze_matte.pgm

# Checks the GRAYS of 65,534 layers of haze behind glass, where the haze has this KIND of line and
# this FILL. The glass is nearest, though it's listed last, and lets through a fifth of the haze.
haze_behind_glass() {
  kind=$1 fill=$2 grays=$3
  printf 'P2 2 1 255 %s' "$fill" > haze.pgm
  {
    echo 'frame 2 1'
    seq 65534 | sed "s/.*/$kind & haze.pgm haze_matte.pgm/"
    echo 'layer 0.5 glass.pgm glass_matte.pgm'
  } > deep.shot
  printf 'P2\n2 1\n255\n%s\n' "$grays" > expected

  rm -f out.pgm
  "$PROGRAM" --shot deep.shot --output out.pgm > report
  cmp out.pgm expected
  grep -qx 'node 65534: haze.pgm' report

  "$PROGRAM" --shot "$PWD/deep.shot" --nodes 3 --loss 30 --crash 1@2 --output - | cmp - expected

  # One more is too many, since the limit counts both kinds of line together.
  echo "$kind 0 haze.pgm haze_matte.pgm" >> deep.shot
  code=0
  "$PROGRAM" --shot deep.shot --output out.pgm > report 2> complaint || code=$?
  test "$code" -eq 2
  test ! -s report
  grep -q 'line 65537' complaint
  cmp out.pgm expected
}

# This haze adds up to all but white.
haze_behind_glass layer '1 0' '51 7'

# Each layer of this adds under half a gray, and together they're all but its own gray of 100.
haze_behind_glass straight '100 200' '20 7'
