#!/bin/sh
# Tall layers cost about what wide ones do, with as many as are allowed.
set -e

# Writes NAME.shot, which scatters COUNT layers of WIDTH by HEIGHT over a frame.
scatter() {
  name=$1 count=$2 width=$3 height=$4 frame_width=$5 frame_height=$6
  { echo "P2 $width $height 255"; yes 40 | head -n $((width * height)); } > "$name.pgm"
  {
    echo "frame $frame_width $frame_height"
    seq 0 $((count - 1)) | while read -r i; do
      x=$((37 * i % (frame_width - width + 1))) y=$((53 * i % (frame_height - height + 1)))
      echo "layer $i $name.pgm $name.pgm $x $y"
    done
  } > "$name.shot"
}

# Runs wide.shot and then tall.shot. The margin is for a machine that's busy with other work.
take_about_as_long() {
  start=$(date +%s)
  "$PROGRAM" --shot wide.shot "$@" --output wide.out > report
  limit=$((4 * ($(date +%s) - start) + 10))
  timeout "$limit" "$PROGRAM" --shot tall.shot "$@" --output tall.out > report || {
    echo "tall.shot failed, or took over $limit seconds: $(head -n 1 tall.shot), $*"
    exit 1
  }
}

scatter wide 65535 200 1 1920 1080
scatter tall 65535 1 200 1920 1080
take_about_as_long --nodes 8

# So does a tall frame.
scatter wide 65535 3 2 65535 16
scatter tall 65535 2 3 16 65535
take_about_as_long --nodes 1
