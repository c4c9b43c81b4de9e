# A helper for the scripts beside it. It has no #! line, so it isn't run as a test.

# Writes NAME.shot, which scatters COUNT layers of WIDTH by HEIGHT over a frame. They stay MARGIN
# pixels, if that's given, from its right and bottom edges.
scatter() {
  name=$1 count=$2 width=$3 height=$4 frame_width=$5 frame_height=$6 margin=${7:-0}
  lefts=$((frame_width - margin - width + 1)) tops=$((frame_height - margin - height + 1))
  { echo "P2 $width $height 255"; yes 40 | head -n $((width * height)); } > "$name.pgm"
  {
    echo "frame $frame_width $frame_height"
    seq 0 $((count - 1)) | while read -r i; do
      echo "layer $i $name.pgm $name.pgm $((37 * i % lefts)) $((53 * i % tops))"
    done
  } > "$name.shot"
}
