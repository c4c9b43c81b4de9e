#!/bin/sh
# However the shot and the output are named, a run never changes its shot. This needs real links and
# descriptors.
set -e

mkdir take
printf 'P2 1 1 255 9' > a.pgm
cp a.pgm take
printf 'frame 1 1\nlayer 1 a.pgm a.pgm\n' > original
cp original take/a.shot
ln take/a.shot hard
ln -s take/a.shot soft
ln -s soft softer
ln -s take folder
ln -s loop loop

# Runs the program, and checks its exit code and that the shot is as it was under both its names.
ends_with() {
  expected=$1
  shift
  code=0
  "$PROGRAM" "$@" 2> complaint || code=$?
  cmp take/a.shot original >&2
  cmp hard original >&2
  test "$code" -eq "$expected"
}

refuses() {
  ends_with 2 "$@"
  grep -q -e --output complaint
}

names='take/a.shot ./take/../take//a.shot hard soft softer folder/a.shot'
for shot in $names; do
  for output in $names "$PWD/take/a.shot"; do
    refuses --shot "$shot" --output "$output" > report
    test ! -s report
  done

  refuses --shot "$shot" --output /dev/fd/3 3>> take/a.shot
  refuses --shot "$shot" --output /dev/stdout >> take/a.shot
  refuses --shot "$shot" --output - >> take/a.shot
  ends_with 2 --shot "$shot" >> take/a.shot
  ends_with 2 --shot "$shot" --output out.pgm >> take/a.shot
  test ! -e out.pgm
done

# A path that leads nowhere is an output that can't be written, so the report is still printed.
for output in loop take/a.shot/ take/a.shot/x gone/../take/a.shot; do
  ends_with 3 --shot take/a.shot --output "$output" > report
  grep -q '^Finished at tick ' report
done

# The output becomes a link to the shot while the run is reading an image from a pipe.
mkfifo slow.pgm
printf 'frame 1 1\nlayer 1 slow.pgm a.pgm\n' > late.shot
cp late.shot late_original
timeout 60 sh -c '{ ln -s late.shot late.pgm; cat a.pgm; } > slow.pgm' &
ends_with 3 --shot late.shot --output late.pgm > report
wait
cmp late.shot late_original
