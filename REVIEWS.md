# Reviews

## 2027-01-09, of commit 78f5af2

I found no wrong picture and no panic. Both bugs are about what an ordinary HD shot costs.

### What I tried
- 3,000 random shots against a separate model in exact fractions, with both kinds of line, P2 and P5,
  header comments, CRLF, long distances, huge offsets, up to 40 nodes, 95% loss and one survivor. The
  picture and `Slices` always agreed, and the schedule and recovery were the built-in scene's.
- 3,000 runs with crashes, auditing the printed report. No live node was given up on, and no repair
  repeated a result that a survivor had made.
- The built-in scene in 135 slicings, against an unsliced model. It was never 3 grays off.
- Odd folder names, links, malformed and cut-off files, piping the program into itself, writes that
  fail, the extremes of the options, large farms with many crashes, and 1920x1080 shots.

### Bugs
Both use shots from this script, run in an empty folder. The figures are for 4 cores and 24 GB.

    def shot(name, count, w, h):
        open(f"{name}.pgm", "wb").write(b"P5 %d %d 255\n" % (w, h) + bytes([40]) * (w * h))
        lines = [f"layer {i} {name}.pgm {name}.pgm {i*37 % (1920 if w == 1 else 1920-w)} "
                 f"{i*53 % (1080 if h == 1 else 1080-h)}\n" for i in range(count)]
        open(f"{name}.shot", "w").write("frame 1920 1080\n" + "".join(lines))

    shot("sparks", 1000, 8, 8)
    shot("rain", 65535, 1, 200)
    shot("flat", 65535, 200, 1)

**1. With the default number of nodes, a few hundred tiny layers in an HD frame use up the memory.**
- Input: `--shot sparks.shot --output out.pgm`. That's 1,000 images of 8x8, covering 3% of the frame.
- Right answer: the picture, in seconds. The shot is far inside the limits, and a node for each layer
  is the default. SPEC.md says that empty regions are handled, and README.md warns only of shots
  "where many layers overlap". With `--nodes 8`, this one takes 0.3 s and 0.4 GB.
- What it did: it passed 18 GB after 8 s, and I stopped it. Under `ulimit -v 16000000` it said "The
  program ran out of memory" and exited 102, with no picture. Each layer adds about 54 MB: 50 took
  2.7 GB, 200 took 10.9 GB and 300 took 15.6 GB.

**2. Many tall, thin layers take minutes, where the same layers on their sides take seconds.**
- Input: `--shot rain.shot --nodes 8 --output out.pgm`. That's 65,535 streaks of 1x200.
- Right answer: the picture, in seconds. `flat.shot` has the same frame, as many layers and as many
  layer pixels, and takes 7.5 s. In both, a pixel is under about 6 layers on average.
- What it did: it finished after 382 s. With 20,000 layers, the two take 105 s and 3.1 s.

### For the owner to decide
I saw each of these, and each could be meant.
- **Should finished strips leave out empty pixels?** README.md says that empty pixels aren't sent, but
  a strip is charged a byte for every pixel, and central assembly never pays that. With 200 sparks,
  strips are 2,076,800 bytes against central assembly's 35,200 in all, so the report gives 5924% at
  the busiest machine.
- **Should `--output` refuse the shot itself?** `--shot a.shot --output a.shot` replaces the shot with
  the picture, and exits 0. NOTES.md allows that for the shot's images, but doesn't mention the shot.
- **Which folder is a linked shot's?** Its images are sought beside the link. If that folder has images
  of the same names, the picture is made from those, with no warning.
- **Should a plain image have to end in whitespace?** `P2 2 1 255 10 20`, cut short by one byte, is
  read as 10 and 2, with no warning. A cut before the last gray is refused.
- **Should a shot be allowed a byte order mark,** as some Windows editors write? It's refused with
  "line 1: expected `frame WIDTH HEIGHT`", though that's just what the line appears to say.
- **Does "whole or untouched" cover an open descriptor?** When `--output /dev/fd/3 3>out.pgm` hit a
  file size limit, it reported the failure but left 1,024 bytes. A named file was left as it was.

README.md's other warnings held, and the owner has already ruled on them. With 2,048 of 4,096 nodes
crashed, a run took 94 s and printed 619 MB. With 100 nodes, 30% loss and one crash, a live node was
given up on in each of 5 runs.

## 2027-01-09, a second review, of commit 968813a

I looked where the first review didn't, and found no wrong picture, lost data or panic. There's one
small bug, again of cost. The code hasn't changed since the first review, so its two bugs still stand,
and they matter more than this one.

### What I tried
- The tickets' promises that old runs stay as they were. 1,000 random runs of the built-in scene
  matched a build of d17ef37 byte for byte, and 1,000 shots without `straight` matched 3b47d6d. They
  had up to 24 nodes, 70% loss, repeated crashes and extreme seeds, and 169 ended with no picture.
- The traffic of 1,000 random shots without faults, with both kinds of line and up to 400 layers. The
  partial results in both columns, and the strips, agreed with a separate count from the mattes.
- NOTES.md's bound of 4 grays for slicing, in a C copy of the renderer, at every point of the stage. I
  used 1 to 1,000 slices in the mist, and 1 to 60 above it. The worst was 3.67.
- `..` through a linked folder, a NUL in a name, odd offsets, comments around a PGM's grays, and output
  to dangling links, loops, folders, a 255-byte name and a closed standard output.
- Two runs saving to one file while being killed at random, 100 times. It was always a whole picture.
- 65,535 different images at distances of 500 digits, an 8000x8000 image in a small frame, HD shots
  with 99% loss or one survivor, long rows of crashed nodes, and very high patience.

### Bug
**3. With more nodes than pixels, a row of crashed nodes can take minutes, where the same row moved
along by one takes seconds.**
- Input: 4,000 neighbors crash, which is 6% of the farm, and no message is lost. README.md's table has
  a shot of this size, with as many nodes.

      tmp/main --nodes 65535 --width 4 --height 4 $(seq -f '--crash %g@0' 32767 36766)

- Right answer: the picture, in seconds. With `32768 36767` it takes 4.6 s and finishes at tick 983,
  and the report is as long, at 40 MB. README.md says that heavy faults on a large farm are slow, but
  these two runs have equally heavy faults.
- What it did: it finished after 250 s, at tick 324,090. Each crashed node in the row adds 81 ticks,
  as the `Recovery` section shows. At the default size it's mostly the ticks that suffer. With 16,384
  nodes, crashing 9023 to 9663 gives tick 52,655 in 39 s, and 9024 to 9664 gives tick 821 in 30 s.

### For the owner to decide
I saw each of these, and each could be meant.
- **Should a very high `--patience` cost real time?** README.md suggests raising it, and names no cost.
  `--nodes 1000 --patience 100000 --crash 1@0` took 354 s, for 2 million ticks of waiting. With 10,000
  it took 36 s. Without a crash, raising it can help a lot: 1,000 nodes at 80% loss take 3.5 s with
  `--patience 1000`, where README.md gives two to three minutes for the default.
- **Should a shot be able to name a device or a pipe as an image?** NOTES.md only warns that a
  stranger's shot can show any PGM file. With `layer 1 /dev/zero m.pgm`, it used up a 4 GB limit in
  under 2 s and exited 102. With a named pipe that nobody writes to, it just waits.
- **Should `Slices` escape control characters?** A fill named with the terminal's code for clearing the
  screen is printed as it is, though a refusal escapes the same name.
- **Should a lone carriage return in a comment be refused?** In `# front<CR>layer 1 a.pgm a.pgm`, which
  some editors show as two lines, the layer is skipped with no warning.
