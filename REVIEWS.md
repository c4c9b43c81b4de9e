# Reviews

## 2027-01-09, of commit 78f5af2

I found no wrong picture and no panic. Both bugs are about what an ordinary HD shot costs.

### What I tried
- 3,000 random shots against a separate model in exact fractions, with both kinds of line, P2 and P5,
  header comments, CRLF, long distances, huge offsets, up to 40 nodes, 95% loss and one survivor. The
  picture and `Slices` always agreed, and the schedule and recovery were the built-in scene's.
- 3,000 runs with crashes, auditing the printed report. No live node was given up on, and no repair
  repeated a result that a survivor had made.
- The built-in scene in 135 slicings, against an unsliced model. It was never 3 grays off.
- Odd folder names, links, malformed and cut-off files, piping the program into itself, writes that
  fail, the extremes of the options, large farms with many crashes, and 1920x1080 shots.

### Bugs
Both use shots from this script, run in an empty folder. The figures are for 4 cores and 24 GB.

    def shot(name, count, w, h):
        open(f"{name}.pgm", "wb").write(b"P5 %d %d 255\n" % (w, h) + bytes([40]) * (w * h))
        lines = [f"layer {i} {name}.pgm {name}.pgm {i*37 % (1920 if w == 1 else 1920-w)} "
                 f"{i*53 % (1080 if h == 1 else 1080-h)}\n" for i in range(count)]
        open(f"{name}.shot", "w").write("frame 1920 1080\n" + "".join(lines))

    shot("sparks", 1000, 8, 8)
    shot("rain", 65535, 1, 200)
    shot("flat", 65535, 200, 1)

**1. With the default number of nodes, a few hundred tiny layers in an HD frame use up the memory.**
- Input: `--shot sparks.shot --output out.pgm`. That's 1,000 images of 8x8, covering 3% of the frame.
- Right answer: the picture, in seconds. The shot is far inside the limits, and a node for each layer
  is the default. SPEC.md says that empty regions are handled, and README.md warns only of shots
  "where many layers overlap". With `--nodes 8`, this one takes 0.3 s and 0.4 GB.
- What it did: it passed 18 GB after 8 s, and I stopped it. Under `ulimit -v 16000000` it said "The
  program ran out of memory" and exited 102, with no picture. Each layer adds about 54 MB: 50 took
  2.7 GB, 200 took 10.9 GB and 300 took 15.6 GB.

**2. Many tall, thin layers take minutes, where the same layers on their sides take seconds.**
- Input: `--shot rain.shot --nodes 8 --output out.pgm`. That's 65,535 streaks of 1x200.
- Right answer: the picture, in seconds. `flat.shot` has the same frame, as many layers and as many
  layer pixels, and takes 7.5 s. In both, a pixel is under about 6 layers on average.
- What it did: it finished after 382 s. With 20,000 layers, the two take 105 s and 3.1 s.

### For the owner to decide
I saw each of these, and each could be meant.
- **Should finished strips leave out empty pixels?** README.md says that empty pixels aren't sent, but
  a strip is charged a byte for every pixel, and central assembly never pays that. With 200 sparks,
  strips are 2,076,800 bytes against central assembly's 35,200 in all, so the report gives 5924% at
  the busiest machine.
- **Should `--output` refuse the shot itself?** `--shot a.shot --output a.shot` replaces the shot with
  the picture, and exits 0. NOTES.md allows that for the shot's images, but doesn't mention the shot.
- **Which folder is a linked shot's?** Its images are sought beside the link. If that folder has images
  of the same names, the picture is made from those, with no warning.
- **Should a plain image have to end in whitespace?** `P2 2 1 255 10 20`, cut short by one byte, is
  read as 10 and 2, with no warning. A cut before the last gray is refused.
- **Should a shot be allowed a byte order mark,** as some Windows editors write? It's refused with
  "line 1: expected `frame WIDTH HEIGHT`", though that's just what the line appears to say.
- **Does "whole or untouched" cover an open descriptor?** When `--output /dev/fd/3 3>out.pgm` hit a
  file size limit, it reported the failure but left 1,024 bytes. A named file was left as it was.

README.md's other warnings held, and the owner has already ruled on them. With 2,048 of 4,096 nodes
crashed, a run took 94 s and printed 619 MB. With 100 nodes, 30% loss and one crash, a live node was
given up on in each of 5 runs.
