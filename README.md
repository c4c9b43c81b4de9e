# Translucent Layers in Order

This program simulates how a studio's render farm combines a smoky scene into one picture, over a
network that loses messages, on machines that may crash. Use it to see who sends what, how the farm
recovers, and how its traffic compares with sending everything to one machine. A finished picture is
always exactly what a single machine would have made.

It has a built-in scene, and can also take a **shot**, which is a text file that places your own images
in a frame. Each image is a **layer**, at its own distance from the camera. Each machine, or **node**,
renders one **slice** of the scene, which is a few neighboring layers or one depth of the built-in scene.
The nodes then swap and merge **pieces**, which are ranges of pixels through one or more neighboring
slices. A piece that has every slice is rounded to grays and becomes a **strip**, and a machine called
the **display** joins the strips into the picture.

## An example

Run these in the project's folder. They put a tower between some smoke and a wall, on three nodes, and
crash node 1 at tick 4 of the simulated clock.

    stet build
    tmp/main --shot test/yard/yard.shot --crash 1@4

The second command prints this report.

    +------+
    |. #@  |
    |-=:%-=|
    |=+%#* |
    +------+
    Finished at tick 182, and identical to a single machine's picture.

    Slices
    node 0: smoke.pgm
    node 1: tower.pgm
    node 2: wall.pgm

    Exchange schedule
    round  node  merges depths  of pixels  at tick  expects pixels
        1     0  0 over 1       0-8              4  0-8 from node 1
        1     1  0 over 1       9-17             2  9-17 from node 0
        2     0  0-1 over 2     0-5              5  0-5 from node 2
        2     1  0-1 over 2     12-17        never  12-17 from node 2
        2     2  0-1 over 2     6-11             7  6-8 from node 0, 9-11 from node 1

    Recovery
    tick  what happened
       4  node 1 crashes, losing 3 partial results
      90  the display gives up on node 1
     174  node 2 gives up on node 1
     175  node 2 renders depth 1 of pixels 12-17 in place of node 1
     181  node 2 reuses node 0's depth 0 of pixels 12-17
     181  node 2 merges depths 0-1 of pixels 12-17 in place of node 1
     181  node 2 reuses its own depth 2 of pixels 12-17
     181  node 2 merges depths 0-2 of pixels 12-17 in place of node 1
    Reused 2 surviving partial results, and rendered 6 layer pixels again.

    Traffic
                                  this run  central assembly
    messages                            59                 3
    bytes in all                     1,012               120
      partial results                  162               120
      finished strips                   66                 0
      results sent again                 0                 0
      requests and signs of life       784                 0
    bytes to the busiest machine       350               120
    Against central assembly with no faults: 843% of the bytes, and 292% at the busiest machine.

### How to read the report

A slice's number is its *depth*. Node n has depth n, and depth 0 is the nearest. Pixels are numbered row
by row, from 0. The report calls a piece a *partial result*.

- **The drawing** is the picture, from a space for black to `@` for white.
- **Slices** lists each node's layers by the names of their images. It's only there for a shot.
- **Exchange schedule** is the plan, with a row for each merge. In the first row, node 0 puts depth 0
  over depth 1 for pixels 0 to 8. It needed those pixels from node 1, and did the merge at tick 4. A
  merge that says `never` wasn't done as planned, here because node 1 had crashed.
- **Recovery** lists all that departed from the plan, and is left out if nothing did. Here node 2 took
  over node 1's strip. It reused the pieces that had survived, and only rendered 6 pixels of the lost
  slice again, which the report calls *layer pixels*.
- **Traffic** compares the run with *central assembly*, in which each node sends its whole slice to one
  machine and nothing goes wrong. In so small a picture, most of the bytes are requests. The swap pays
  off in a larger one, at the machine that's sent the most.

## Running it

Without `--shot`, it renders the built-in scene, in which a chimney smokes in front of the moon.

    tmp/main                                    # six nodes, and no faults
    tmp/main --nodes 13 --loss 20 --seed 7      # a fifth of the messages are lost
    tmp/main --nodes 5 --crash 3@4 --crash 0@9  # node 3 crashes at tick 4, and node 0 at tick 9
    tmp/main --shot test/yard/yard.shot --output yard.pgm
    tmp/main --help

`--output FILE` writes the picture's exact grays, against black, as a plain PGM image, and leaves the
drawing out of the report. If there's no picture or it can't be written, the report is still printed,
and the file stays as it was. `--output -` prints the image in place of the report, or nothing if it's
unfinished. An output that is the shot's own file, by any path or link, is refused.

| Exit code | What it means |
|-|-|
| 0 | The picture was finished. |
| 1 | Every node crashed first. |
| 2 | An option, the shot or an image was refused. |
| 3 | The report or the picture couldn't be written. |
| 102 | A request for memory was refused. |

## Writing a shot

This is [test/sign/sign.shot](test/sign/sign.shot), whose images are beside it.

    # Painted smoke and a painted sign, around a rendered tower
    frame 5 3
    layer 10 tower.pgm tower_matte.pgm 1 0
    straight 12.5 sign.pgm sign_matte.pgm 0 1
    layer 40 wall.pgm wall_matte.pgm 0 1
    straight 9 smoke.pgm smoke_matte.pgm -1 -1

`tmp/main --shot test/sign/sign.shot --output -` prints its picture.

    P2
    5 3
    255
    80 227 0 0 0
    232 177 61 90 100
    120 210 140 150 160

A shot has one line `frame WIDTH HEIGHT`, so it can't be given with `--width` or `--height`. Then come
its layers, in any order, each a line `layer DISTANCE FILL MATTE [X Y]` or
`straight DISTANCE FILL MATTE [X Y]`. Spaces or tabs separate words, CRLF is allowed, and blank lines
and those that start with `#` are skipped. So is one UTF-8 byte order mark at the very start. A lone
carriage return doesn't end a line.

- DISTANCE is digits with an optional fraction, and is compared exactly. The smallest is nearest, and
  no two may be equal.
- FILL and MATTE name PGM images (P2 or P5, with a maximum of 255) of equal size, relative to the shot's
  folder. The fill gives the layer's grays, and the matte gives its opacity. A linked shot's images
  are sought beside the link.
- X Y places the image's top left corner, and may be negative. What's outside the frame is cut off.

The two kinds of line differ only in what the fill means. A shot may mix them, even for the same images.

- **Use `layer` if the fill is already multiplied by the matte,** as a renderer's usually is, so that
  it fades to black where the matte does. The fill is the light that's added, and may never exceed the
  matte.
- **Use `straight` if the fill is the paint's own gray,** as a paint program saves it. The light that's
  added is fill × matte / 255, with no rounding, so 200 under a matte of 51 adds 40. Any fill is
  allowed, and where the matte is 0 the layer is empty.

With the wrong line, a painted layer is refused as too bright or glows, and a rendered one comes out
too dark wherever it's translucent.

There's a node for each layer, unless `--nodes` says otherwise. With L layers and N nodes, node i has
the layers from i×L/N up to but excluding (i+1)×L/N, both rounded down. So a slice may have several
layers, as in [test/yard_saved.out](test/yard_saved.out), or none.

## How it works

- **The nodes swap pieces** (src/schedule.stet). Neighboring groups of nodes merge, round by round, and
  each member takes an even share of the picture. For a power of two that's binary swap. Otherwise the
  two groups may differ by one node, and a share may come from two partners.
- **The arithmetic is exact** (src/pixel.stet). Pixels are fractions of any size. They're rounded to a
  gray once, when they have every slice.
- **Survivors stand in for a crashed node** (src/node.stet). A node repeats a request until it's met.
  If a partner stays silent, the node stands in for it, for just the pixels that it needs. It fetches
  the largest pieces that survive, and renders a lost slice again only where there's none.
- **Empty pixels aren't sent** (src/traffic.stet). Nor are a strip's black ones. A strip is charged a
  byte for each other pixel and 4 for each run of them, which may go on from row to row, or a byte for
  every pixel if that's less.

To read the code, begin at `run` in src/main.stet. It gets a Scene from the options or from
src/shot_file.stet, has src/simulation.stet run the farm, and hands the outcome to src/output.stet.
src/built_in.stet renders the built-in scene's slices, and src/stack.stet renders a shot's.

## Costs and limits

**Limits**
- The nodes, the width, the height and a shot's layers each go from 1 to 65,535, which keeps the
  arithmetic from overflowing. Memory runs out well before they're all that large.
- `--loss` stops at 99, since a run could never end at 100.
- A plain image needn't end in whitespace, so one that's cut inside its last gray isn't noticed.
- A stranger's shot can name a device or a pipe as an image, which can use up the memory or wait
  forever. Its names are printed as they are.
- An output is saved all or nothing if it's an ordinary file, or a link to one. A pipe, standard output
  or an open descriptor such as /dev/fd/3 is written directly, so a failure can leave part of a picture
  there.

**The built-in scene** takes up to about 100 bytes of memory per node per pixel, and more under heavy
faults. At the default size of 76x24, 1,000 nodes take under a second, and 16,384 take about 3 seconds
and 240 MB.

**Heavy faults** on a large farm are slow, and the report lists every repair. With 1,000 nodes, 50% loss
takes a second, but 80% takes between two and three minutes and prints 420 MB. Once a fifth of a large
farm's messages are lost, live nodes are often taken for crashed, and some work is done twice. A higher
`--patience` makes that rarer, but a very high one costs real time after a crash. So can a long row of
crashed nodes when there are more nodes than pixels.

**A shot's** empty pixels take no room in a piece, and tall layers cost about what wide ones do. Exact
numbers are costly where many layers overlap.

| Shot | Nodes | Time | Memory |
|-|-|-|-|
| 1,000 images of 8x8, scattered over 1920x1080 | 1,000 | 0.3 s | 50 MB |
| 65,535 of those | 8 | 4 s | 1.1 GB |
| The same | 65,535 | 33 s | 3.4 GB |
| 65,535 streaks of 1x200, scattered over 1920x1080 | 8 | 11 s | 3.1 GB |
| The same | 65,535 | 73 s | 8.4 GB |
| 8 translucent layers that each fill 1920x1080 | 8 | 9 s | 4.5 GB |
| 65,535 translucent layers that each fill 4x4 | 65,535 | 4 s | 700 MB |
| The same | 8 | 0.9 s | 23 MB |

A straight layer's numbers are twice as long, in the traffic too. That costs little where a few layers
overlap, but the last two shots take up to twice the time.

**The traffic** grows with each slice that's merged, since exact numbers get longer. So the swap sends
more bytes in all than central assembly does, and its gain is at the busiest machine. In the built-in
scene, that machine gets about half as many bytes with 6 nodes, and a quarter as many with 64. From a
few hundred nodes on, most slices are nearly empty and the gain shrinks. At the default size there's
none with 2,000.

## What's proved

`stet prove` proves the points below for every input. None of them says that a run ends, or that it
never panics or runs out of memory.

**The picture** (defined in src/fractions.stet and src/picture.stet)
- Whatever is lost and whoever crashes, a finished picture is whole. Each pixel has each slice exactly
  once, in depth order, and is a single machine's exact result, rounded once.
- Every piece is exact for its own depths.
- No piece keeps an empty pixel. What a run costs in time and memory is only measured.
- Only adjoining depth ranges are merged, with the nearer one in front.
- Nothing shows from behind a slice where it's solid, and no pixel is brighter than white.
- A run only ends without a picture if every node was due to crash, and their last messages have had
  time to arrive.

How the built-in scene is drawn into slices is only tested. So is turning the finished grays into the
drawing or into PGM text.

**A shot** (src/shot.stet, src/composite.stet and src/stack.stet)
- Its picture is the exact composite of all its layers, rounded once, whatever the number of nodes,
  the losses or the crashes.
- A straight layer adds exactly its fill times its matte, over 255, and is empty where its matte is 0.
  Among any other layers, it gives the same grays as an ordinary one that adds the same light through
  the same matte.
- Its layers are in order of distance, with no two the same. Sorting them loses none, and gives the
  same shot whatever order they came in.

These hold for the shot that the simulation is given. Getting it from your files is only tested: the
frame's size, the images and where they're placed, which kind each line is, and that distances are
read so as to compare as numbers, with 9 before 10.

**The output file** (src/main.stet and src/output.stet)
- No file is changed unless the run has finished a picture, and then only by the standard library's
  save.
- The picture is only saved to a path that the standard library has just found not to be the shot's
  file. That's checked on every save. The refusal before compositing is only tested.

**The traffic** (src/traffic.stet)
- After its header, a strip is charged from 1 to 5 bytes for each pixel that isn't black, and never
  more than a byte for every pixel. The exact charge, and every other, is only tested.

**The schedule,** for any number of nodes and any size of picture (src/schedule.stet)
- In each group of nodes that merges, each pixel has exactly one owner, and each member's share is
  less than a pixel from an even one.
- The schedule gives a node all the pixels that it owns, and no others.
- A merge expects every pixel from both halves of its group, and only from that pixel's owner there.

**Reuse,** for each node, whatever messages reach it (src/node.stet and src/recovery.stet)
- Until it crashes, a node keeps every piece that it makes or is sent, and finds any pixel that it
  holds. It only merges or hands over what it has.
- It records each render and merge as it does it.
- It only makes another node's result if it has given up on that node, and doesn't already hold all
  of the result.
- It must also have given up on the owner of each larger result that those pixels go into, up to one
  of its own or to the finished picture. While it believes such an owner is alive, it leaves the work
  to that node.
- So two nodes never make the same pixel of a result, unless one has given up on the other, or both
  have given up on the owner of that pixel of the finished picture.

These are about what one node holds and believes. So the whole rule, that surviving results are reused
wherever they fit, is only tested. So are when a node gives up on another, that it does its own work
just once, and that the report shows what it recorded.

## What's only tested

`stet test --scripts` tries these on examples and on generated inputs.

- A run does end while a node survives. That's tried at up to 99% loss, and with one survivor of 300.
- Across a whole run, nothing is rendered or merged while a survivor holds a result that covers it.
  An audit (src/audit.tests) checks that against its own ledger of what each node was handed or made,
  and checks what the nodes hold and send against the ledger too. It runs on generated crashes and
  losses with up to 40 nodes, and on fixed crashes with up to 257.
- There are two exceptions, both for a live node that was taken for crashed. Others may repeat what it
  holds. And it may repeat work that another node or the display took away from it, which the audit
  follows by depth and pixel. The report points such nodes out.
- A silent node is given up on in time, the display asks the right node in its place, and nodes crash
  when they're due to.
- The printed schedule, recovery and traffic agree with a recording of every message. The sizes are
  worked out again from the scene itself, and from a strip's grays.
- However many slices the built-in scene has, its picture agrees with a model of the unsliced scene.
  So within one of its slices, that smoke stays behind a solid object is only tested.
- Generated shots, with both kinds of layer, agree with a model that paints their images from back to
  front, and have the built-in scene's schedule, ticks and recovery. Examples cover which node has which
  layers, and what's refused.
- An output file is the old one or the whole picture, after a kill, a power cut or a failing disk.
- A run leaves its shot as it was, through symbolic links, hard links and open descriptors.
- Tall layers take about as long as wide ones, and thousands of sparks can each have a node.
- The drawing, the options and the exit codes are as described, and the same options give the same run.

## What's checked at run time

Each run checks its picture against central assembly's before it prints or saves it.
