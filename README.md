# Translucent Layers in Order

Simulated render nodes each hold one depth slice of a smoky scene. They combine the slices by
swapping shrinking pieces of the picture, over a network that loses messages, and regroup around
nodes that crash. The command prints the picture as text, the exchange schedule, any recovery, and
the traffic beside that of central assembly. It can also composite a studio's own shot, and write the
picture's exact grays.

## Running it

    stet build
    tmp/main                                    # six nodes, and no faults
    tmp/main --nodes 13 --loss 20 --seed 7      # a fifth of the messages are lost
    tmp/main --nodes 5 --crash 3@4 --crash 0@9  # node 3 crashes at tick 4, and node 0 at tick 9
    tmp/main --shot test/yard/yard.shot --output yard.pgm
    tmp/main --help

[test/one_crash.out](test/one_crash.out) is a whole report. Node n has depth n, and depth 0 is the
nearest. Pixels are numbered row by row, from 0. The exit code is 0 for a finished picture, 1 if
every node crashed first, 2 for a wrong option, shot or image, 3 if the report or the picture
couldn't be written and 102 if a request for memory was refused.

`--output FILE` writes the picture, against black, as plain PGM, and leaves the drawing out of the
report. If there's no picture or it can't be written, the report is still printed, and the file stays
as it was. `--output -` prints the image in place of the report, or nothing if it's unfinished.
An output that is the shot's own file, by any path or link, is refused with exit code 2.

The built-in scene takes up to about 100 bytes of memory per node per pixel, and more under heavy
faults. At the default size, 1,000 nodes take under a second, and 16,384 take about 3 seconds and
240 MB. Heavy faults on a large farm are slow, and the report lists every repair. With 1,000 nodes, 50%
loss takes a second, but 80% takes between two and three minutes and prints 420 MB.
A very high `--patience` costs real time after a crash, and so can a long row of crashed nodes when
there are more nodes than pixels.

## Shots

    # A rendered tower, between painted smoke and a wall
    frame 6 3
    layer 10 tower.pgm tower_matte.pgm 2 0
    layer 40.5 wall.pgm wall_matte.pgm 0 1
    straight 9 painted_smoke.pgm smoke_matte.pgm -1 -1

A shot has one line `frame WIDTH HEIGHT`, so it can't be given with `--width` or `--height`. Then come
1 to 65,535 layers, in any order, each a line `layer DISTANCE FILL MATTE [X Y]` or
`straight DISTANCE FILL MATTE [X Y]`. Spaces or tabs separate words, CRLF is allowed, and blank lines
and those that start with `#` are skipped. So is one UTF-8 byte order mark at the very start. A lone
carriage return doesn't end a line.

- DISTANCE is digits with an optional fraction, and is compared exactly. The smallest is nearest, and
  no two may be equal.
- FILL and MATTE are PGM images (P2 or P5, maximum 255) of equal size, relative to the shot's folder.
  A linked shot's images are sought beside the link. The matte is the opacity. A plain image needn't
  end in whitespace, so one that's cut inside its last gray isn't noticed.
- X Y places the image's top left corner, and may be negative. What's outside the frame is cut off.

A stranger's shot can name a device or a pipe as an image, and its names are printed as they are.

The two kinds of line differ only in what the fill means. A shot may mix them, even for the same images.

- **Use `layer` if the fill is already multiplied by the matte,** as a renderer's usually is, so that
  it fades to black where the matte does. The fill is the light that's added, and may never exceed the
  matte.
- **Use `straight` if the fill is the paint's own gray,** as a paint program saves it. The light that's
  added is fill × matte / 255, with no rounding, so 200 under a matte of 51 adds 40. Any fill is
  allowed, and where the matte is 0 the layer is empty.

With the wrong line, a painted layer is refused as too bright or glows, and a rendered one comes out
too dark wherever it's translucent.

There's a node for each layer, unless `--nodes` says otherwise. With L layers and N nodes, node i has
the layers from i×L/N up to but excluding (i+1)×L/N, both rounded down. The report lists them under
`Slices`, as in [test/yard_saved.out](test/yard_saved.out), and a depth there is still a node's slice.

Empty pixels take no room in a partial result, and tall layers cost about what wide ones do. Exact
numbers are costly where many layers overlap:

| Shot | Nodes | Time | Memory |
|-|-|-|-|
| 1,000 images of 8x8, scattered over 1920x1080 | 1,000 | 0.3 s | 50 MB |
| 65,535 of those | 8 | 4 s | 1.1 GB |
| The same | 65,535 | 33 s | 3.4 GB |
| 65,535 streaks of 1x200, scattered over 1920x1080 | 8 | 11 s | 3.1 GB |
| The same | 65,535 | 73 s | 8.4 GB |
| 8 translucent layers that each fill 1920x1080 | 8 | 9 s | 4.5 GB |
| 65,535 translucent layers that each fill 4x4 | 65,535 | 4 s | 700 MB |
| The same | 8 | 0.9 s | 23 MB |

A straight layer's numbers are twice as long, in the traffic too. That costs little where a few layers
overlap, but the last two shots take up to twice the time.

## How it works

- **Swapping** (src/schedule.stet). Neighboring groups of nodes merge, round by round, and each member
  takes an even share of the picture. For a power of two that's binary swap. Otherwise the two groups
  may differ by one node, and a share may come from two partners.
- **Exact arithmetic** (src/pixel.stet). Pixels are fractions of any size. They're rounded to a gray
  once, when they have every layer, and then sent to a display.
- **Recovery** (src/node.stet). A node repeats a request until it's met. If a partner stays silent,
  the node stands in for it, for just the pixels that it needs. It fetches the largest partial results
  that survive, and renders a lost layer again only where there's none.
- **Traffic** (src/traffic.stet). Empty pixels aren't sent. Nor are a finished strip's black ones: it's
  charged a byte for each other pixel and 4 for each run of them, which may go on from row to row, or
  a byte for every pixel if that's less. But exact numbers grow with each layer. So the swap sends more
  bytes in all than central assembly does, and its gain is at the busiest machine: about half the bytes
  with 6 nodes, and a quarter with 64. From a few hundred nodes on, most layers are nearly empty and
  the gain shrinks. At the default size there's none with 2,000.

## What's proved

None of this says that a run ends, or that it never panics or runs out of memory.

**The picture**
- Whatever is lost and whoever crashes, a finished picture is whole. Each pixel has each slice exactly
  once, in depth order, and is a single machine's exact result, rounded once.
- Every partial result is exact for its own depths.
- No partial result keeps an empty pixel. What a run costs in time and memory is only measured.
- Only adjoining depth ranges are merged, with the nearer one in front.
- Nothing shows from behind a slice where it's solid, and no pixel is brighter than white.
- A run only ends without a picture if every node was due to crash, and their last messages have had
  time to arrive.

How the built-in scene is drawn into slices is only tested. So is turning the finished grays into the
drawing or into PGM text.

**A shot** (src/shot.stet, src/stack.stet and src/pixel.stet)
- Its picture is the exact composite of all its layers, rounded once, whatever the number of nodes,
  the losses or the crashes.
- A straight layer adds exactly its fill times its matte, over 255, and is empty where its matte is 0.
  Among any other layers, it gives the same grays as an ordinary one that adds the same light through
  the same matte.
- Its layers are in order of distance, with no two the same. Sorting them loses none, and gives the
  same shot whatever order they came in.

These hold for the shot that the simulation is given. Getting it from your files is only tested: the
frame's size, the images and where they're placed, which kind each line is, and that distances are
read so as to compare as numbers, with 9 before 10.

**The output file**
- No file is changed unless the run has finished a picture, and then only by the standard library's
  save.
- The picture is only saved to a path that the standard library has just found not to be the shot's
  file. That's checked on every save. The refusal before compositing is only tested.

That save is all or nothing for an ordinary file, or a link to one. A pipe, standard output or an open
descriptor such as /dev/fd/3 is written directly, so a failure can leave part of a picture there.

**The traffic**
- After its header, a strip is charged from 1 to 5 bytes for each pixel that isn't black, and never
  more than a byte for every pixel. The exact charge, and every other, is only tested.

**The schedule,** for any number of nodes and any size of picture
- In each group of nodes that merges, each pixel has exactly one owner, and each member's share is
  less than a pixel from an even one.
- The schedule gives a node all the pixels that it owns, and no others.
- A merge expects every pixel from both halves of its group, and only from that pixel's owner there.

**Reuse,** for each node, whatever messages reach it (src/node.stet and src/recovery.stet)
- Until it crashes, a node keeps every partial result that it makes or is sent, and finds any pixel
  that it holds. It only merges or hands over what it has.
- It records each render and merge as it does it.
- It only makes another node's result if it has given up on that node, and doesn't already hold all
  of the result.
- It must also have given up on the owner of each larger result that those pixels go into, up to one
  of its own or to the finished picture. While it believes such an owner is alive, it leaves the work
  to that node.
- So two nodes never make the same pixel of a result, unless one has given up on the other, or both
  have given up on the owner of that pixel of the finished picture.

These are about what one node holds and believes. So the whole rule, that surviving results are reused
wherever they fit, is only tested. So are when a node gives up on another, that it does its own work
just once, and that the report shows what it recorded.

## What's only tested

- A run does end while a node survives. That's tried at up to 99% loss, and with one survivor of 300.
- Across a whole run, nothing is rendered or merged while a survivor holds a result that covers it.
  An audit (src/audit.tests) checks that against its own ledger of what each node was handed or made,
  and checks the nodes' shelves and messages against the ledger too. It runs on generated crashes and
  losses with up to 40 nodes, and on fixed crashes with up to 257.
- There are two exceptions, both for a live node that was taken for crashed. Others may repeat what it
  holds. And it may repeat work that another node or the display took away from it, which the audit
  follows by depth and pixel. Such nodes are common once a fifth of the messages are lost on a large
  farm. The report points them out, and a higher `--patience` makes them rarer.
- When a node is given up on, whom the display asks in its place, and that nodes crash when they're
  due to.
- The printed schedule, recovery and traffic agree with a recording of every message. The sizes are
  worked out again from the scene's samples, and from a strip's grays.
- The built-in scene: however many slices there are, the picture agrees with a model of the unsliced
  scene. So within one of its slices, that smoke stays behind a solid object is only tested.
- Generated shots, with both kinds of layer, agree with a model that paints their images from back to
  front, and have the built-in scene's schedule, ticks and recovery. Examples cover which node has which
  layers, and what's refused.
- An output file is the old one or the whole picture, after a kill, a power cut or a failing disk.
- A run leaves its shot as it was, through symbolic links, hard links and open descriptors.
- Tall layers take about as long as wide ones, and thousands of sparks can each have a node.
- The drawing, the options and the exit codes, and that the same options give the same run.

## What's checked at run time

Each run checks its picture against central assembly's before it prints or saves it.
