# Translucent Layers in Order

Simulated render nodes each hold one depth slice of a smoky scene. They combine the slices by
swapping shrinking pieces of the picture, over a network that loses messages, and regroup around
nodes that crash. The command prints the picture as text, the exchange schedule, any recovery, and
the traffic beside that of central assembly.

## Running it

    stet build
    tmp/main                                    # six nodes, and no faults
    tmp/main --nodes 13 --loss 20 --seed 7      # a fifth of the messages are lost
    tmp/main --nodes 5 --crash 3@4 --crash 0@9  # node 3 crashes at tick 4, and node 0 at tick 9
    tmp/main --help

[test/one_crash.out](test/one_crash.out) is a whole report. Node n has depth n, and depth 0 is the
nearest. Pixels are numbered row by row, from 0. The exit code is 0 for a finished picture, 1 if
every node crashed first, 2 for a wrong option, 3 if the report couldn't be written and 102 if a
request for memory was refused.

A run takes up to about 100 bytes of memory per node per pixel, and more under heavy faults. At the
default size, 1,000 nodes take under a second, and 16,384 take about 3 seconds and 1 GB.
Heavy faults on a large farm are slow, and the report lists every repair. With 1,000 nodes, 50% loss
takes a second, but 80% takes between two and three minutes and prints 420 MB.

## How it works

- **Swapping** (src/schedule.stet). Neighboring groups of nodes merge, round by round, and each member
  takes an even share of the picture. For a power of two that's binary swap. Otherwise the two groups
  may differ by one node, and a share may come from two partners.
- **Exact arithmetic** (src/pixel.stet). Pixels are fractions of any size. They're rounded to a gray
  once, when they have every layer, and then sent to a display.
- **Recovery** (src/node.stet). A node repeats a request until it's met. If a partner stays silent,
  the node stands in for it, for just the pixels that it needs. It fetches the largest partial results
  that survive, and renders a lost layer again only where there's none.
- **Traffic** (src/traffic.stet). Empty pixels aren't sent, but exact numbers grow with each layer.
  So the swap sends more bytes in all than central assembly does, and its gain is at the busiest
  machine: about half the bytes with 6 nodes, and a quarter with 64. From a few hundred nodes on, most
  layers are nearly empty and the gain shrinks. At the default size there's none with 2,000.

## What's proved

**The picture**
- Whatever is lost and whoever crashes, a picture that the simulation finishes is whole. Each pixel
  has each layer exactly once, in depth order, and is a single machine's exact result, rounded once.
- Every partial result is exact in the same way, for its own depths.
- Only adjoining depth ranges are merged, with the nearer one in front.
- In that exact result, nothing shows from behind a solid object, and no pixel is brighter than white.
- A run that ends has a picture, unless every node was due to crash, and long enough before the end
  for its last messages to arrive.

These take the layers as the renderer draws them, and end at each pixel's gray. They don't say that a
run ends, or that it never panics.

**The schedule,** for any number of nodes and any size of picture
- Each pixel has exactly one owner in each group, and each member's share is less than a pixel from
  an even one.
- The duties that the schedule gives a node are all that it owns, and nothing else. A merge expects
  every pixel of both halves, and only from its owner.

**Reuse,** for each node, whatever messages reach it (src/node.stet and src/recovery.stet)
- A node keeps every partial result that it makes or is sent, and finds any pixel that it holds. It
  only merges or hands over what it has.
- It makes a note each time that it renders or merges.
- It only makes another node's result if it doesn't already hold all of it, and has given up on the
  owner. It must also have given up on the owner of each larger result that those pixels go into, up
  to one of its own or to the finished picture. So it never goes past a node that it believes is alive.
- So two nodes never make the same pixel of a result, unless one has given up on the other, or both
  have given up on the owner of that pixel of the finished picture.

These stop at what one node holds and believes. They don't say when it gives up on another, that it
does each duty just once, or what the other survivors really hold.

## What's only tested

- A run does end while a node survives. That's tried at up to 99% loss, and with one survivor of 300.
- Across a whole run, nothing is rendered or merged while a survivor holds a result that covers it.
  An audit (src/audit.tests) checks that against its own ledger of what each node was handed or made,
  and checks the nodes' shelves and messages against the ledger too. It runs on generated crashes and
  losses with up to 40 nodes, and on fixed crashes with up to 257.
- There are two exceptions, both for a live node that was taken for crashed. Others may repeat what it
  holds. And it may repeat work that another node or the display took away from it, which the audit
  follows by depth and pixel. Such nodes are common once a fifth of the messages are lost on a large
  farm. The report points them out, and a higher `--patience` makes them rarer.
- When a node is given up on, whom the display asks in its place, and that nodes crash when they're
  due to.
- The printed schedule, recovery and traffic agree with a recording of every message. The sizes are
  worked out again from the scene's samples.
- The renderer: however many slices there are, the picture agrees with a model of the unsliced scene.
  So within one slice, that smoke stays behind a solid object is only tested.
- The drawing, the options and the exit codes, and that the same options give the same run.

## What's checked at run time

Each run checks its picture against central assembly's before it prints it.
