# Translucent Layers in Order

Simulated render nodes each hold one depth slice of a smoky scene. They combine the slices by
swapping shrinking pieces of the picture, over a network that loses messages, and regroup around
nodes that crash. The command prints the picture as text, the exchange schedule, any recovery, and
the traffic beside that of central assembly.

## Running it

    stet build
    tmp/main                                    # six nodes, and no faults
    tmp/main --nodes 13 --loss 20 --seed 7      # a fifth of the messages are lost
    tmp/main --nodes 5 --crash 3@4 --crash 0@9  # node 3 crashes at tick 4, and node 0 at tick 9
    tmp/main --help

[test/one_crash.out](test/one_crash.out) is a whole report. Node n has depth n, and depth 0 is the
nearest. Pixels are numbered row by row, from 0. The exit code is 0 for a finished picture, 1 if
every node crashed first, 2 for a wrong option and 3 if the output couldn't be written.

A run takes about 100 bytes of memory per node per pixel, and more under heavy faults. At the default
size, 1,000 nodes take under a second, and 16,384 take about 20 seconds and 3 GB.

## How it works

- **Swapping** (src/schedule.stet). Neighboring groups of nodes merge, round by round, and each member
  takes an even share of the picture. For a power of two that's binary swap. Otherwise the two groups
  may differ by one node, and a share may come from two partners.
- **Exact arithmetic** (src/pixel.stet). Pixels are fractions of any size. They're rounded to a gray
  once, when they have every layer, and then sent to a display.
- **Recovery** (src/node.stet). A node repeats a request until it's met. If a partner stays silent,
  the node stands in for it, for just the pixels that it needs. It fetches the largest partial results
  that survive, and renders a lost layer again only where there's none.
- **Traffic** (src/traffic.stet). Empty pixels aren't sent, but exact numbers grow with each layer.
  So the swap sends more bytes in all than central assembly does, and its gain is at the busiest
  machine: about half the bytes with 6 nodes, and a fifth with 64.

## What's proved

- Whatever is lost and whoever crashes, a picture that the simulation finishes is whole. Each pixel
  has each layer exactly once, in depth order, and is a single machine's exact result, rounded once.
- Every partial result is exact in the same way, for its own depths.
- Only adjoining depth ranges are merged, with the nearer one in front.
- In that exact result, nothing shows from behind a solid object, and no pixel is brighter than white.

The proofs take the layers as the renderer draws them, and end at each pixel's gray. The renderer and
the printing are only tested.

## What's only tested

- The picture does get finished, as long as one node survives.
- Surviving partial results are reused. An audit of runs with generated crashes and losses checks that
  nothing is rendered or merged while a survivor holds a result that covers it. That doesn't hold when
  a live node is taken for crashed, which the report points out, and a higher `--patience` makes rarer.
- Shares are even, and each pixel of a group has one owner.
- The schedule and the traffic are reported correctly, and the same options give the same run.

Each run also checks its picture against central assembly's before it prints it.
