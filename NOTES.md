# Notes

## Open questions
SPEC.md is a short brief. These are the answers that the program gives where it's silent.

- **What happens to a crashed node's own layer?** Every node knows the scene, so a survivor renders
  that layer again, but only for the pixels that no surviving partial result covers.
- **Does a crashed node come back?** No. It loses all that it held, and stays down.
- **Who gets the picture?** A display, which is a machine of its own. It can't render, and it never
  crashes, though its messages can be lost. Central assembly sends every layer to that same machine.
- **How is a crash told from lost messages?** It can't always be. A node gives up on a partner
  that leaves several requests in a row unanswered. If that partner was alive, the picture is still
  right, but some work is done twice.

## Rules that must always hold
1. Every pixel includes each layer exactly once, in depth order, and is exactly what a single machine
   would have worked out.
2. Only adjoining depth ranges are merged, with the nearer one in front.
3. After a crash, nothing is rendered or merged again while a survivor holds a partial result that
   covers it, unless that survivor was taken for crashed too. Beyond that, a node that was taken for
   crashed may only repeat work that another node or the display took away from it. A strip counts as
   taken away from a node that the display passed over, even if it had never been asked.
4. The picture is finished as long as one node survives, whatever is lost. If it can't be finished,
   the command says so and shows no picture.
5. With any number of nodes, the members of a group get even shares of the picture, and each pixel
   has exactly one owner among them.
6. The same options always give the same run.
7. A shot's picture is the exact composite of its layers in distance order, rounded once, whatever the
   order of its lines, the number of nodes, the losses or the crashes.
8. An output file is a whole finished picture, or untouched.
9. A shot's schedule, ticks and recovery are the built-in scene's for the same size, nodes and faults.
10. A straight layer looks the same as an ordinary one that adds the same light through the same matte.
11. No run changes its shot file.

## Other rules
- `--seed` only changes what the network does. The number of nodes is also the number of slices. Each
  slice of the built-in scene is rounded, so a pixel may be up to 4 of the 256 grays from the unsliced
  scene. Nothing is rounded in a slice of a shot, not even a straight layer's fill times its matte.
- A refusal names the shot's first faulty line. A pixel that's too bright is given as `x 1, y 0`,
  counted from 0 at its image's top left.
- A shot's lines are UTF-8, apart from comments. A comment may be indented, but can't follow other
  words. Numbers have no `+`, and X and Y may be of any size. An image has at least one pixel.
- A shot may name an image outside its folder, by `..`, a link or an absolute path. So a shot from a
  stranger can show any PGM file that its user can read.
- Only whitespace may follow a plain image's last gray. A raw image with a spare byte is refused.
- `--output` may name one of the shot's own images, since those are all read first.
- A run whose standard output is the shot's file, as after `>> a.shot`, is refused like such an
  `--output`. If the output only comes to lead to the shot during the run, it isn't written, and the
  exit code is 3.
- If the disk fails just after the output file was replaced, the exit code is 3, though the file may
  already be the whole new picture.
- A message takes 1 to 3 ticks, whatever its size. Rendering and merging take no time. A request is
  repeated every 10 ticks, and is never withdrawn.
- A node crashes before it acts at the given tick, and what it has already sent may still arrive. A
  crash that's due after the picture is finished, or after the same node's first, doesn't happen.
- A node that was given up on is asked again as soon as it's heard from.
- A missing node's strip of the final picture is made by the next node that isn't missing, going
  around from the last to node 0.
- If every node crashes before the picture is finished, the rest of the report is still printed.
- `--loss` stops at 99, since a run could never end at 100. Nodes, width and height stop at 65,535,
  which keeps the arithmetic from overflowing. Memory runs out well before all three are that large.
- Traffic counts each message that's sent, even if it's lost. The busiest machine is the one that's
  sent the most bytes. Central assembly is always measured without faults or requests.
- A run of pixels, in a partial result or a strip, is charged 4 bytes for its offset and length, even
  in a picture of more than 65,535 pixels, where a real format would need a few more. The length of a
  number is likewise at most 2 bytes, however deep the shot is.
- A slice of several layers is charged as a merged piece, in both columns of the traffic.
- A straight layer is sent as exact numbers, like any other, in both columns. Its numbers take two
  bytes each where an ordinary layer's take one, even for a pixel whose light is a whole gray.
