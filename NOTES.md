# Notes

## Rules that must always hold
1. Every pixel includes each layer exactly once, nearest first, and is a single machine's exact result,
   rounded once. Losses and crashes never change it. For a shot, nor do the number of nodes or the
   order of its lines.
2. Only adjoining depth ranges are merged, with the nearer one in front.
3. After a crash, nothing is rendered or merged again while a survivor holds a partial result that
   covers it, unless that survivor was taken for crashed too. A survivor renders the lost slice again
   for just the other pixels, since every node knows the scene. Beyond that, a node that was taken for
   crashed may only repeat work that another node or the display took away from it. A strip counts as
   taken away from a node that the display passed over, even if it had never been asked.
4. The picture is finished as long as one node survives, whatever is lost. If it can't be finished,
   the command says so and shows no picture.
5. With any number of nodes, the members of a group get even shares of the picture, and each pixel
   has exactly one owner among them.
6. The same options always give the same run.
7. A shot's schedule, ticks and recovery are the built-in scene's for the same size, nodes and faults.
8. A straight layer looks the same as an ordinary one that adds the same light through the same matte.
9. An output file is a whole finished picture, or untouched.
10. No run changes its shot file.

## Other rules

**The simulation**
- The display can't render, and it never crashes, though its messages can be lost. Central assembly
  sends every slice to that same machine.
- A message takes 1 to 3 ticks, whatever its size. Rendering and merging take no time. A request is
  repeated every 10 ticks, and is never withdrawn. `--seed` only changes what the network does.
- A node crashes before it acts at the given tick, loses all that it held and stays down. What it has
  already sent may still arrive. A crash that's due after the picture is finished, or after the same
  node's first, doesn't happen.
- A crash can't always be told from lost messages. A machine gives up on a node that leaves several
  requests in a row unanswered, and asks it again as soon as it's heard from.
- A missing node's strip is made by the next node that isn't missing, going around from the last to
  node 0.

**Slices**
- Each slice of the built-in scene is rounded, so a pixel may be up to 4 of the 256 grays from the
  unsliced scene. Nothing is rounded in a slice of a shot.

**Shots**
- A refusal names the shot's first faulty line. A pixel that's too bright is given as `x 1, y 0`,
  counted from 0 at its image's top left.
- A shot's lines are UTF-8, apart from comments. A comment may be indented, but can't follow other
  words. Numbers have no `+`, and X and Y may be of any size.
- An image has at least one pixel. Only whitespace may follow a plain image's last gray, and a raw
  image with a spare byte is refused.
- A shot may name an image outside its folder, by `..`, a link or an absolute path. So a shot from a
  stranger can show any PGM file that its user can read.

**The output**
- If every node crashes before the picture is finished, the rest of the report is still printed.
- `--output` may name one of the shot's own images, since those are all read first.
- A run whose standard output is the shot's file, as after `>> a.shot`, is refused like such an
  `--output`. If the output only comes to lead to the shot during the run, it isn't written, and the
  exit code is 3.
- If the disk fails just after the output file was replaced, the exit code is 3, though the file may
  already be the whole new picture.

**The traffic**
- Each message that's sent counts, even if it's lost. The busiest machine is the one that's sent the
  most bytes. Central assembly is always measured without faults or requests.
- A run of pixels, in a partial result or a strip, is charged 4 bytes for its offset and length, even
  in a picture of more than 65,535 pixels, where a real format would need a few more. The length of a
  number is likewise at most 2 bytes, however deep the shot is.
- In both columns, a slice of several layers is charged as a merged piece. A straight layer's numbers
  take two bytes each where an ordinary layer's take one, even if its light is a whole gray.
