# Notes

## Open questions
SPEC.md is a short brief. These are the answers that the program gives where it's silent.

- **What happens to a crashed node's own layer?** Every node knows the scene, so a survivor renders
  that layer again, but only for the pixels that no surviving partial result covers.
- **Does a crashed node come back?** No. It loses all that it held, and stays down.
- **Who gets the picture?** A display, which is a machine of its own. It can't render, and it never
  crashes, though its messages can be lost. Central assembly sends every layer to that same machine.
- **How is a crash told from lost messages?** It can't always be. A node gives up on a partner
  that leaves several requests in a row unanswered. If that partner was alive, the picture is still
  right, but some work is done twice.

## Rules that must always hold
1. Every pixel includes each layer exactly once, in depth order, and is exactly what a single machine
   would have worked out.
2. Only adjoining depth ranges are merged, with the nearer one in front.
3. After a crash, nothing is rendered or merged again while a survivor holds a partial result that
   covers it, unless that survivor was taken for crashed too.
4. The picture is finished as long as one node survives, whatever is lost. If it can't be finished,
   the command says so and shows no picture.
5. Any number of nodes share the effort evenly, and each pixel of a group has exactly one owner.
6. The same options always give the same run.
