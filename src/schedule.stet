// Who merges what. Node n renders the layer at depth n, so a range of depths is also a group of
// nodes. Each group is made of a nearer and a farther half, and divides the whole picture evenly
// among its members. A member merges the two halves' results for its own region, so regions shrink
// as groups grow. For a power of two this is binary swap. Otherwise one half may have an extra
// member, and a region may come from two nodes of a half.
//
// Every node works the schedule out for itself, and crashes don't change it.
import ./scene { Scene }
import ./span { Block, Span }

pub type NodeId = Size

// A block, and the node that's meant to make it.
pub data Share { owner: NodeId, block: Block }

// The nearer half, which has any extra member, and the farther half.
pub fn halves(group: Span) -> (Span, Span) {
  require group.length() >= 2

  middle = group.end - group.length() / 2
  (Span { start: group.start, end: middle }, Span { start: middle, end: group.end })
}

// The round in which a group merges. A single node renders its layer in round 0.
pub fn round_of(group: Span) -> Int {
  if group.length() < 2 { 0 } else { round_of(halves(group).0) + 1 }
}

// A group's regions are dealt to its two halves in turn. That keeps each member near the region
// that it had in the round before, so that it already holds most of one half's pixels.
fn owner_of_slot(group: Span, slot: Size) -> NodeId {
  if group.length() < 2 { return group.start }
  (near, far) = halves(group)
  owner_of_slot(if slot % 2 == 0 { near } else { far }, slot / 2)
}

fn slot_start(frame: Scene, group: Span, slot: Size) -> Size {
  frame.pixels().end * slot / group.length()
}

fn slot_of_pixel(frame: Scene, group: Span, pixel: Size) -> Size {
  ((pixel + 1) * group.length() - 1) / frame.pixels().end
}

// Divides a block of a group's depths among its owners, in the order of their regions.
pub fn shares(frame: Scene, block: Block) -> List<Share> {
  require frame.pixels().contains(block.region)

  group = block.depths
  var found = List<Share>(), start = block.region.start
  while start < block.region.end {
    slot = slot_of_pixel(frame, group, start)
    end = min(slot_start(frame, group, slot + 1), block.region.end)
    region = Span { start, end }
    found.push(Share { owner: owner_of_slot(group, slot), block: Block { depths: group, region } })
    start = end
  }

  found
}

// The blocks that a node owns, from its own layer to its strip of the finished picture. A group
// that has more members than there are pixels has nothing for some of them.
pub fn duties(frame: Scene, node: NodeId) -> List<Block> {
  require frame.depths().has(node)

  var groups: List<Span> = [frame.depths()]
  while groups[0].length() >= 2 {
    (near, far) = halves(groups[0])
    groups.insert(0, if near.has(node) { near } else { far })
  }

  var blocks = List<Block>(), slot = 0
  for i, group in groups {
    if i > 0 {
      slot = 2 * slot + (if groups[i - 1].start == group.start { 0 } else { 1 })
    }

    region = Span { start: slot_start(frame, group, slot), end: slot_start(frame, group, slot + 1) }
    if region.length() > 0 { blocks.push(Block { depths: group, region }) }
  }

  blocks
}

// The shares that have to be merged to make a block: the nearer half's, and then the farther's.
pub fn inputs(frame: Scene, block: Block) -> List<Share> {
  if block.depths.length() < 2 { return [] }
  (near, far) = halves(block.depths)
  shares(frame, Block { ..block, depths: near }) + shares(frame, Block { ..block, depths: far })
}
