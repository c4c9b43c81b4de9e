// Who merges what. Node n renders the slice at depth n, so a range of depths is also a group of
// nodes. Each group is made of a nearer and a farther half, and divides the whole picture evenly
// among its members. A member merges the two halves' results for its own region, so regions shrink
// as groups grow. For a power of two this is binary swap. Otherwise one half may have an extra
// member, and a region may come from two nodes of a half.
//
// Every node works the schedule out for itself, and crashes don't change it.
part proofs/schedule

import ./scene { Scene }
import ./span { Block, Span }

pub type NodeId = Size

// A block, and the node that's meant to make it.
pub data Share { owner: NodeId, block: Block }

// The nearer half, which has any extra member, and the farther half.
pub fn halves(group: Span) -> (Span, Span) {
  require group.length() >= 2
  claim result.0.start == group.start and result.1.end == group.end
  claim result.0.end == result.1.start
  claim 0 <= result.0.length() - result.1.length() <= 1

  middle = group.end - group.length() / 2
  (Span { start: group.start, end: middle }, Span { start: middle, end: group.end })
}

// The round in which a group merges. A single node renders its slice in round 0.
pub fn round_of(group: Span) -> Int {
  if group.length() < 2 { 0 } else { round_of(halves(group).0) + 1 }
}

pub spec fn is_half_of(group: Span, half: Span) -> Bool {
  group.length() >= 2 and (half == halves(group).0 or half == halves(group).1)
}

// Whether halving `whole` again and again leads to `group`.
pub spec fn is_group_of(whole: Span, group: Span) -> Bool {
  decreases whole.length()
  claim if result { whole.contains(group) }

  if group == whole { return true }
  if whole.length() < 2 { return false }
  (near, far) = halves(whole)
  is_group_of(near, group) or is_group_of(far, group)
}

// Which of its group's regions a member has, counting from the start of the picture.
pub spec fn slot_of_member(group: Span, node: Int) -> Int {
  decreases group.length()
  claim result >= 0
  claim if group.length() > 0 { result < group.length() }

  if group.length() < 2 { return 0 }
  (near, far) = halves(group)
  if node < near.end { 2 * slot_of_member(near, node) } else { 2 * slot_of_member(far, node) + 1 }
}

// Where the picture is cut before a slot.
pub spec fn cut(scene: Scene, group: Span, slot: Int) -> Int {
  if group.length() == 0 {
    0
  } else {
    scene.frame.width * scene.frame.height * slot / group.length()
  }
}

// A member owns the pixels from `first_owned` up to `end_of_owned`, through its group's depths.
pub spec fn first_owned(scene: Scene, group: Span, node: Int) -> Int {
  cut(scene, group, slot_of_member(group, node))
}

pub spec fn end_of_owned(scene: Scene, group: Span, node: Int) -> Int {
  cut(scene, group, slot_of_member(group, node) + 1)
}

pub spec fn owns_pixel(scene: Scene, group: Span, node: Int, pixel: Int) -> Bool {
  group.start <= node < group.end
    and first_owned(scene, group, node) <= pixel < end_of_owned(scene, group, node)
}

// The block has pixels, and they're all the node's.
pub spec fn owns(scene: Scene, node: Int, block: Block) -> Bool {
  block.region.start < block.region.end
    and owns_pixel(scene, block.depths, node, block.region.start)
    and owns_pixel(scene, block.depths, node, block.region.end - 1)
}

// Each pixel of the picture has exactly one owner in each group, whatever their sizes.
pub proof fn one_owner(scene: Scene, group: Span, pixel: Size) {
  require group.length() > 0, pixel < scene.frame.width * scene.frame.height
  claim any node in group.start..group.end { owns_pixel(scene, group, node, pixel) }
  claim every a in group.start..group.end {
    every b in group.start..group.end {
      if owns_pixel(scene, group, a, pixel) and owns_pixel(scene, group, b, pixel) { a == b }
    }
  }

  spec slot = ((pixel + 1) * group.length() - 1) / (scene.frame.width * scene.frame.height)
  prove owns_pixel(scene, group, member_in_slot(group, slot), pixel)
  prove every a in group.start..group.end {
    if owns_pixel(scene, group, a, pixel) { a == member_in_slot(group, slot) }
  } by {
    slot_leads_to_member(group, a)
    cuts_rise(scene, group, slot_of_member(group, a) + 1, slot)
    cuts_rise(scene, group, slot + 1, slot_of_member(group, a))
  }
}

// A member's region is inside the picture, and is less than a pixel from an even share of it.
pub proof fn shares_are_even(scene: Scene, group: Span, node: NodeId) {
  require group.has(node)

  spec (first, end) = (first_owned(scene, group, node), end_of_owned(scene, group, node))
  claim 0 <= first <= end <= scene.frame.width * scene.frame.height
  claim -group.length()
    < (end - first) * group.length() - scene.frame.width * scene.frame.height
    < group.length()
}

// A group's regions are dealt to its two halves in turn. That keeps each member near the region
// that it had in the round before, so that it already holds most of one half's pixels.
fn owner_of_slot(group: Span, slot: Size) -> NodeId {
  claim if slot < group.length() { group.has(result) and slot_of_member(group, result) == slot }

  if group.length() < 2 { return group.start }
  (near, far) = halves(group)
  owner_of_slot(if slot % 2 == 0 { near } else { far }, slot / 2)
}

fn slot_start(scene: Scene, group: Span, slot: Size) -> Size {
  claim result == cut(scene, group, slot)

  scene.pixels().end * slot / group.length()
}

fn slot_of_pixel(scene: Scene, group: Span, pixel: Size) -> Size {
  ((pixel + 1) * group.length() - 1) / scene.pixels().end
}

// The regions follow each other from `start` to `end`, with no gap and no overlap.
pub spec fn divides(parts: [Share], start: Int, end: Int) -> Bool {
  if parts.size == 0 { return start == end }
  parts[0].block.region.start == start
    and parts[parts.size - 1].block.region.end == end
    and every i in 1..parts.size { parts[i - 1].block.region.end == parts[i].block.region.start }
}

// Each pixel of the block is in one of the parts.
pub spec fn includes(parts: [Share], block: Block) -> Bool {
  every pixel in block.region.start..block.region.end {
    any part in parts {
      part.block.depths == block.depths and part.block.region.has(pixel)
    }
  }
}

// Divides a block of a group's depths among its owners, in the order of their regions.
pub fn shares(scene: Scene, block: Block) -> List<Share> {
  require scene.pixels().contains(block.region), block.depths.length() > 0

  // Each pixel of the block is expected once, and from its owner.
  claim divides(result, block.region.start, block.region.end)
  claim includes(result, block)
  claim every share in result {
    share.block.depths == block.depths
      and block.region.contains(share.block.region)
      and owns(scene, share.owner, share.block)
  }

  group = block.depths
  var found = List<Share>(), start = block.region.start
  while start < block.region.end {
    slot = slot_of_pixel(scene, group, start)
    end = min(slot_start(scene, group, slot + 1), block.region.end)
    region = Span { start, end }
    found.push(Share { owner: owner_of_slot(group, slot), block: Block { depths: group, region } })
    start = end
  }

  found
}

// Whether the node is in one of the schedule's groups, and owns any pixels there.
pub spec fn has_duty_in(scene: Scene, node: NodeId, group: Span) -> Bool {
  is_group_of(scene.depths(), group)
    and group.has(node)
    and first_owned(scene, group, node) < end_of_owned(scene, group, node)
}

// Whether the block is all that the node owns in such a group.
pub spec fn is_duty(scene: Scene, node: NodeId, block: Block) -> Bool {
  has_duty_in(scene, node, block.depths)
    and block.region.start == first_owned(scene, block.depths, node)
    and block.region.end == end_of_owned(scene, block.depths, node)
}

// The blocks that a node owns, from its own slice to its strip of the finished picture. A group
// that has more members than there are pixels has nothing for some of them.
pub fn duties(scene: Scene, node: NodeId) -> List<Block> {
  require scene.depths().has(node)

  // A node takes on all that it owns and nothing else, in one block for each of its groups.
  claim every block in result { is_duty(scene, node, block) }
  claim every group: Span {
    if has_duty_in(scene, node, group) {
      any block in result { block.depths == group }
    }
  }

  claim every i in 1..result.size { result[i - 1].depths.length() < result[i].depths.length() }

  var groups: List<Span> = [scene.depths()]
  while groups[0].length() >= 2 {
    invariant every group in groups { group.has(node) and is_group_of(scene.depths(), group) }
    invariant every i in 1..groups.size { is_half_of(groups[i], groups[i - 1]) }
    invariant every group: Span {
      if is_group_of(scene.depths(), group) and group.has(node) {
        groups.has(group) or is_group_of(groups[0], group)
      }
    }

    (near, far) = halves(groups[0])
    proof halves_are_groups(scene.depths(), groups[0])
    groups.insert(0, if near.has(node) { near } else { far })
  }

  var blocks = List<Block>(), slot = 0
  for i, group in groups {
    invariant slot == if i == 0 { 0 } else { slot_of_member(groups[i - 1], node) }
    invariant every block in blocks { is_duty(scene, node, block) }
    invariant every block in blocks { i > 0 and block.depths.length() <= groups[i - 1].length() }

    invariant every done in groups[..i] {
      if has_duty_in(scene, node, done) {
        any block in blocks { block.depths == done }
      }
    }

    if i > 0 {
      slot = 2 * slot + (if groups[i - 1].start == group.start { 0 } else { 1 })
    }

    region = Span { start: slot_start(scene, group, slot), end: slot_start(scene, group, slot + 1) }
    if region.length() > 0 { blocks.push(Block { depths: group, region }) }
  }

  blocks
}

// The shares that have to be merged to make a block: the nearer half's, and then the farther's.
pub fn inputs(scene: Scene, block: Block) -> List<Share> {
  claim every share in result {
    is_half_of(block.depths, share.block.depths)
      and block.region.contains(share.block.region)
      and owns(scene, share.owner, share.block)
  }

  claim if block.depths.length() >= 2 {
    includes(result, Block { ..block, depths: halves(block.depths).0 })
      and includes(result, Block { ..block, depths: halves(block.depths).1 })
  }

  if block.depths.length() < 2 { return [] }
  (near, far) = halves(block.depths)
  shares(scene, Block { ..block, depths: near }) + shares(scene, Block { ..block, depths: far })
}
