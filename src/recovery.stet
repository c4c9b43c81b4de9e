// Who may make a partial result once nodes have gone missing. This is only for claims: the nodes
// follow src/node.stet, which is proved to keep to it.
import ./scene { Scene }
import ./schedule { NodeId, Share, halves, is_group_of, is_half_of, one_owner, owns, owns_pixel }
import ./span { Block, Span }

// The group that `group` is a half of, among those that `whole` is divided into.
spec fn parent(whole: Span, group: Span) -> Span {
  decreases whole.length()
  claim whole.contains(result)
  claim if is_group_of(whole, group) and group != whole {
    is_group_of(whole, result) and is_half_of(result, group)
  }

  if whole.length() < 2 or is_half_of(whole, group) { return whole }
  (near, far) = halves(whole)
  if is_group_of(near, group) { parent(near, group) } else { parent(far, group) }
}

// What one node believes.
pub spec data View { scene: Scene, node: NodeId, missing: Set<NodeId> }

spec fn View.has_lost_owner(self, group: Span, pixel: Int) -> Bool {
  any other in group.start..group.end {
    owns_pixel(@scene, group, other, pixel) and @missing.has(other)
  }
}

// A node may make a pixel of a group's result if it owns it. Otherwise it must have given up on the
// owner, and on the owner of each larger result that has those slices, up to one of its own or to
// the finished picture. So it never goes past a result that a node it believes in would hold.
pub spec fn View.may_make_pixel(self, group: Span, pixel: Int) -> Bool {
  decreases max(@scene.slices - group.length(), 0)

  if not is_group_of(@scene.depths(), group) { return false }
  if owns_pixel(@scene, group, @node, pixel) { return true }
  @has_lost_owner(group, pixel)
    and (group == @scene.depths() or @may_make_pixel(parent(@scene.depths(), group), pixel))
}

pub spec fn View.may_make(self, block: Block) -> Bool {
  is_group_of(@scene.depths(), block.depths)
    and every pixel in block.region.start..block.region.end { @may_make_pixel(block.depths, pixel) }
}

// The share is part of the finished picture, or an input of something that the node may make.
pub spec fn View.may_seek(self, share: Share) -> Bool {
  group = share.block.depths
  is_group_of(@scene.depths(), group)
    and owns(@scene, share.owner, share.block)
    and (group == @scene.depths()
      or @may_make(Block { ..share.block, depths: parent(@scene.depths(), group) }))
}

// Two nodes never both make the same pixel of a result, unless one has given up on the other, or
// both are standing in for the owner of that pixel of the finished picture.
pub proof fn work_is_not_doubled(a: View, b: View, group: Span, pixel: Size) {
  require a.scene == b.scene
    and a.node != b.node
    and pixel < a.scene.frame.width * a.scene.frame.height
  require a.may_make_pixel(group, pixel) and b.may_make_pixel(group, pixel)
  decreases max(a.scene.slices - group.length(), 0)

  spec whole = a.scene.depths()
  claim a.missing.has(b.node)
    or b.missing.has(a.node)
    or (a.has_lost_owner(whole, pixel) and b.has_lost_owner(whole, pixel))

  one_owner(a.scene, group, pixel)
  is_owned = owns_pixel(a.scene, group, a.node, pixel) or owns_pixel(a.scene, group, b.node, pixel)
  if group != whole and not is_owned { work_is_not_doubled(a, b, parent(whole, group), pixel) }
}

proof fn parent_of_half(whole: Span, group: Span, half: Span) {
  require is_group_of(whole, group), is_half_of(group, half)
  decreases whole.length()
  claim is_group_of(whole, half) and parent(whole, half) == group

  if group != whole {
    (near, far) = halves(whole)
    if is_group_of(near, group) {
      parent_of_half(near, group, half)
    } else {
      parent_of_half(far, group, half)
    }
  }
}

pub proof fn inputs_may_be_sought(view: View, block: Block, inputs: [Share]) {
  require view.may_make(block)
  require every input in inputs {
    is_half_of(block.depths, input.block.depths)
      and block.region.contains(input.block.region)
      and owns(view.scene, input.owner, input.block)
  }

  claim every input in inputs { view.may_seek(input) }

  prove every input in inputs { view.may_seek(input) } by {
    parent_of_half(view.scene.depths(), block.depths, input.block.depths)
  }
}

pub spec fn View.extends(self, earlier: View) -> Bool {
  @scene == earlier.scene and @node == earlier.node and every other: NodeId {
    if earlier.missing.has(other) { @missing.has(other) }
  }
}

proof fn pixel_stays_allowed(earlier: View, later: View, group: Span, pixel: Int) {
  require later.extends(earlier), earlier.may_make_pixel(group, pixel)
  decreases max(earlier.scene.slices - group.length(), 0)
  claim later.may_make_pixel(group, pixel)

  if group != earlier.scene.depths() and not owns_pixel(earlier.scene, group, earlier.node, pixel) {
    pixel_stays_allowed(earlier, later, parent(earlier.scene.depths(), group), pixel)
  }
}

// Giving up on more nodes takes no permission away.
pub proof fn share_stays_allowed(earlier: View, later: View, share: Share) {
  require later.extends(earlier), earlier.may_seek(share)
  claim later.may_seek(share)

  if share.block.depths != earlier.scene.depths() {
    group = parent(earlier.scene.depths(), share.block.depths)
    prove every pixel in share.block.region.start..share.block.region.end {
      later.may_make_pixel(group, pixel)
    } by {
      pixel_stays_allowed(earlier, later, group, pixel)
    }
  }
}
