// The definition of a shot's picture, which is only for claims. The renderer in stack.stet is
// proved to agree with it.
part proofs/composite

import ./fractions { Fractions, fractions_of_texel, grouping_is_free, nothing }
import ./shot { Layer }

// The exact result of taking each layer once, with the first in front.
pub spec fn composite(layers: [Frozen<Layer>], x: Size, y: Size) -> Fractions {
  claim result.light >= 0 and result.through >= 0 and result.scale > 0
  claim result.light + result.through <= result.scale

  last = layers.last() else return nothing()
  composite(layers[..layers.size - 1], x, y).over(fractions_of_texel(last.texel_at(x, y)))
}

// A straight layer looks the same as an ordinary one that adds the same light through the same
// matte, whatever is in front of it or behind it, and however many layers are exchanged like that.
pub proof fn only_light_and_matte_show(a: [Frozen<Layer>], b: [Frozen<Layer>], x: Size, y: Size) {
  require are_alike(a, b, x, y)
  claim composite(a, x, y).shade() == composite(b, x, y).shade()

  alike_stacks_are_equal(a, b, x, y)
  equal_fractions_round_alike(composite(a, x, y), composite(b, x, y))
}

pub spec fn are_alike(a: [Frozen<Layer>], b: [Frozen<Layer>], x: Size, y: Size) -> Bool {
  a.size == b.size and every i in 0..a.size { a[i].texel_at(x, y).is_like(b[i].texel_at(x, y)) }
}
