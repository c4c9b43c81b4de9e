// The lemmas behind the claims about a shot's picture.
part of composite

pub proof fn stack_splits(layers: [Frozen<Layer>], middle: Int, x: Size, y: Size) {
  require 0 <= middle <= layers.size
  decreases layers.size
  claim composite(layers, x, y)
    == composite(layers[..middle], x, y).over(composite(layers[middle..], x, y))

  if middle < layers.size {
    rest = layers[..layers.size - 1]
    stack_splits(rest, middle, x, y)

    // The last layer can join the farther part first, or the two parts together.
    grouping_is_free(
      composite(rest[..middle], x, y),
      composite(rest[middle..], x, y),
      fractions_of_texel(layers[layers.size - 1].texel_at(x, y)),
    )
  }
}

// The same two numbers, perhaps over different scales.
spec fn are_equal(a: Fractions, b: Fractions) -> Bool {
  a.light * b.scale == b.light * a.scale and a.through * b.scale == b.through * a.scale
}

proof fn equal_fractions_merge_alike(a: Fractions, b: Fractions, c: Fractions, d: Fractions) {
  require are_equal(a, b), are_equal(c, d)
  claim are_equal(a.over(c), b.over(d))
}

proof fn equal_fractions_round_alike(a: Fractions, b: Fractions) {
  require are_equal(a, b), a.scale > 0, b.scale > 0, a.light >= 0, b.light >= 0
  claim a.shade() == b.shade()

  // What makes a gray the nearest to one of them makes it the nearest to the other.
  spec gray = a.shade()
  prove 2 * a.scale * gray <= 510 * a.light + a.scale < 2 * a.scale * (gray + 1)
  prove (510 * a.light + a.scale) * b.scale == (510 * b.light + b.scale) * a.scale
  prove 2 * b.scale * gray <= 510 * b.light + b.scale
  prove 510 * b.light + b.scale < 2 * b.scale * (gray + 1)
}

proof fn alike_stacks_are_equal(a: [Frozen<Layer>], b: [Frozen<Layer>], x: Size, y: Size) {
  require are_alike(a, b, x, y)
  decreases a.size
  claim are_equal(composite(a, x, y), composite(b, x, y))

  if a.size > 0 {
    last = a.size - 1
    alike_stacks_are_equal(a[..last], b[..last], x, y)
    equal_fractions_merge_alike(
      composite(a[..last], x, y),
      composite(b[..last], x, y),
      fractions_of_texel(a[last].texel_at(x, y)),
      fractions_of_texel(b[last].texel_at(x, y)),
    )
  }
}
