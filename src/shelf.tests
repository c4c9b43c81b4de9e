const two_slices = Scene.built_in(width: 4, height: 3, slices: 2)

type Edge = Int where 0 <= it <= 11

fn block_between(depth: Size, a: Edge, b: Edge) -> Block {
  Block {
    depths: Span { start: depth, end: depth + 1 },
    region: Span { start: min(a, b), end: max(a, b) + 1 },
  }
}

test "overlapping pieces in any order make up just the blocks that they cover" (
  stored: List<(Edge, Edge)>,
  first: Edge,
  last: Edge,
) {
  blocks = stored.map(((a, b)) => block_between(1, a, b))
  var held = Shelf.new(two_slices)
  for block in blocks { held.put(Piece.render(two_slices, block)) }

  wanted = block_between(1, first, last)
  var is_covered = true
  for pixel in wanted.region.start..wanted.region.end {
    if not blocks.any(block => block.region.has(pixel)) { is_covered = false }
  }

  expect held.has(wanted) == is_covered
  if is_covered { expect held.get(wanted) == Piece.render(two_slices, wanted) }
  expect not held.has(block_between(0, first, last))
}

test "a merged piece doesn't stand in for one of its slices" {
  near = block_between(0, 0, 11)
  var held = Shelf.new(two_slices)
  held.put(Piece.render(two_slices, near).over(Piece.render(two_slices, block_between(1, 0, 11))))
  expect not held.has(near)
}

test "a duplicate is kept once" {
  block = block_between(0, 2, 5)
  var held = Shelf.new(two_slices)
  for _ in 0..2 { held.put(Piece.render(two_slices, block)) }
  expect held.blocks() == [block]
}
