const frame = Scene { width: 12, height: 6, layers: 3 }

fn layer(depth: Size, region: Span = frame.pixels()) -> Piece {
  Piece.render(frame, Block { depths: Span { start: depth, end: depth + 1 }, region })
}

test "three layers merge to the same piece from either end" {
  merged = layer(0).over(layer(1)).over(layer(2))
  expect merged == layer(0).over(layer(1).over(layer(2)))
  expect merged.block == Block { depths: frame.depths(), region: frame.pixels() }
}

test "a piece can be cut anywhere and joined again" {
  cut = each(0..=72)
  left = Span { start: 0, end: cut }
  var piece = layer(1).crop(left)
  expect piece == layer(1, left)

  piece.extend(layer(1).crop(Span { start: cut, end: 72 }))
  expect piece == layer(1)
}
