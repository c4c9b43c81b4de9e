test "an extent reaches, fills and overlaps cells just as it has each of them" {
  extent = Extent {
    start: each(Int.min_value(), -3, -1, 0, 1, 2, 4, 5, Int.max_value()),
    length: each(1..=5),
  }

  cells = Span { start: each(0, 1), end: each(2, 5) }
  had = List.filled_by(cells.length(), i => cells.start + i).filter(cell => extent.has(cell))

  expect extent.reaches(cells) == not had.is_empty()
  expect extent.fills(cells) == (had.size == cells.length())
  if not had.is_empty() {
    expect extent.overlap(cells) == Span { start: had[0], end: had[0] + had.size }
  }
}
