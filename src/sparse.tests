import ./texel { Sample }

// The plain model is a list of every pixel, where none is an empty one.
type Row = [Sample?; 6]

fn plain(row: Row) -> List<Pixel> {
  row.map(slot => if slot is some(sample) { Pixel.of(sample) } else { Pixel.empty() })
}

fn packed(pixels: [Pixel], start: Size = 0) -> Sparse {
  var sparse = Sparse.new()
  for i, pixel in pixels { sparse.push(start + i, pixel) }
  sparse
}

test "merging, cropping and joining agree with a list of every pixel" (near: Row, far: Row) {
  (front, back) = (plain(near), plain(far))
  merged = List.filled_by(6, i => front[i].over(back[i]))
  whole = packed(front).over(packed(back))
  expect whole == packed(merged)
  expect whole.pixels == merged.filter(pixel => pixel != Pixel.empty())

  for cut in 0..=6 {
    var left = whole.crop(Span { start: 0, end: cut })
    right = whole.crop(Span { start: cut, end: 6 })
    expect left == packed(merged[..cut]) and right == packed(merged[cut..], cut)
    left.extend(right)
    expect left == whole
  }
}

test "the last pixel of the largest frame has a place" {
  last = 65_535 * 65_535 - 1
  expect Int(packed([Pixel.of(Sample { light: 1, opacity: 1 })], last).places[0]) == last
}
