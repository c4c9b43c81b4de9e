import ./cards { Cards, shot_of }

test "any region of a wide frame has the layers that reach each pixel, wherever it's halved" (
  cards: Cards,
  shift: u8,
  ends: (u16, u16),
) {
  width = 2 * short_row + 9
  layers =
    shot_of(cards).layers.map(layer => Frozen.of(Layer { ..layer.value, left: layer.left + shift }))
  (a, b) = (ends.0 % (4 * width), ends.1 % (4 * width))
  region = each(Span { start: 0, end: 4 * width }, Span { start: min(a, b), end: max(a, b) })

  var expected = Sparse.new()
  for at in region.start..region.end {
    var pixel = Pixel.empty()
    for layer in layers {
      pixel = pixel.over(Pixel.of_texel(layer.texel_at(at % width, at / width)))
    }

    expected.push(at, pixel)
  }

  expect render(layers, width, region) == expected
}
