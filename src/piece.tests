import ./count { Count }
import ./fixtures { layer_of, render_slice }
import ./frame { Frame }
import ./shot { Cutout, Shot }
import ./texel { Sample, Texel }

const three_slices = Scene.built_in(width: 12, height: 6, slices: 3)

test "three slices merge to the same piece from either end" {
  slices = List.filled_by(3, depth => render_slice(three_slices, depth))
  merged = slices[0].over(slices[1]).over(slices[2])
  expect merged == slices[0].over(slices[1].over(slices[2]))
  expect merged.block == Block { depths: three_slices.depths(), region: three_slices.pixels() }
}

test "a piece can be cut anywhere and joined again" {
  cut = each(0..=72)
  left = Span { start: 0, end: cut }
  whole = render_slice(three_slices, 1)
  var piece = whole.crop(left)
  expect piece == render_slice(three_slices, 1, left)

  piece.extend(whole.crop(Span { start: cut, end: 72 }))
  expect piece == whole
}

// Sparks of 8x8 in an HD frame, each with a node of its own.
fn sparks(count: Count) -> Scene {
  texels = List.filled(64, Texel.premultiplied(Sample { light: 40, opacity: 40 }))
  spark = Cutout { width: 8, height: 8, texels }
  layers = List.filled_by(count, i => layer_of(spark, i, left: 37 * i % 1912, top: 53 * i % 1072))
  Scene.of_shot(Frame { width: 1920, height: 1080 }, Shot.new(layers), count)
}

test "a spark takes room for its own pixels, and not for the whole frame" {
  scene = sparks(2)
  (front, back) = (render_slice(scene, 0), render_slice(scene, 1))
  expect front.contents.pixels.size == 64
  expect front.over(back).contents.pixels.size == 128
}
