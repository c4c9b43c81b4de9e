import ./distance { Distance }
import ./scene { Count, Sample }
import ./shot { Cutout, Layer, Shot }
import ./texel { Texel }

const three_slices = Scene { width: 12, height: 6, slices: 3 }

fn slice(depth: Size, region: Span = three_slices.pixels()) -> Piece {
  Piece.render(three_slices, Block { depths: Span { start: depth, end: depth + 1 }, region })
}

test "three slices merge to the same piece from either end" {
  merged = slice(0).over(slice(1)).over(slice(2))
  expect merged == slice(0).over(slice(1).over(slice(2)))
  expect merged.block == Block { depths: three_slices.depths(), region: three_slices.pixels() }
}

test "a piece can be cut anywhere and joined again" {
  cut = each(0..=72)
  left = Span { start: 0, end: cut }
  var piece = slice(1).crop(left)
  expect piece == slice(1, left)

  piece.extend(slice(1).crop(Span { start: cut, end: 72 }))
  expect piece == slice(1)
}

// Sparks of 8x8 in an HD frame, each with a node of its own.
fn sparks(count: Count) -> Scene {
  texels = List.filled(64, Texel.premultiplied(Sample { light: 40, opacity: 40 }))
  cutout = Frozen.of(Cutout { width: 8, height: 8, texels })
  layers = List.filled_by(count, i => Frozen.of(Layer {
    distance: Distance.read("{i}") else panic("it's a distance"),
    fill_name: "spark",
    cutout,
    left: 37 * i % 1912,
    top: 53 * i % 1072,
  }))

  Scene.of_shot(Shot.new(1920, 1080, layers), count)
}

fn whole_slice(scene: Scene, depth: Size) -> Piece {
  Piece.render(scene, Block {
    depths: Span { start: depth, end: depth + 1 },
    region: scene.pixels(),
  })
}

test "a spark takes room for its own pixels, and not for the whole frame" {
  scene = sparks(2)
  (front, back) = (whole_slice(scene, 0), whole_slice(scene, 1))
  expect front.contents.pixels.size == 64
  expect front.over(back).contents.pixels.size == 128
}
