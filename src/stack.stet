// Renders some of a shot's layers as one slice, with no rounding.
part proofs/stack

import ./pixel { Fractions, Pixel, fractions_of_texel, grouping_is_free, in_depth_order, nothing }
import ./scene { Count, Scene }
import ./shot { Layer, Shot }
import ./span { Span }

// The exact result of taking each layer once, with the first in front.
pub spec fn composite(layers: [Layer], x: Size, y: Size) -> Fractions {
  claim result.light >= 0 and result.through >= 0 and result.scale > 0
  claim result.light + result.through <= result.scale

  last = layers.last() else return nothing()
  composite(layers[..layers.size - 1], x, y).over(fractions_of_texel(last.sample(x, y)))
}

// A straight layer looks the same as an ordinary one that adds the same light through the same
// matte, whatever is in front of it or behind it, and however many layers are exchanged like that.
pub proof fn only_light_and_matte_show(a: [Layer], b: [Layer], x: Size, y: Size) {
  require are_alike(a, b, x, y)
  claim composite(a, x, y).shade() == composite(b, x, y).shade()

  alike_stacks_are_equal(a, b, x, y)
  equal_fractions_round_alike(composite(a, x, y), composite(b, x, y))
}

pub spec fn are_alike(a: [Layer], b: [Layer], x: Size, y: Size) -> Bool {
  a.size == b.size and every i in 0..a.size { a[i].sample(x, y).is_like(b[i].sample(x, y)) }
}

// Merging by halves keeps most of the numbers short, however deep the stack is.
fn pixel_at(layers: [Layer], x: Size, y: Size) -> Pixel {
  // No time goes on a layer whose image is somewhere else, whatever its shape.
  proved require every layer in layers { layer.has_column(x) and layer.has_row(y) }
  claim result.value() == composite(layers, x, y)

  if layers.is_empty() { return Pixel.empty() }
  if layers.size == 1 { return Pixel.of_texel(layers[0].sample(x, y)) }
  middle = layers.size / 2
  proof stack_splits(layers, middle, x, y)
  pixel_at(layers[..middle], x, y).over(pixel_at(layers[middle..], x, y))
}

// Renders a region of a frame that's `width` pixels wide.
pub fn render(layers: [Layer], width: Count, region: Span) -> List<Pixel> {
  claim result.size == region.length()
  claim every i, pixel in result {
    pixel.value() == composite(layers, (region.start + i) % width, (region.start + i) / width)
  }

  // A slice may have thousands of small layers, few of which reach any one row.
  var pixels = List<Pixel>(), in_row = List<Layer>()
  pixels.reserve(region.length())
  for at in region.start..region.end {
    invariant pixels.size == at - region.start
    invariant at == region.start or at % width == 0 or in_row == reaching(layers, at / width)
    invariant every i, pixel in pixels {
      pixel.value() == composite(layers, (region.start + i) % width, (region.start + i) / width)
    }

    (x, y) = (at % width, at / width)
    if at == region.start or x == 0 { in_row = layers.filter(layer => layer.has_row(y)) }
    proof other_rows_add_nothing(layers, x, y)
    pixels.push(pixel_at(in_row, x, y))
  }

  pixels
}
