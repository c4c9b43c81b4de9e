// Renders some of a shot's layers as one slice, with no rounding.
import ./pixel { Fractions, Pixel, fractions_of, nothing }
import ./scene { Count }
import ./shot { Layer }
import ./span { Span }

// The exact result of taking each layer once, with the first in front.
pub spec fn composite(layers: [Layer], x: Size, y: Size) -> Fractions {
  last = layers.last() else return nothing()
  composite(layers[..layers.size - 1], x, y).over(fractions_of(last.sample(x, y)))
}

// Merging by halves keeps most of the numbers short, however deep the stack is.
fn pixel_at(layers: [Layer], x: Size, y: Size) -> Pixel {
  if layers.is_empty() { return Pixel.empty() }
  if layers.size == 1 { return Pixel.of(layers[0].sample(x, y)) }
  middle = layers.size / 2
  pixel_at(layers[..middle], x, y).over(pixel_at(layers[middle..], x, y))
}

// Renders a region of a frame that's `width` pixels wide.
pub fn render(layers: [Layer], width: Count, region: Span) -> List<Pixel> {
  // A slice may have thousands of small layers, few of which reach any one row.
  var pixels = List<Pixel>(), in_row = List<Layer>()
  pixels.reserve(region.length())
  for at in region.start..region.end {
    (x, y) = (at % width, at / width)
    if at == region.start or x == 0 { in_row = layers.filter(layer => layer.has_row(y)) }
    pixels.push(pixel_at(in_row, x, y))
  }

  pixels
}
