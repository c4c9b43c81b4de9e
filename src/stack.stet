// Renders a stack of a shot's layers as one slice, with no rounding. A slice may have thousands of
// small layers, few of which reach any one place. So the region is halved again and again, and each
// part only looks at the layers that reach it.
part proofs/stack

import ./composite { composite, stack_splits }
import ./count { Count }
import ./pixel { Pixel }
import ./shot { Layer }
import ./span { Span }
import ./sparse { Sparse }

// Merging by halves keeps most of the numbers short, however deep the stack is.
fn pixel_at(layers: [Frozen<Layer>], x: Size, y: Size) -> Pixel {
  // No time goes on a layer whose image is somewhere else, whatever its shape.
  proved require every layer in layers { layer.columns().has(x) and layer.rows().has(y) }
  claim result.value() == composite(layers, x, y)

  if layers.is_empty() { return Pixel.empty() }
  if layers.size == 1 { return Pixel.of_texel(layers[0].texel_at(x, y)) }
  middle = layers.size / 2
  proof stack_splits(layers, middle, x, y)
  pixel_at(layers[..middle], x, y).over(pixel_at(layers[middle..], x, y))
}

// A rectangle of the frame, around the region that's being rendered.
data Window { columns: Span, rows: Span }

fn Window.around(region: Span, width: Count) -> Window {
  require region.length() > 0
  claim every at in region.start..region.end {
    result.columns.has(at % width) and result.rows.has(at / width)
  }

  last = region.end - 1
  rows = Span { start: region.start / width, end: last / width + 1 }
  if rows.length() > 1 {
    return Window { columns: Span { start: 0, end: width }, rows }
  }

  Window { columns: Span { start: region.start % width, end: last % width + 1 }, rows }
}

fn Window.is_reached_by(self, layer: Layer) -> Bool {
  layer.columns().reaches(@columns) and layer.rows().reaches(@rows)
}

fn Window.is_filled_by(self, layer: Layer) -> Bool {
  layer.columns().fills(@columns) and layer.rows().fills(@rows)
}

// Where to halve the window's region: between two rows, or if it has just one, between two columns.
// If rows weren't divided, each pixel would have to look at every tall layer that crosses its row.
fn Window.middle_of(self, region: Span, width: Count) -> Size {
  if @rows.length() > 1 {
    (@rows.start + @rows.length() / 2) * width
  } else {
    region.start + region.length() / 2
  }
}

// How to render a window. Halving always comes to an end, since a layer either misses a single
// pixel or fills it.
type Method =
  | skip  // No layer is here, so an empty part of the frame costs nothing.
  | pixel_by_pixel  // Every layer is at every pixel, so halving would leave none out.
  | by_column  // Layers begin or end all along a short row, so halving would be slow to finish.
  | by_halves  // Each half may be reached by fewer layers.

// Dealing the layers out to columns makes a list for each, even an empty one. In a longer row it's
// quicker to go on halving, which skips the gaps.
const short_row = 128

// Dealing out takes room for each layer in each of its columns, so a deeper stack is halved
// further.
const few_layers = 256

fn Window.method_for(self, reaching: [Frozen<Layer>]) -> Method {
  if reaching.is_empty() { return :skip }
  if reaching.all(layer => @is_filled_by(layer)) { return :pixel_by_pixel }
  is_short_row = @rows.length() == 1 and @columns.length() <= short_row
  if is_short_row and reaching.size <= few_layers { :by_column } else { :by_halves }
}

// The layers that reach each column.
fn deal_out(layers: [Frozen<Layer>], columns: Span) -> List<List<Frozen<Layer>>> {
  proved require every layer in layers { layer.columns().reaches(columns) }
  claim result.size == columns.length()
  claim every i, stack in result {
    stack == layers.filter(layer => layer.columns().has(columns.start + i))
  }

  var stacks = List.filled(columns.length(), List<Frozen<Layer>>())
  for layer in layers {
    reached = layer.columns().overlap(columns)
    for x in reached.start..reached.end { stacks[x - columns.start].push(layer) }
  }

  stacks
}

fn render_by_column(edit pixels: Sparse, layers: [Frozen<Layer>], width: Count, region: Span) {
  proved require region.length() > 0 and Window.around(region, width).rows.length() == 1
  proved require every layer in layers { Window.around(region, width).is_reached_by(layer) }
  proved require every place in pixels.places { place < region.start }
  claim every place in pixels.places { (old pixels).places.has(place) or region.has(place) }
  claim every at in 0..region.start { pixels.at(at) == (old pixels).at(at) }
  claim every at in region.start..region.end {
    pixels.at(at) == composite(layers, at % width, at / width)
  }

  (left, y) = (region.start % width, region.start / width)
  for i, stack in deal_out(layers, Span { start: left, end: left + region.length() }) {
    invariant every place in pixels.places { place < region.start + i }
    invariant every place in pixels.places { (old pixels).places.has(place) or region.has(place) }
    invariant every at in region.start..region.start + i {
      pixels.at(at) == composite(layers, at % width, at / width)
    }

    // The region is within one row, so its pixels and the columns go along together.
    prove (region.start + i) % width == left + i and (region.start + i) / width == y
    proof other_columns_add_nothing(layers, left + i, y)
    pixels.push(region.start + i, pixel_at(stack, left + i, y))
  }
}

// Adds a region's pixels after those that are there already.
fn render_region(edit pixels: Sparse, layers: [Frozen<Layer>], width: Count, region: Span) {
  proved require every place in pixels.places { place < region.start }
  claim every place in pixels.places { (old pixels).places.has(place) or region.has(place) }
  claim every at in 0..region.start { pixels.at(at) == (old pixels).at(at) }
  claim every at in region.start..region.end {
    pixels.at(at) == composite(layers, at % width, at / width)
  }

  if region.length() == 0 { return }
  window = Window.around(region, width)
  reaching = layers.filter(layer => window.is_reached_by(layer))
  prove every at in region.start..region.end {
    composite(reaching, at % width, at / width) == composite(layers, at % width, at / width)
  } by {
    others_add_nothing(layers, window, at % width, at / width)
  }

  match window.method_for(reaching) {
    :skip => {}
    :pixel_by_pixel => for at in region.start..region.end {
      pixels.push(at, pixel_at(reaching, at % width, at / width))
    }
    :by_column => render_by_column(edit pixels, reaching, width, region)
    :by_halves => {
      middle = window.middle_of(region, width)
      render_region(edit pixels, reaching, width, Span { ..region, end: middle })
      render_region(edit pixels, reaching, width, Span { ..region, start: middle })
    }
  }
}

// Renders a region of a frame that's `width` pixels wide.
pub fn render(layers: [Frozen<Layer>], width: Count, region: Span) -> Sparse {
  claim result.is_within(region)
  claim every at in region.start..region.end {
    result.at(at) == composite(layers, at % width, at / width)
  }

  var pixels = Sparse.new()
  render_region(edit pixels, layers, width, region)
  pixels
}
