// Renders the built-in scene. A chimney smokes in front of the moon, and the smoke drifts toward
// the camera, passing behind a water tower and in front of a pylon.
import ./count { Count }
import ./fractions { fractions_of }
import ./frame { Frame }
import ./pixel { Pixel }
import ./span { Span }
import ./sparse { Sparse }
import ./texel { Sample }

// The stage is 1,000 units wide, high and deep, whatever the size of the picture.
type Coordinate = Int where 0 <= it < 1000
type Plane = Int where 0 <= it <= 1000  // A cut across the stage, this far from its front.
type Radius = Int where 1 <= it <= 1000
type Shape = box | disc | puff

// A flat thing that faces the camera at distance z.
data Prop {
  shape: Shape,
  x: Coordinate,
  y: Coordinate,
  z: Coordinate,
  rx: Radius,
  ry: Radius,
  gray: u8,
}

// From near to far.
const props: List<Prop> = [
  Prop { shape: :puff, x: 890, y: 330, z: 40, rx: 150, ry: 230, gray: 150 },
  Prop { shape: :disc, x: 620, y: 330, z: 130, rx: 75, ry: 150, gray: 255 },  // the water tower
  Prop { shape: :box, x: 580, y: 720, z: 140, rx: 13, ry: 280, gray: 200 },
  Prop { shape: :box, x: 660, y: 720, z: 150, rx: 13, ry: 280, gray: 200 },
  Prop { shape: :puff, x: 770, y: 300, z: 230, rx: 150, ry: 220, gray: 140 },
  Prop { shape: :box, x: 860, y: 560, z: 330, rx: 14, ry: 440, gray: 255 },  // the pylon
  Prop { shape: :box, x: 860, y: 230, z: 340, rx: 80, ry: 22, gray: 255 },
  Prop { shape: :puff, x: 620, y: 270, z: 420, rx: 160, ry: 220, gray: 130 },
  Prop { shape: :puff, x: 470, y: 260, z: 510, rx: 130, ry: 180, gray: 120 },
  Prop { shape: :puff, x: 350, y: 300, z: 600, rx: 110, ry: 150, gray: 100 },
  Prop { shape: :puff, x: 255, y: 380, z: 670, rx: 80, ry: 120, gray: 80 },
  Prop { shape: :puff, x: 195, y: 480, z: 730, rx: 50, ry: 100, gray: 80 },
  Prop { shape: :box, x: 180, y: 670, z: 790, rx: 28, ry: 130, gray: 175 },    // the chimney
  Prop { shape: :box, x: 250, y: 890, z: 800, rx: 180, ry: 110, gray: 145 },   // its factory
  Prop { shape: :disc, x: 260, y: 230, z: 990, rx: 125, ry: 200, gray: 230 },  // the moon
]

const mist_top = 800
const mist_gray: u8 = 110

fn tinted(gray: u8, opacity: u8) -> Sample {
  Sample { light: u8(Int(gray) * opacity / 255), opacity }
}

fn Prop.sample(self, x: Coordinate, y: Coordinate) -> Sample {
  // The offsets from the center, in hundredths of the radius.
  across = (x - @x).abs() * 100 / @rx
  down = (y - @y).abs() * 100 / @ry
  if across > 100 or down > 100 { return tinted(@gray, 0) }

  distance_squared = across * across + down * down
  opacity: u8 = match @shape {
    :box => 255
    :disc | :puff if distance_squared >= 10_000 => 0
    :disc => 255
    :puff => u8((10_000 - distance_squared) * 220 / 10_000)
  }

  tinted(@gray, opacity)
}

// Mist lies along the ground, in veils that are evenly spaced from the front of the stage to the
// back, with one more for each unit below its top. They stay where they are however the stage is
// sliced. This is those between two planes.
fn mist(y: Coordinate, near: Plane, far: Plane) -> Sample {
  in_all = max(y - mist_top, 0)
  (first, end) = (in_all * near / 1000, in_all * far / 1000)
  veils = end - first
  if veils <= 0 { return tinted(mist_gray, 0) }

  // Each hides a 255th of what's behind it, which is the least that a sample can.
  opacity = (255.0 * (1.0 - (254.0 / 255.0).powi(veils))).round().to_int_clamped(0, 255)

  // A gray veil's light would round to nothing, so some are white and the rest are black.
  white = end * mist_gray / 255 - first * mist_gray / 255
  Sample { light: u8((opacity * white + veils / 2) / veils), opacity: u8(opacity) }
}

// Things in the same slice are flattened into one sample. That rounds, as any renderer does, and
// it's only from the slices on that the arithmetic is exact.
fn flatten(front: Sample, back: Sample) -> Sample {
  through = 255 - Int(front.opacity)
  Sample {
    light: u8(front.light + through * back.light / 255),
    opacity: u8(front.opacity + through * back.opacity / 255),
  }
}

// The part of the stage that one slice has.
pub type Slab { near: Plane, far: Plane }

// The slices are equally thick.
pub fn slice(depth: Size, slices: Count) -> Slab {
  require depth < slices
  claim never panics

  Slab { near: front_of(depth, slices), far: front_of(depth + 1, slices) }
}

// Where a slice begins, and the one before it ends.
fn front_of(depth: Size, slices: Count) -> Plane {
  require depth <= slices

  (depth * 1000).ceil_div(slices)
}

// Outside the frame there's nothing.
pub fn Slab.sample(self, frame: Frame, pixel: Size) -> Sample {
  claim never panics

  if not frame.pixels().has(pixel) { return Sample { light: 0, opacity: 0 } }

  x = center(pixel % frame.width, frame.width)
  y = center(pixel / frame.width, frame.height)
  var sample = Sample { light: 0, opacity: 0 }, reached = @near
  for prop in props {
    if not (reached <= prop.z < @far) { continue }
    hit = prop.sample(x, y)
    if hit.opacity == 0 { continue }  // Dividing the mist here would only add rounding.

    sample = flatten(flatten(sample, mist(y, reached, prop.z)), hit)
    reached = prop.z
  }

  flatten(sample, mist(y, reached, @far))
}

// Where the middle of a row or a column is on the stage.
fn center(cell: Size, cells: Count) -> Coordinate {
  require cell < cells

  (2 * cell + 1) * 500 / cells
}

pub fn render(slab: Slab, frame: Frame, region: Span) -> Sparse {
  claim result.is_within(region)
  claim every place in region.start..region.end {
    result.at(place) == fractions_of(slab.sample(frame, place))
  }

  var pixels = Sparse.new()
  for place in region.start..region.end { pixels.push(place, Pixel.of(slab.sample(frame, place))) }

  pixels
}
