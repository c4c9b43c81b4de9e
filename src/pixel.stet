// Stores a pixel's exact numbers, and works with them. Each result is proved to be the one that
// fractions.stet defines.
import big { Nat }
import ./fractions { Fractions, fractions_of, fractions_of_texel, nothing }
import ./texel { Paint, Sample, Texel }

// The numbers of `Fractions`, at any length.
type Blend { light: Nat, through: Nat, scale: Nat }
  // No pixel is brighter than white, even with white behind it.
  claim @light.value() + @through.value() <= @scale.value()

// An empty pixel, which adds no light and hides nothing, has no blend. Merging with one needs no
// arithmetic, and Sparse doesn't keep it. A blend is frozen so that the pieces that have the same
// pixel can share it.
pub type Pixel { blend: Frozen<Blend>? }

pub spec fn Pixel.value(self) -> Fractions {
  blend = @blend else return nothing()
  Fractions {
    light: blend.light.value(),
    through: blend.through.value(),
    scale: blend.scale.value(),
  }
}

pub fn Pixel.empty() -> Pixel { Pixel { blend: none } }

pub fn Pixel.is_empty(self) -> Bool { @blend is none }

// A number that's been worked out may have room to spare, which this copy of it hasn't. That
// matters because a node keeps every result.
fn tight(limbs: [u64]) -> Nat { Nat { limbs: copy limbs } }

fn nat_of(number: u64) -> Nat {
  if number == 0 { Nat.zero() } else { tight([number]) }
}

fn Pixel.blended(light: u64, through: u64, scale: u64) -> Pixel {
  proved require light + through <= scale

  Pixel {
    blend: Frozen.of(Blend {
      light: nat_of(light),
      through: nat_of(through),
      scale: nat_of(scale),
    }),
  }
}

pub fn Pixel.of(sample: Sample) -> Pixel {
  claim result.value() == fractions_of(sample)

  if sample.opacity == 0 { return Pixel.empty() }
  Pixel.blended(sample.light, 255 - sample.opacity, 255)
}

// The scale stays the same even where the light would divide by 255, so that a layer's numbers are
// all of one length, and it can be sent without their lengths.
fn Pixel.of_paint(paint: Paint) -> Pixel {
  if paint.opacity == 0 { return Pixel.empty() }
  Pixel.blended(u64(paint.gray) * paint.opacity, 255 * u64(255 - paint.opacity), 255 * 255)
}

pub fn Pixel.of_texel(texel: Texel) -> Pixel {
  claim result.value() == fractions_of_texel(texel)

  match texel {
    :outside => Pixel.empty()
    :premultiplied(sample) => Pixel.of(sample)
    :straight(paint) => Pixel.of_paint(paint)
  }
}

// The numbers of a few layers, which can be multiplied without a Nat. Most merges are of these.
data ShortBlend { light: u32, through: u32, scale: u32 }

fn Blend.short_form(self) -> ShortBlend? {
  ShortBlend {
    light: try u32.of(try @light.to_u64()),
    through: try u32.of(try @through.to_u64()),
    scale: try u32.of(try @scale.to_u64()),
  }
}

// A product of two u32s fits in a u64. The light is a sum of two products, which fits too: in each
// blend, the light and what passes through add up to at most the scale, so the sum is at most the
// product of the scales.
fn ShortBlend.over(self, back: ShortBlend) -> Pixel {
  proved require @light + @through <= @scale and back.light + back.through <= back.scale
  claim never panics

  Pixel.blended(
    u64(@light) * back.scale + u64(@through) * back.light,
    u64(@through) * back.through,
    u64(@scale) * back.scale,
  )
}

// Only the light is a sum, and a tight copy of that saves up to a tenth of a deep shot's memory.
// Copying the two products as well would save next to nothing there, for two more allocations.
inline fn Blend.over(self, back: Blend) -> Pixel {
  light = @light.mul(back.scale).add(@through.mul(back.light))
  Pixel {
    blend: Frozen.of(Blend {
      light: tight(light.limbs),
      through: @through.mul(back.through),
      scale: @scale.mul(back.scale),
    }),
  }
}

pub fn Pixel.over(self, behind: Pixel) -> Pixel {
  claim result.value() == @value().over(behind.value())

  front = @blend else return behind
  back = behind.blend else return self
  if front.short_form() is some(near) and back.short_form() is some(far) { return near.over(far) }
  front.over(back)
}

// The gray that the pixel shows against black. Nothing else in compositing rounds.
pub fn Pixel.shade(self) -> u8 {
  claim result == @value().shade()

  blend = @blend else return 0
  numerator = blend.light.mul(Nat.from_u64(510)).add(blend.scale)
  division = numerator.div_rem(blend.scale.add(blend.scale)) else panic("a scale is never 0")
  u8(division.quotient.to_u64() else panic("no pixel is brighter than white"))
}

// How long the exact numbers are, which is at most a byte for each layer that isn't empty here, or
// two for a straight one.
pub fn Pixel.bytes_per_number(self) -> Int {
  blend = @blend else return 0
  blend.scale.bit_length().ceil_div(8)
}
