// Exact compositing. A pixel is a pair of fractions that are never rounded, so it makes no
// difference how layers are grouped, as long as they stay in order.
import big { Nat }
import ./scene { Scene }
import ./stack { composite }
import ./texel { Paint, Sample, Texel }

// Some layers give off `light / scale`, and let `through / scale` of what's behind them pass.
pub spec data Fractions { light: Int, through: Int, scale: Int }

pub spec fn Fractions.over(self, back: Fractions) -> Fractions {
  Fractions {
    light: @light * back.scale + @through * back.light,
    through: @through * back.through,
    scale: @scale * back.scale,
  }
}

// The nearest of 256 grays, with a half rounded up.
pub spec fn Fractions.shade(self) -> Int {
  if @scale > 0 { (510 * @light + @scale) / (2 * @scale) } else { 0 }
}

pub spec fn nothing() -> Fractions { Fractions { light: 0, through: 1, scale: 1 } }

pub spec fn fractions_of(sample: Sample) -> Fractions {
  if sample.opacity == 0 { return nothing() }
  Fractions { light: sample.light, through: 255 - sample.opacity, scale: 255 }
}

pub spec fn fractions_of_texel(texel: Texel) -> Fractions {
  // Whichever way it was saved, it adds just its light and hides just as much as its matte says.
  claim result.scale > 0
  claim result.light * 255 * 255 == texel.light() * result.scale
  claim result.through * 255 == (255 - texel.opacity()) * result.scale

  // Paint that was left under a matte of 0 has no effect at all.
  claim if texel.opacity() == 0 { result == nothing() }

  match texel {
    :outside => nothing()
    :premultiplied(sample) => fractions_of(sample)
    :straight(paint) if paint.opacity == 0 => nothing()
    :straight(paint) => Fractions {
      light: Int(paint.gray) * paint.opacity,
      through: 255 * (255 - Int(paint.opacity)),
      scale: 255 * 255,
    }
  }
}

pub spec fn slice_at(scene: Scene, pixel: Int, depth: Int) -> Fractions {
  opaque

  claim result.light >= 0 and result.through >= 0 and result.scale > 0
  claim result.light + result.through <= result.scale

  if not (scene.pixels().start <= pixel < scene.pixels().end and 0 <= depth < scene.slices) {
    return nothing()
  }

  shot = scene.shot else return fractions_of(scene.sample(depth, pixel))
  composite(shot.slice(depth, scene.slices), pixel % scene.width, pixel / scene.width)
}

// What a single machine gets for a pixel: it takes each slice from `near` up to `far` once, in
// order.
pub spec fn in_depth_order(scene: Scene, pixel: Int, near: Int, far: Int) -> Fractions {
  decreases far - near

  if far <= near { return nothing() }
  in_depth_order(scene, pixel, near, far - 1).over(slice_at(scene, pixel, far - 1))
}

pub proof fn grouping_is_free(a: Fractions, b: Fractions, c: Fractions) {
  claim a.over(b).over(c) == a.over(b.over(c))
}

// This is why the work can be shared out at all.
pub proof fn adjoining_ranges_merge(scene: Scene, pixel: Int, near: Int, middle: Int, far: Int) {
  require near <= middle <= far
  decreases far - middle
  claim in_depth_order(scene, pixel, near, middle).over(in_depth_order(scene, pixel, middle, far))
    == in_depth_order(scene, pixel, near, far)

  if middle < far {
    adjoining_ranges_merge(scene, pixel, near, middle, far - 1)

    // The last slice can join the farther range first, or the two ranges together.
    grouping_is_free(
      in_depth_order(scene, pixel, near, middle),
      in_depth_order(scene, pixel, middle, far - 1),
      slice_at(scene, pixel, far - 1),
    )
  }
}

// Smoke that's behind a solid object never shows: the pixel is as bright as if the slices stopped
// at the object.
pub proof fn solid_hides_the_rest(scene: Scene, pixel: Int, solid: Int, far: Int) {
  require 0 <= solid < far, slice_at(scene, pixel, solid).through == 0

  spec whole = in_depth_order(scene, pixel, 0, far)
  spec visible = in_depth_order(scene, pixel, 0, solid + 1)
  claim whole.light * visible.scale == visible.light * whole.scale

  adjoining_ranges_merge(scene, pixel, 0, solid + 1, far)
}

// However many slices there are, they never add up to more than white.
pub proof fn never_brighter_than_white(scene: Scene, pixel: Int, near: Int, far: Int) {
  decreases far - near

  spec merged = in_depth_order(scene, pixel, near, far)
  claim merged.light >= 0 and merged.through >= 0 and merged.scale > 0
  claim merged.light + merged.through <= merged.scale

  if near < far { never_brighter_than_white(scene, pixel, near, far - 1) }
}

type Blend { light: Nat, through: Nat, scale: Nat }

// The numbers of a few layers, which can be multiplied without a Nat.
data ShortBlend { light: u32, through: u32, scale: u32 }

fn Blend.short_form(self) -> ShortBlend? {
  ShortBlend {
    light: try u32.of(try @light.to_u64()),
    through: try u32.of(try @through.to_u64()),
    scale: try u32.of(try @scale.to_u64()),
  }
}

// Most pixels of most layers are empty, and those have no blend.
pub type Pixel { blend: Frozen<Blend>? }

pub spec fn Pixel.value(self) -> Fractions {
  blend = @blend else return nothing()
  Fractions {
    light: blend.light.value(),
    through: blend.through.value(),
    scale: blend.scale.value(),
  }
}

pub fn Pixel.empty() -> Pixel { Pixel { blend: none } }

pub fn Pixel.is_empty(self) -> Bool { @blend is none }

// A number that's been worked out has room to spare, which this copy of it hasn't.
fn tight(limbs: [u64]) -> Nat { Nat { limbs: copy limbs } }

fn nat_of(number: u64) -> Nat {
  if number == 0 { Nat.zero() } else { tight([number]) }
}

fn Pixel.blended(light: u64, through: u64, scale: u64) -> Pixel {
  Pixel {
    blend: Frozen.of(Blend {
      light: nat_of(light),
      through: nat_of(through),
      scale: nat_of(scale),
    }),
  }
}

pub fn Pixel.of(sample: Sample) -> Pixel {
  claim result.value() == fractions_of(sample)

  if sample.opacity == 0 { return Pixel.empty() }
  Pixel.blended(sample.light, 255 - sample.opacity, 255)
}

// The scale stays the same even where the light would divide by 255, so that a layer's numbers are
// all of one length, and it can be sent without their lengths.
fn Pixel.of_paint(paint: Paint) -> Pixel {
  if paint.opacity == 0 { return Pixel.empty() }
  Pixel.blended(u64(paint.gray) * paint.opacity, 255 * u64(255 - paint.opacity), 255 * 255)
}

pub fn Pixel.of_texel(texel: Texel) -> Pixel {
  claim result.value() == fractions_of_texel(texel)

  match texel {
    :outside => Pixel.empty()
    :premultiplied(sample) => Pixel.of(sample)
    :straight(paint) => Pixel.of_paint(paint)
  }
}

pub fn Pixel.over(self, behind: Pixel) -> Pixel {
  claim result.value() == @value().over(behind.value())

  front = @blend else return behind
  back = behind.blend else return self
  if front.short_form() is some(near) and back.short_form() is some(far) {
    return Pixel.blended(
      u64(near.light) * far.scale + u64(near.through) * far.light,
      u64(near.through) * far.through,
      u64(near.scale) * far.scale,
    )
  }

  light = front.light.mul(back.scale).add(front.through.mul(back.light))
  Pixel {
    blend: Frozen.of(Blend {
      light: tight(light.limbs),
      through: front.through.mul(back.through),
      scale: front.scale.mul(back.scale),
    }),
  }
}

// The gray that the pixel shows against black. Nothing else in compositing rounds.
pub fn Pixel.shade(self) -> u8 {
  claim result == @value().shade()

  blend = @blend else return 0
  numerator = blend.light.mul(Nat.from_u64(510)).add(blend.scale)
  division = numerator.div_rem(blend.scale.add(blend.scale)) else panic("a scale is never 0")
  u8(division.quotient.to_u64() else panic("no pixel is brighter than white"))
}

// How long the exact numbers are, which is at most a byte for each layer that isn't empty here, or
// two for a straight one.
pub fn Pixel.bytes_per_number(self) -> Int {
  blend = @blend else return 0
  blend.scale.bit_length().ceil_div(8)
}
