// The 8-bit pixels that compositing starts from.

// In 255ths, the light that a pixel adds, and how much it hides of what's behind. The built-in
// scene and a shot's ordinary layers are made of these.
pub data Sample { light: u8, opacity: u8 } where light <= opacity

// With straight alpha, the gray is the paint's own and may be anything. The light that it adds is
// `gray * opacity / 255`, which is seldom a whole gray, so it can't be kept as a Sample.
pub data Paint { gray: u8, opacity: u8 }

// One pixel of a shot's layer, as it was saved. Outside its image, a layer has neither kind.
pub type Texel = outside | premultiplied(Sample) | straight(Paint)

pub spec fn Texel.opacity(self) -> Int {
  match self {
    :outside => 0
    :premultiplied(sample) => sample.opacity
    :straight(paint) => paint.opacity
  }
}

// The light that it adds, in 255ths of a gray.
pub spec fn Texel.light(self) -> Int {
  match self {
    :outside => 0
    :premultiplied(sample) => 255 * Int(sample.light)
    :straight(paint) => Int(paint.gray) * paint.opacity
  }
}

pub spec fn Texel.is_like(self, other: Texel) -> Bool {
  @light() == other.light() and @opacity() == other.opacity()
}
