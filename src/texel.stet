// One pixel of a shot's layer, as it was saved.
import ./scene { Sample }

// With straight alpha, the gray is the paint's own and may be anything. The light that it adds is
// `gray * opacity / 255`, which is seldom a whole gray, so it can't be kept as a Sample.
pub data Paint { gray: u8, opacity: u8 }

// Outside its image, a layer has neither.
pub type Texel = outside | premultiplied(Sample) | straight(Paint)

pub spec fn Texel.opacity(self) -> Int {
  match self {
    :outside => 0
    :premultiplied(sample) => sample.opacity
    :straight(paint) => paint.opacity
  }
}

// The light that it adds, in 255ths of a gray.
pub spec fn Texel.light(self) -> Int {
  match self {
    :outside => 0
    :premultiplied(sample) => 255 * Int(sample.light)
    :straight(paint) => Int(paint.gray) * paint.opacity
  }
}

pub spec fn Texel.is_like(self, other: Texel) -> Bool {
  @light() == other.light() and @opacity() == other.opacity()
}
