// One pixel of a shot's layer, as it was saved.
import ./scene { Sample }

// With straight alpha, the gray is the paint's own and may be anything. The light that it adds is
// `gray * opacity / 255`, which is seldom a whole gray, so it can't be kept as a Sample.
pub data Paint { gray: u8, opacity: u8 }

pub type Texel = premultiplied(Sample) | straight(Paint)

pub fn Texel.empty() -> Texel { :premultiplied(Sample { light: 0, opacity: 0 }) }
