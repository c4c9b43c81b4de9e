// One pixel of a shot's layer, as it was saved.
import ./scene { Sample }

// With straight alpha, the gray is the paint's own and may be anything. The light that it adds is
// `gray * opacity / 255`, which is seldom a whole gray, so it can't be kept as a Sample.
pub data Paint { gray: u8, opacity: u8 }

// Outside its image, a layer has neither.
pub type Texel = outside | premultiplied(Sample) | straight(Paint)
