import ./fixtures { layer_of }
import ./texel { Sample }

fn placed(left: Int, top: Int) -> Frozen<Layer> {
  texels = List.filled_by(6, i => Texel.premultiplied(Sample { light: u8(i + 1), opacity: 9 }))
  layer_of(Cutout { width: 3, height: 2, texels }, 1, left, top)
}

fn light_of(texel: Texel) -> u8 {
  match texel {
    :outside => 0
    :premultiplied(sample) => sample.light
    :straight(_) => panic("the layer isn't straight")
  }
}

// The light in each pixel of a frame that's 4 wide and 3 high.
fn lights(left: Int, top: Int) -> Text {
  layer = placed(left, top)
  List
    .filled_by(3, y => List.filled_by(4, x => "{light_of(layer.texel_at(x, y))}").join(""))
    .join(" ")
}

test lights {
  0, 0               => "1230 4560 0000"
  2, 2               => "0000 0000 0012"
  -1, -1             => "5600 0000 0000"
  -3, 0              => "0000 0000 0000"
  Int.min_value(), 0 => "0000 0000 0000"
  0, Int.max_value() => "0000 0000 0000"
}
