// The definition of compositing, which is only for claims. A pixel is a pair of fractions that are
// never rounded, so it makes no difference how layers are grouped, as long as they stay in order.
import ./texel { Sample, Texel }

// Some layers give off `light / scale`, and let `through / scale` of what's behind them pass.
pub spec data Fractions { light: Int, through: Int, scale: Int }

pub spec fn Fractions.over(self, back: Fractions) -> Fractions {
  Fractions {
    light: @light * back.scale + @through * back.light,
    through: @through * back.through,
    scale: @scale * back.scale,
  }
}

// The nearest of 256 grays, with a half rounded up.
pub spec fn Fractions.shade(self) -> Int {
  if @scale > 0 { (510 * @light + @scale) / (2 * @scale) } else { 0 }
}

pub spec fn nothing() -> Fractions { Fractions { light: 0, through: 1, scale: 1 } }

pub spec fn fractions_of(sample: Sample) -> Fractions {
  if sample.opacity == 0 { return nothing() }
  Fractions { light: sample.light, through: 255 - sample.opacity, scale: 255 }
}

pub spec fn fractions_of_texel(texel: Texel) -> Fractions {
  // Whichever way it was saved, it adds just its light and hides just as much as its matte says.
  claim result.scale > 0
  claim result.light * 255 * 255 == texel.light() * result.scale
  claim result.through * 255 == (255 - texel.opacity()) * result.scale

  // Paint that was left under a matte of 0 has no effect at all.
  claim if texel.opacity() == 0 { result == nothing() }

  match texel {
    :outside => nothing()
    :premultiplied(sample) => fractions_of(sample)
    :straight(paint) if paint.opacity == 0 => nothing()
    :straight(paint) => Fractions {
      light: Int(paint.gray) * paint.opacity,
      through: 255 * (255 - Int(paint.opacity)),
      scale: 255 * 255,
    }
  }
}

pub proof fn grouping_is_free(a: Fractions, b: Fractions, c: Fractions) {
  claim a.over(b).over(c) == a.over(b.over(c))
}
