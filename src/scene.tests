import ./pixel { Pixel }

const scene = Scene { width: 100, height: 100, layers: 10 }

fn sample_at(depth: Size, x: Size, y: Size) -> Sample { scene.sample(depth, y * 100 + x) }

expect props.map(prop => prop.z).is_sorted()

test "a prop is only in the slice at its own distance" {
  expect sample_at(9, 26, 23) == Sample { light: 230, opacity: 255 }  // the moon
  expect sample_at(8, 26, 23).opacity == 0
}

test "smoke is translucent" { expect 0 < sample_at(5, 47, 26).opacity < 255 }

test "every layer has both empty sky and mist" {
  depth = each(0..10)
  expect sample_at(depth, 0, 0).opacity == 0
  expect sample_at(depth, 0, 99).opacity > 0
}

// The gray of one pixel, once all of its layers are merged.
fn shade_of(frame: Scene, at: Size) -> u8 {
  var merged = Pixel.empty()
  for depth in 0..frame.layers { merged = merged.over(Pixel.of(frame.sample(depth, at))) }
  merged.shade()
}

fn bottom_row_shade(layers: Count, x: Size) -> u8 {
  shade_of(Scene { ..scene, layers }, 99 * 100 + x)
}

test "the mist still glows, and the factory still shows, when there are many slices" {
  layers = each(100, 1000)
  expect bottom_row_shade(layers, 0) > 50
  expect bottom_row_shade(layers, 25) > 110
}

test "mist that's behind the water tower's leg doesn't cover it when they share a slice" {
  expect bottom_row_shade(each(1, 2), 58) > 180
}
