const smoke = Sample { light: 20, opacity: 102 }  // It lets three fifths through.
const wall = Sample { light: 200, opacity: 255 }

test "smoke dims a wall that's behind it, and not one that's in front" {
  expect Pixel.of(smoke).over(Pixel.of(wall)).shade() == 20 + 120
  expect Pixel.of(wall).over(Pixel.of(smoke)).shade() == 200
}

test "one sample shows its own light" (sample: Sample) {
  expect Pixel.of(sample).shade() == sample.light
}

test "faint layers add up, though rounding after each would lose them" {
  var pixel = Pixel.of(Sample { light: 0, opacity: 204 })  // It lets one fifth through.
  for _ in 0..100 {
    pixel = pixel.over(Pixel.of(Sample { light: 1, opacity: 1 }))
  }

  expect pixel.shade() == 17  // 51 * (1 - (254/255)^100) is 16.57.
}

test "front to back equals back to front, and agrees with floats" (samples: List<Sample>) {
  var forward = Pixel.empty(), backward = Pixel.empty(), gray = 0.0
  for sample in samples { forward = forward.over(Pixel.of(sample)) }
  for sample in reverse samples {
    backward = Pixel.of(sample).over(backward)
    gray = F64(sample.light) + gray * (1.0 - F64(sample.opacity) / 255.0)
  }

  expect forward == backward
  expect (F64(forward.shade()) - gray).abs() < 0.500_001
}

fn straight(gray: u8, opacity: u8) -> Pixel { Pixel.of_texel(:straight(Paint { gray, opacity })) }

test "paint adds its gray times its opacity, and nothing where that's 0" (gray: u8, opacity: u8) {
  expect straight(200, 51).shade() == 40
  expect F64(straight(gray, opacity).shade()) == (F64(gray) * F64(opacity) / 255.0).round()
  expect straight(gray, 0) == Pixel.empty()
}

test "faint paint adds up, though each layer's light is under half a gray" {
  var pixel = Pixel.empty()
  for _ in 0..100 { pixel = pixel.over(straight(100, 1)) }

  expect pixel.shade() == 32  // 100 * (1 - (254/255)^100) is 32.49.
}
