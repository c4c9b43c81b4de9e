const scene = Scene { width: 100, height: 100, layers: 10 }

fn sample_at(depth: Size, x: Size, y: Size) -> Sample { scene.sample(depth, y * 100 + x) }

expect props.map(prop => prop.z).is_sorted()

test "a prop is only in the slice at its own distance" {
  expect sample_at(9, 26, 23) == Sample { light: 230, opacity: 255 }  // the moon
  expect sample_at(8, 26, 23).opacity == 0
}

test "smoke is translucent" { expect 0 < sample_at(5, 47, 26).opacity < 255 }

test "every layer has both empty sky and mist" {
  depth = each(0..10)
  expect sample_at(depth, 0, 0).opacity == 0
  expect sample_at(depth, 0, 99).opacity > 0
}
