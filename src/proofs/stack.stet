// The lemmas behind the claims about a shot's picture.
part of stack

proof fn stack_splits(layers: [Layer], middle: Int, x: Size, y: Size) {
  require 0 <= middle <= layers.size
  decreases layers.size
  claim composite(layers, x, y)
    == composite(layers[..middle], x, y).over(composite(layers[middle..], x, y))

  if middle < layers.size {
    rest = layers[..layers.size - 1]
    stack_splits(rest, middle, x, y)

    // The last layer can join the farther part first, or the two parts together.
    grouping_is_free(
      composite(rest[..middle], x, y),
      composite(rest[middle..], x, y),
      fractions_of_texel(layers[layers.size - 1].sample(x, y)),
    )
  }
}

spec fn reaching(layers: [Layer], y: Size) -> [Layer] { layers.filter(layer => layer.has_row(y)) }

proof fn other_rows_add_nothing(layers: [Layer], x: Size, y: Size) {
  decreases layers.size
  claim composite(reaching(layers, y), x, y) == composite(layers, x, y)

  if layers.size > 0 { other_rows_add_nothing(layers[..layers.size - 1], x, y) }
}

// The slices up to `far` have each of the layers before the next slice once, in order.
proof fn slices_follow_on(scene: Scene, shot: Shot, pixel: Size, far: Size) {
  require scene.shot is some(own) and own.value == shot
  require scene.pixels().has(pixel), far <= scene.layers
  decreases far

  spec (x, y) = (pixel % scene.width, pixel / scene.width)
  spec layers = shot.layers[..far * shot.layers.size / scene.layers]
  claim in_depth_order(scene, pixel, 0, far) == composite(layers, x, y)

  if far > 0 {
    slices_follow_on(scene, shot, pixel, far - 1)
    stack_splits(layers, (far - 1) * shot.layers.size / scene.layers, x, y)
  }
}

pub proof fn slices_make_the_shot(scene: Scene) {
  claim if scene.shot is some(shot) {
    every pixel in 0..scene.width * scene.height {
      in_depth_order(scene, pixel, 0, scene.layers)
        == composite(shot.layers, pixel % scene.width, pixel / scene.width)
    }
  }

  if scene.shot is some(shot) {
    prove every pixel in 0..scene.width * scene.height {
      in_depth_order(scene, pixel, 0, scene.layers)
        == composite(shot.layers, pixel % scene.width, pixel / scene.width)
    } by {
      slices_follow_on(scene, shot.value, pixel, scene.layers)
    }
  }
}
