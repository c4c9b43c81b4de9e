// The definition of any scene's picture, slice by slice, and the theorems about it. This is only
// for claims: it's the single machine that pieces and strips are proved to agree with.
import ./built_in
import ./composite { composite, stack_splits }
import ./fractions { Fractions, fractions_of, grouping_is_free, nothing }
import ./scene { Scene }
import ./shot { Shot }

pub spec fn slice_at(scene: Scene, pixel: Int, depth: Int) -> Fractions {
  opaque

  claim result.light >= 0 and result.through >= 0 and result.scale > 0
  claim result.light + result.through <= result.scale

  if not (scene.pixels().start <= pixel < scene.pixels().end and 0 <= depth < scene.slices) {
    return nothing()
  }

  width = scene.frame.width
  match scene.source {
    :built_in => fractions_of(built_in.slice(depth, scene.slices).sample(scene.frame, pixel))
    :shot(shot) => composite(shot.slice(depth, scene.slices), pixel % width, pixel / width)
  }
}

// What a single machine gets for a pixel: it takes each slice from `near` up to `far` once, in
// order.
pub spec fn in_depth_order(scene: Scene, pixel: Int, near: Int, far: Int) -> Fractions {
  decreases far - near

  if far <= near { return nothing() }
  in_depth_order(scene, pixel, near, far - 1).over(slice_at(scene, pixel, far - 1))
}

// This is why the work can be shared out at all.
pub proof fn adjoining_ranges_merge(scene: Scene, pixel: Int, near: Int, middle: Int, far: Int) {
  require near <= middle <= far
  decreases far - middle
  claim in_depth_order(scene, pixel, near, middle).over(in_depth_order(scene, pixel, middle, far))
    == in_depth_order(scene, pixel, near, far)

  if middle < far {
    adjoining_ranges_merge(scene, pixel, near, middle, far - 1)

    // The last slice can join the farther range first, or the two ranges together.
    grouping_is_free(
      in_depth_order(scene, pixel, near, middle),
      in_depth_order(scene, pixel, middle, far - 1),
      slice_at(scene, pixel, far - 1),
    )
  }
}

// Smoke that's behind a solid object never shows: the pixel is as bright as if the slices stopped
// at the object.
pub proof fn solid_hides_the_rest(scene: Scene, pixel: Int, solid: Int, far: Int) {
  require 0 <= solid < far, slice_at(scene, pixel, solid).through == 0

  spec whole = in_depth_order(scene, pixel, 0, far)
  spec visible = in_depth_order(scene, pixel, 0, solid + 1)
  claim whole.light * visible.scale == visible.light * whole.scale

  adjoining_ranges_merge(scene, pixel, 0, solid + 1, far)
}

// However many slices there are, they never add up to more than white.
pub proof fn never_brighter_than_white(scene: Scene, pixel: Int, near: Int, far: Int) {
  decreases far - near

  spec merged = in_depth_order(scene, pixel, near, far)
  claim merged.light >= 0 and merged.through >= 0 and merged.scale > 0
  claim merged.light + merged.through <= merged.scale

  if near < far { never_brighter_than_white(scene, pixel, near, far - 1) }
}

// The slices up to `far` have each of the layers before the next slice once, in order.
proof fn slices_follow_on(scene: Scene, shot: Shot, pixel: Size, far: Size) {
  require scene.source is :shot(own) and own.value == shot
  require scene.pixels().has(pixel), far <= scene.slices
  decreases far

  spec (x, y) = (pixel % scene.frame.width, pixel / scene.frame.width)
  spec layers = shot.layers[..far * shot.layers.size / scene.slices]
  claim in_depth_order(scene, pixel, 0, far) == composite(layers, x, y)

  if far > 0 {
    slices_follow_on(scene, shot, pixel, far - 1)
    stack_splits(layers, (far - 1) * shot.layers.size / scene.slices, x, y)
  }
}

// However a shot is sliced, its picture is the composite of all its layers.
pub proof fn slices_make_the_shot(scene: Scene) {
  claim if scene.source is :shot(shot) {
    every pixel in 0..scene.frame.width * scene.frame.height {
      in_depth_order(scene, pixel, 0, scene.slices)
        == composite(shot.layers, pixel % scene.frame.width, pixel / scene.frame.width)
    }
  }

  if scene.source is :shot(shot) {
    prove every pixel in 0..scene.frame.width * scene.frame.height {
      in_depth_order(scene, pixel, 0, scene.slices)
        == composite(shot.layers, pixel % scene.frame.width, pixel / scene.frame.width)
    } by {
      slices_follow_on(scene, shot.value, pixel, scene.slices)
    }
  }
}
