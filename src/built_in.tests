const square = Frame { width: 100, height: 100 }

fn sample_at(depth: Size, x: Size, y: Size) -> Sample {
  slice(depth, 10).sample(square, y * 100 + x)
}

expect props.map(prop => prop.z).is_sorted()

test "a prop is only in the slice at its own distance" {
  expect sample_at(9, 26, 23) == Sample { light: 230, opacity: 255 }  // the moon
  expect sample_at(8, 26, 23).opacity == 0
}

test "smoke is translucent" { expect 0 < sample_at(5, 47, 26).opacity < 255 }

test "every slice has both empty sky and mist" {
  depth = each(0..10)
  expect sample_at(depth, 0, 0).opacity == 0
  expect sample_at(depth, 0, 99).opacity > 0
}

// The gray of one pixel, once all of its slices are merged.
fn shade_of(frame: Frame, slices: Count, at: Size) -> u8 {
  var merged = Pixel.empty()
  for depth in 0..slices {
    merged = merged.over(Pixel.of(slice(depth, slices).sample(frame, at)))
  }

  merged.shade()
}

fn bottom_row_shade(slices: Count, x: Size) -> u8 { shade_of(square, slices, 99 * 100 + x) }

test "the mist still glows, and the factory still shows, when there are many slices" {
  slices = each(100, 1000)
  expect bottom_row_shade(slices, 0) > 50
  expect bottom_row_shade(slices, 25) > 110
}

test "mist that's behind the water tower's leg doesn't cover it when they share a slice" {
  expect bottom_row_shade(each(1, 2), 58) > 180
}

// A model of the stage, with no slices and no rounding. It paints from the back to the front, a
// unit of distance at a time.
fn unsliced_gray(x: Coordinate, y: Coordinate) -> F64 {
  haze = F64(max(y - mist_top, 0)) / 255.0 / 1000.0
  var gray = 0.0
  for z in reverse 0..1000 {
    gray += (F64(mist_gray) - gray) * haze
    for prop in props.filter(each => each.z == z) {
      gray += (F64(prop.gray) - gray) * F64(prop.sample(x, y).opacity) / 255.0
    }
  }

  gray
}

// A sample has only 255ths, so each slice rounds what's in it.
const slicing_error = 4.0

fn expect_unsliced_grays(frame: Frame, slices: Count) {
  for at in 0..frame.pixels().end {
    (x, y) = (center(at % frame.width, frame.width), center(at / frame.width, frame.height))
    expect (F64(shade_of(frame, slices, at)) - unsliced_gray(x, y)).abs() <= slicing_error
  }
}

test "few slices or very many show the same scene as none" {
  expect_unsliced_grays(
    Frame { width: 25, height: 12 },
    slices: each(1, 2, 3, 6, 13, 64, 199, 1001),
  )
}

test "the most slices that are allowed show the same scene as none" {
  expect_unsliced_grays(Frame { width: 2, height: 3 }, slices: 65_535)
}

type Slices = Int where 1 <= it <= 1200
type Side = Int where 1 <= it <= 12

test "any slicing shows the same scene as none" (slices: Slices, width: Side, height: Side) {
  expect_unsliced_grays(Frame { width, height }, slices)
}
