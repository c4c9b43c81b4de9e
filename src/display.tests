import ./message { retry_after }

// One pixel, which is node 3's strip.
const one_pixel = Scene.built_in(width: 1, height: 1, slices: 4)

test "a silent node's strip is asked of each node after it in turn, and then of itself again" {
  var display = Display.new(one_pixel, patience: 1), asked = List<Text>()
  for now in 0..5 * retry_after {
    for envelope in display.step(now, []).outbox {
      if envelope.to is :node(node) { asked.push("{node} at {now}") }
    }
  }

  expect asked == ["3 at 0", "0 at 11", "1 at 22", "2 at 33", "3 at 45"]
  expect display.picture() is none
}
