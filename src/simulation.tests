import ./central
import ./schedule
import ./turn { Action }

fn small_frame(layers: Int) -> Scene { Scene { width: 13, height: 7, layers } }

test "any number of nodes get the single machine's picture" {
  frame = small_frame(each(1..=17))
  expect run(Setup { frame, seed: each(1, 2) }).picture == central.assemble(frame)
}

test "there may be more nodes than pixels" {
  frame = Scene { width: each(1, 3), height: 1, layers: 7 }
  expect run(Setup { frame }).picture == central.assemble(frame)
}

test "each node makes the blocks that the schedule gives it, and no others" {
  frame = small_frame(each(1..=9))
  events = run(Setup { frame }).events
  for id in 0..frame.layers {
    expect events.filter(event => event.actor == :node(id)).map(event => event.action)
      == schedule.duties(frame, id).map(block => Action.made(block))
  }
}

test "lost messages delay the picture, and don't change it" {
  frame = small_frame(each(1, 2, 5, 8))
  outcome = run(Setup { frame, seed: each(1..=3), loss: each(10, 50, 90) })
  expect outcome.picture == central.assemble(frame)
}

test "a seed repeats a run, and another gives a different one" {
  setup = Setup { frame: small_frame(7), seed: 5, loss: 30 }
  expect run(setup) == run(setup)
  expect run(setup).events != run(Setup { ..setup, seed: 6 }).events
}

test "giving up on nodes that are alive doesn't change the picture" {
  frame = small_frame(each(3, 8))
  outcome = run(Setup { frame, seed: each(1..=5), loss: 60, patience: 1 })
  expect outcome.events.any(event => event.action is :rebuilt(_))
  expect outcome.picture == central.assemble(frame)
}
