import ./central
import ./schedule
import ./turn { Action }

fn small_frame(layers: Int) -> Scene { Scene { width: 13, height: 7, layers } }

test "any number of nodes get the single machine's picture" {
  frame = small_frame(each(1..=17))
  expect run(Setup { frame, seed: each(1, 2) }).picture == central.assemble(frame)
}

test "there may be more nodes than pixels" {
  frame = Scene { width: each(1, 3), height: 1, layers: 7 }
  expect run(Setup { frame }).picture == central.assemble(frame)
}

test "each node makes the blocks that the schedule gives it, and no others" {
  frame = small_frame(each(1..=9))
  events = run(Setup { frame }).events
  for id in 0..frame.layers {
    expect events.filter(event => event.actor == :node(id)).map(event => event.action)
      == schedule.duties(frame, id).map(block => Action.made(block))
  }
}

test "lost messages delay the picture, and don't change it" {
  frame = small_frame(each(1, 2, 5, 8))
  outcome = run(Setup { frame, seed: each(1..=3), loss: each(10, 50, 90) })
  expect outcome.picture == central.assemble(frame)
}

test "a seed repeats a run, and another gives a different one" {
  setup = Setup { frame: small_frame(7), seed: 5, loss: 30 }
  expect run(setup) == run(setup)
  expect run(setup).events != run(Setup { ..setup, seed: 6 }).events
}

test "giving up on nodes that are alive doesn't change the picture" {
  frame = small_frame(each(3, 8))
  outcome = run(Setup { frame, seed: each(1..=5), loss: 60, patience: 1 })
  expect outcome.events.any(event => event.action is :rebuilt(_))
  expect outcome.picture == central.assemble(frame)
}

test "any one node may crash at any moment" {
  frame = small_frame(each(2, 3, 6))
  crash = Crash { node: each(0..frame.layers), tick: each(0..16) }
  expect run(Setup { frame, crashes: [crash] }).picture == central.assemble(frame)
}

test "one survivor is enough" {
  frame = small_frame(7)
  survivor = each(0..7)
  spacing = each(0, 2, 45)
  crashes = List
    .filled_by(7, node => Crash { node, tick: node * spacing })
    .filter(crash => crash.node != survivor)
  expect run(Setup { frame, crashes, loss: 20 }).picture == central.assemble(frame)
}

test "a strip that's on its way still counts when its sender has crashed" {
  frame = small_frame(1)
  expect run(Setup { frame, crashes: [Crash { node: 0, tick: 0 }] }).picture is none

  // The request arrives by tick 3, and is answered at once.
  setup = Setup { frame, seed: each(1..=20), crashes: [Crash { node: 0, tick: max_delay + 1 }] }
  expect run(setup).picture == central.assemble(frame)
}
