import ./audit
import ./central
import ./message { retry_after }
import ./recording
import ./schedule
import ./turn { Action }

fn small_scene(slices: Int) -> Scene { Scene.built_in(width: 13, height: 7, slices) }

test "any number of nodes get the single machine's picture" {
  scene = small_scene(each(1..=17))
  expect run(Setup { scene, seed: each(1, 2) }).picture == central.assemble(scene).picture
}

test "there may be more nodes than pixels" {
  scene = Scene.built_in(width: each(1, 3), height: 1, slices: 7)
  expect run(Setup { scene }).picture == central.assemble(scene).picture
}

test "each node makes the blocks that the schedule gives it, and no others" {
  scene = small_scene(each(1..=9))
  events = run(Setup { scene }).events
  for id in 0..scene.slices {
    expect events.filter(event => event.actor == :node(id)).map(event => event.action)
      == schedule.duties(scene, id).map(block => Action.made(block))
  }
}

test "lost messages delay the picture, and don't change it" {
  scene = small_scene(each(1, 2, 5, 8))
  outcome = run(Setup { scene, seed: each(1..=3), loss: each(10, 50, 90) })
  expect outcome.picture == central.assemble(scene).picture
}

test "a seed repeats a run, and another gives a different one" {
  setup = Setup { scene: small_scene(7), seed: 5, loss: 30 }
  expect run(setup) == run(setup)
  expect run(setup).events != run(Setup { ..setup, seed: 6 }).events
}

test "giving up on nodes that are alive doesn't change the picture" {
  scene = small_scene(each(3, 8))
  outcome = run(Setup { scene, seed: each(1..=5), loss: 60, patience: 1 })
  expect outcome.events.any(event => event.action is :rebuilt(_))
  expect outcome.picture == central.assemble(scene).picture
}

test "any one node may crash at any moment" {
  scene = small_scene(each(2, 3, 6))
  crash = Crash { node: each(0..scene.slices), tick: each(0..16) }
  expect run(Setup { scene, crashes: [crash] }).picture == central.assemble(scene).picture
}

test "one survivor is enough" {
  scene = small_scene(7)
  survivor = each(0..7)
  spacing = each(0, 2, 45)
  crashes = List
    .filled_by(7, node => Crash { node, tick: node * spacing })
    .filter(crash => crash.node != survivor)
  expect run(Setup { scene, crashes, loss: 20 }).picture == central.assemble(scene).picture
}

test "a strip that's on its way still counts when its sender has crashed" {
  scene = small_scene(1)
  expect run(Setup { scene, crashes: [Crash { node: 0, tick: 0 }] }).picture is none

  // The request arrives by tick 3, and is answered at once.
  setup = Setup { scene, seed: each(1..=20), crashes: [Crash { node: 0, tick: max_delay + 1 }] }
  expect run(setup).picture == central.assemble(scene).picture
}

test "no result is sent twice when nothing is lost" {
  traffic = run(Setup { scene: small_scene(each(1, 6, 17, 32)), seed: each(1..=3) }).traffic
  expect traffic.bytes_for(:repeats) == 0
}

test "the busiest machine is sent much less than central assembly sends to its one" {
  scene = Scene.built_in(width: 40, height: 20, slices: each(15, 16))
  expect 2 * run(Setup { scene }).traffic.busiest_bytes()
    < central.assemble(scene).traffic.busiest_bytes()
}

test "a recording is of the same run that the simulation makes" {
  scene = small_scene(each(3, 8))
  crashes = List.filled_by(each(0, 2, scene.slices), node => Crash { node, tick: 3 * node })
  setup = Setup { scene, seed: each(1, 2), loss: each(0, 50), patience: 2, crashes }
  outcome = run(setup)
  recorded = recording.record(setup)
  expect outcome.events == recorded.events()
  expect outcome.picture == recorded.picture and outcome.last_tick == recorded.last_tick
}

// Runs to the end, checks the picture, and lists the work that was done while a survivor held a
// result that covers it.
fn audited(setup: Setup) -> List<audit.Repeat> {
  recorded = recording.record(setup)
  outcome = run(setup)
  if outcome.picture is some(picture) {
    expect picture == central.assemble(setup.scene).picture
  } else {
    expect Set.of(setup.crashes.map(crash => crash.node)).size == setup.scene.slices
  }

  expect recorded.events() == outcome.events
  audit.repeated_work(setup.scene, recorded)
}

// With this much, no live node is given up on at the losses that are used below.
const ample_patience = 30

type FewNodes = Int where 1 <= it <= 12
type LightLoss = Int where 0 <= it <= 30

// A crash comes early in the swap, or around the time of the first, second or third recovery.
data PlannedCrash { node: u8, wave: Wave, delay: Delay }
type Wave = Int where 0 <= it <= 3
type Delay = Int where 0 <= it <= 20

test "whatever crashes, the picture is right and nothing that survives is made again" (
  slices: FewNodes,
  planned: List<PlannedCrash>,
  loss: LightLoss,
  seed: u16,
) {
  scene = small_scene(slices)
  crashes = planned.map(plan => Crash {
    node: plan.node % slices,
    tick: plan.wave * ample_patience * retry_after + plan.delay,
  })

  expect audited(Setup { scene, seed, loss, patience: ample_patience, crashes }) == []
}

test "nothing that survives is made again, whichever two of five nodes crash" {
  scene = small_scene(5)
  first = Crash { node: each(0..5), tick: each(0, 3, 6) }
  second = Crash { node: each(0..5), tick: each(4, 23, 27) }
  expect audited(Setup { scene, patience: 2, crashes: [first, second] }) == []
}

test "nothing that survives is made again on a large farm, whether few nodes crash or most" {
  scene = Scene.built_in(width: each(5, 31), height: 7, slices: each(37, 100, 257))
  victims_in_ten = each(1, 5, 9)

  // With nothing lost, a live node always answers in time. The crashes go on through the recovery.
  crashes = List
    .filled_by(scene.slices, node => Crash { node, tick: node * 13 % 71 })
    .filter(crash => crash.node * 7 % 10 < victims_in_ten)
  expect audited(Setup { scene, patience: 1, crashes }) == []
}

type ManyNodes = Int where 1 <= it <= 40
type HeavyLoss = Int where 0 <= it <= 70
type ShortPatience = Int where 1 <= it <= 3
type NarrowWidth = Int where 1 <= it <= 20

test "work is only repeated if its holder was taken for crashed, or it was taken from its maker" (
  slices: ManyNodes,
  width: NarrowWidth,
  planned: List<PlannedCrash>,
  loss: HeavyLoss,
  patience: ShortPatience,
  seed: u16,
) {
  crashes = planned.map(plan => Crash {
    node: plan.node % slices,
    tick: plan.wave * patience * retry_after + plan.delay,
  })

  setup = Setup { scene: Scene.built_in(width, height: 3, slices), seed, loss, patience, crashes }
  expect audited(setup).filter(repeat => not repeat.is_excused()) == []
}

test "a node that was taken for crashed carries on, even where its stand-in got there first" {
  // Node 2 is standing in for node 1 when the display gives up on it too, and turns to node 0.
  scene = Scene.built_in(width: 8, height: 4, slices: 3)
  setup = Setup { scene, seed: 5, loss: 30, patience: 2, crashes: [Crash { node: 1, tick: 4 }] }
  repeats = audited(setup)
  expect repeats.map(repeat => (repeat.maker, repeat.holder)) == [(2, 0), (2, 0), (2, 0)]
  expect repeats.all(repeat => repeat.was_taken_from_maker and not repeat.was_holder_given_up_on)
}

test "a node that the display passed over may repeat the work when it's asked after all" {
  // Node 0's strip falls to node 1, but the display has given up on it, and asks node 2 until it
  // hears from node 1 again.
  scene = Scene.built_in(width: 8, height: 1, slices: 3)
  setup = Setup { scene, seed: 12, loss: 30, patience: 2, crashes: [Crash { node: 0, tick: 4 }] }
  repeats = audited(setup).filter(repeat => not repeat.was_holder_given_up_on)
  expect repeats.map(repeat => (repeat.maker, repeat.holder)) == [(1, 2)]
  expect repeats[0].was_taken_from_maker
}

test "a node finishes work that was taken from it, even once it's been sent a strip that has it" {
  scene = Scene.built_in(width: 8, height: 2, slices: 5)
  repeats = audited(Setup { scene, seed: 139, loss: 30, patience: 1 })
  expect repeats.any(repeat => repeat.maker == repeat.holder)
  expect repeats.all(repeat => repeat.is_excused())
}

test "a node that crashes in mid-swap has only its kept half rendered again" {
  // By tick 3, node 3 has sent pixels 0-15 of its slice to node 2, where they survive.
  scene = Scene.built_in(width: 8, height: 4, slices: 4)
  events = run(Setup { scene, seed: 1, crashes: [Crash { node: 3, tick: 4 }] }).events
  repairs = events.filter_map(event => match event.action {
    :rebuilt(share) => "rebuilt {share.block.depths} of {share.block.region}"
    :reused(share) => "reused {share.block.depths} of {share.block.region} from {share.owner}"
    else => none
  })

  expect repairs == [
    // Node 1 needed this quarter for the second round.
    "rebuilt 3 of 16-23",
    "reused 2 of 16-23 from 2",
    "rebuilt 2-3 of 16-23",
    // Node 0 makes node 3's strip for the display.
    "rebuilt 3 of 24-31",
    "reused 2 of 24-31 from 2",
    "rebuilt 2-3 of 24-31",
    "reused 0-1 of 24-31 from 1",
    "rebuilt 0-3 of 24-31",
  ]
}
