// These tests read the printed report back, and compare it with a recording of the same run.
import ./central
import ./crash { Crash }
import ./fixtures { render_slice }
import ./message { Envelope }
import ./recording
import ./schedule { Share }
import ./simulation { Setup }
import ./span { Span }
import ./wire

fn printed(setup: Setup) -> Text {
  full_text(setup.scene, simulation.run(setup), central.assemble(setup.scene))
}

// The lines of a section, without its title and its column headings.
fn rows_of(report: Str, title: Str) -> List<Str> {
  sections = report.lines().split_where(line => line.is_empty())
  section = sections.first_where(lines => lines[0] == title) else return []
  copy section[2..]
}

fn number_in(word: Str) -> Size {
  Size(word.replace(",", "").to_int() else panic("it's a number"))
}

fn span_in(word: Str) -> Span {
  (first, last) = word.cut('-')
  Span { start: number_in(first), end: number_in(last else first) + 1 }
}

data Delivery { from: Address, to: Address, block: Block }

data PrintedMerge { round: Int, node: NodeId, block: Block, tick: Tick?, expected: List<Delivery> }

// Reads a row such as "2  2  0-1 over 2  48-95  7  48-71 from node 0, 72-95 from node 1".
fn merge_in(row: Str) -> PrintedMerge {
  words = row.words().list()
  node = number_in(words[1])
  (near, far) = (span_in(words[2]), span_in(words[4]))
  expect near.end == far.start

  var expected = List<Delivery>()
  for phrase in words[7..].chunks(4) {
    sender = number_in(phrase[3])
    block = Block { depths: if near.has(sender) { near } else { far }, region: span_in(phrase[0]) }
    expected.push(Delivery { from: :node(sender), to: :node(node), block })
  }

  PrintedMerge {
    round: number_in(words[0]),
    node,
    block: Block { depths: Span { start: near.start, end: far.end }, region: span_in(words[5]) },
    tick: if words[6] == "never" { none } else { number_in(words[6]) },
    expected,
  }
}

fn delivery_in(envelope: Envelope) -> Delivery? {
  :piece(piece) = envelope.message else return none
  Delivery { from: envelope.from, to: envelope.to, block: piece.block }
}

test "the schedule expects exactly the pieces that are sent, and merges after they arrive" {
  (width, height) = each((3, 1), (13, 7))
  scene = Scene.built_in(width, height, slices: each(2, 3, 5, 6, 7, 8, 11, 21, 40))
  setup = Setup { scene, loss: each(0, 20), patience: 30 }
  run = recording.record(setup)
  merges = rows_of(printed(setup), "Exchange schedule").map(row => merge_in(row))

  expected = merges.flat_map(merge => merge.expected)
  sent = Set.of(run.sent().filter_map(envelope => delivery_in(envelope)))
  expect Set.of(expected) == sent and expected.size == sent.size

  var arrived_at = Map<Delivery, Tick>()
  for activity in run.activities {
    for delivery in activity.inbox.filter_map(envelope => delivery_in(envelope)) {
      _ = arrived_at.get_or_insert(delivery, activity.turn.now)
    }
  }

  for merge in merges {
    tick = merge.tick else panic("nobody crashed")
    expect merge.expected.all(delivery => arrived_at[delivery] <= tick)
  }
}

test "the schedule has each merge that was done, in its round and at its tick" {
  scene = Scene.built_in(width: 13, height: 7, slices: each(5, 8, 13))
  crashes = if each(false, true) {
    [Crash { node: 1, tick: 0 }, Crash { node: 4, tick: 6 }][..]
  } else {
    []
  }

  setup = Setup { scene, loss: 10, crashes }
  merges = rows_of(printed(setup), "Exchange schedule").map(row => merge_in(row))

  done = recording.record(setup)
    .events()
    .filter(event => { event.action is :made(block) and block.depths.length() > 1 })
  listed = merges.filter_map(merge => some(Event {
    tick: try merge.tick,
    actor: :node(merge.node),
    action: :made(merge.block),
  }))

  expect Set.of(listed) == Set.of(done) and listed.size == done.size
  expect merges.any(merge => merge.tick is none) == not crashes.is_empty()

  expect merges.map(merge => (merge.round, merge.node)).is_sorted()
  for merge in merges {
    expect 1 << (merge.round - 1) < merge.block.depths.length() <= 1 << merge.round
  }
}

// The traffic table's column for these messages, from top to bottom.
fn traffic_column(sent: [Envelope]) -> List<Int> {
  var pieces = 0, strips = 0, repeats = 0, control = 0, by_receiver = Map<Address, Int>()
  for i, envelope in sent {
    size = wire.size_of(envelope.message)
    by_receiver.get_or_insert(envelope.to, 0) += size
    match envelope.message {
      :ask(_) | :alive => control += size
      :piece(_) | :strip(_) if sent[..i].has(envelope) => repeats += size
      :piece(_) => pieces += size
      :strip(_) => strips += size
    }
  }

  total = pieces + strips + repeats + control
  [sent.size, total, pieces, strips, repeats, control, by_receiver.values().max() else 0]
}

fn whole_slices(scene: Scene) -> List<Envelope> {
  List.filled_by(scene.slices, depth => {
    Envelope { from: :node(depth), to: :display, message: :piece(render_slice(scene, depth)) }
  })
}

fn nearest_percent(part: Int, whole: Int) -> Text { "{(100.0 * F64(part) / F64(whole)).round()}%" }

test "the traffic is that of the messages that were sent, including lost ones" {
  scene = Scene.built_in(width: 13, height: 7, slices: each(1, 2, 5, 8, 13))
  crashes = List.filled(each(0, 1), Crash { node: scene.slices / 2, tick: each(0, 5) })
  setup = Setup { scene, loss: each(0, 40), patience: 3, crashes }
  swap = traffic_column(recording.record(setup).sent())
  baseline = traffic_column(whole_slices(scene))

  report = printed(setup)
  rows = rows_of(report, "Traffic")
  cells = rows[..7].map(row => row.words().list().last_items(2).map(word => Int(number_in(word))))
  expect cells.map(pair => pair[0]) == swap
  expect cells.map(pair => pair[1]) == baseline
  expect rows[7].ends_with(
    ": {nearest_percent(swap[1], baseline[1])} of the bytes, "
      + "and {nearest_percent(swap[6], baseline[6])} at the busiest machine."
  )
}

test "the recovery has a row for each departure from the plan, and adds them up" {
  scene = Scene.built_in(width: each(3, 40), height: 2, slices: each(5, 13))
  crashes: List<Crash> = [Crash { node: 1, tick: 2 }, Crash { node: 4, tick: 5 }]
  setup = Setup { scene, loss: each(0, 50), patience: 2, crashes }
  events = recording.record(setup).events().filter(event => event.action is not :made(_))
  report = printed(setup)
  rows = rows_of(report, "Recovery")
  expect rows.size == events.size + 1

  var pixels_rendered = 0
  for i, event in events {
    words = rows[i].words().list()
    expect number_in(words[0]) == event.tick
    :rebuilt(share) | :reused(share) = event.action else continue
    expect event.actor == :node(number_in(words[2]))

    // The depths and the pixels come either side of "of pixels".
    at = words.find("of") else panic("the row names a block")
    expect Block { depths: span_in(words[at - 1]), region: span_in(words[at + 2]) } == share.block
    if words[3] == "renders" { pixels_rendered += share.block.region.length() }
  }

  totals = rows[events.size].words().list()
  expect number_in(totals[1]) == events.count(event => event.action is :reused(_))
  expect number_in(totals[7]) == pixels_rendered
}

test "the recovery tells a crashed node from a live one that was given up on" {
  one_pixel = Block { depths: Span { start: 1, end: 2 }, region: Span { start: 7, end: 8 } }
  section = recovery_section([
    Event { tick: 4, actor: :node(1), action: :crashed(1) },
    Event { tick: 20, actor: :node(0), action: :gave_up_on(1) },
    Event { tick: 20, actor: :display, action: :gave_up_on(2) },
    Event { tick: 21, actor: :node(0), action: :rebuilt(Share { owner: 1, block: one_pixel }) },
    Event { tick: 23, actor: :display, action: :heard_again(2) },
  ])

  expect rows_of(section else "", "Recovery") == [
    "   4  node 1 crashes, losing 1 partial result",
    "  20  node 0 gives up on node 1",
    "  20  the display gives up on node 2, which is in fact alive",
    "  21  node 0 renders depth 1 of pixel 7 in place of node 1",
    "  23  the display hears from node 2 again",
    "Reused 0 surviving partial results, and rendered 1 layer pixel again.",
  ]
}
