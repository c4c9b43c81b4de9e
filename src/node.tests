import ./span { Span }
import ./turn { Action }

const two_slices = Scene.built_in(width: 8, height: 4, slices: 2)

// The half of node 0's slice that node 1 merges.
const partners_half = Block {
  depths: Span { start: 0, end: 1 },
  region: Span { start: 16, end: 32 },
}

fn ask() -> Envelope {
  Envelope { from: :node(1), to: :node(0), message: :ask(partners_half) }
}

fn pieces_sent(turn: Turn) -> Int { turn.outbox.count(envelope => envelope.message is :piece(_)) }

test "a piece is sent again only when the first copy must have been lost" {
  var node = Node.new(two_slices, 0, patience: 2)
  expect pieces_sent(node.step(1, [ask(), ask()])) == 1
  expect pieces_sent(node.step(1 + round_trip, [ask()])) == 0
  expect pieces_sent(node.step(2 + round_trip, [ask()])) == 1
}

test "a node that can't answer yet says that it's alive" {
  var node = Node.new(two_slices, 0, patience: 2)
  strip = Block { depths: two_slices.depths(), region: Span { start: 0, end: 16 } }
  turn = node.step(1, [Envelope { from: :display, to: :node(0), message: :ask(strip) }])
  expect turn.outbox.has(Envelope { from: :node(0), to: :display, message: :alive })
}

test "a node whose partner is silent renders only the half of its slice that it needs" {
  var node = Node.new(two_slices, 0, patience: 2), actions = List<Action>()
  for now in 0..50 {
    actions.append(node.step(now, []).events.map(event => event.action))
  }

  region = Span { start: 0, end: 16 }
  expect actions[1..] == [
    :gave_up_on(1),
    :rebuilt(Share { owner: 1, block: Block { depths: Span { start: 1, end: 2 }, region } }),
    :made(Block { depths: two_slices.depths(), region }),
  ]
}
