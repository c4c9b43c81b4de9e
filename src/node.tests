import ./span { Span }

const frame = Scene { width: 8, height: 4, layers: 2 }

// The half of node 0's layer that node 1 merges.
const partners_half = Block {
  depths: Span { start: 0, end: 1 },
  region: Span { start: 16, end: 32 },
}

fn ask() -> Envelope {
  Envelope { from: :node(1), to: :node(0), message: :ask(partners_half) }
}

fn pieces_sent(turn: Turn) -> Int { turn.outbox.count(envelope => envelope.message is :piece(_)) }

test "a piece is sent again only when the first copy must have been lost" {
  var node = Node.new(frame, 0)
  expect pieces_sent(node.step(1, [ask(), ask()])) == 1
  expect pieces_sent(node.step(1 + round_trip, [ask()])) == 0
  expect pieces_sent(node.step(2 + round_trip, [ask()])) == 1
}
