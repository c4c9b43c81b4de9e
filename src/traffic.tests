import ./scene { Scene }
import ./span { Span }
import ./strip { Strip }

// The top row of this frame begins with empty sky, and its bottom row has mist in both layers.
const frame = Scene { width: 10, height: 20, layers: 2 }
const sky = Span { start: 0, end: 1 }
const ground = Span { start: 190, end: 200 }

fn layer(depth: Size, region: Span) -> Piece {
  Piece.render(frame, Block { depths: Span { start: depth, end: depth + 1 }, region })
}

test "an empty region costs only a header, and exact numbers grow as layers are merged" {
  expect bytes_of(:piece(layer(0, sky))) == 16
  expect bytes_of(:piece(layer(0, ground))) == 16 + 4 + 10 * 2

  merged = layer(0, ground).over(layer(1, ground))
  expect bytes_of(:piece(merged)) == 16 + 4 + 10 * 5
  expect bytes_of(:strip(Strip.finish(merged))) == 16 + 10
}

test "a second copy counts as a repeat, and the busiest receiver is found" {
  var traffic = Traffic.new()
  for receiver in [1, 1, 2] {
    traffic.count(Envelope {
      from: :node(0),
      to: :node(receiver),
      message: :piece(layer(0, ground)),
    })
  }

  traffic.count(Envelope { from: :node(0), to: :display, message: :alive })
  expect Purpose.all.map(purpose => traffic.bytes_for(purpose)) == [80, 0, 40, 16]
  expect (traffic.messages, traffic.total_bytes(), traffic.busiest_bytes()) == (4, 136, 80)
}
