// Central assembly, which the swap is compared with: every node sends its whole layer to one
// machine, which merges them in order. Nothing is lost, and nothing crashes.
import ./message { Envelope }
import ./piece { Piece }
import ./scene { Scene }
import ./span { Block, Span }
import ./strip { Strip }
import ./traffic { Traffic }

pub data Assembly { picture: Strip, traffic: Traffic }

fn send_layer(frame: Scene, depth: Size, edit traffic: Traffic) -> Piece {
  depths = Span { start: depth, end: depth + 1 }
  layer = Piece.render(frame, Block { depths, region: frame.pixels() })
  traffic.count(Envelope { from: :node(depth), to: :display, message: :piece(layer) })
  layer
}

pub fn assemble(frame: Scene) -> Assembly {
  var traffic = Traffic.new()
  var merged = send_layer(frame, 0, edit traffic)
  for depth in 1..frame.layers { merged = merged.over(send_layer(frame, depth, edit traffic)) }

  Assembly { picture: Strip.finish(merged), traffic }
}
