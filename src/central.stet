// Central assembly, which the swap is compared with: every node sends its whole slice to one
// machine, which merges them in order. Nothing is lost, and nothing crashes.
import ./message { Envelope }
import ./piece { Piece }
import ./scene { Scene }
import ./span { Block, Span }
import ./strip { Strip }
import ./traffic { Traffic }

pub data Assembly { picture: Strip, traffic: Traffic }

fn send_slice(scene: Scene, depth: Size, edit traffic: Traffic) -> Piece {
  depths = Span { start: depth, end: depth + 1 }
  slice = Piece.render(scene, Block { depths, region: scene.pixels() })
  traffic.count(Envelope { from: :node(depth), to: :display, message: :piece(slice) })
  slice
}

// It merges by halves, so that each small slice doesn't cost a pass over all those before it.
fn merge_slices(scene: Scene, depths: Span, edit traffic: Traffic) -> Piece {
  require depths.length() > 0
  claim result.scene == scene and result.block == Block { depths, region: scene.pixels() }

  if depths.length() == 1 { return send_slice(scene, depths.start, edit traffic) }
  middle = depths.start + depths.length() / 2
  front = merge_slices(scene, Span { ..depths, end: middle }, edit traffic)
  front.over(merge_slices(scene, Span { ..depths, start: middle }, edit traffic))
}

pub fn assemble(scene: Scene) -> Assembly {
  var traffic = Traffic.new()
  merged = merge_slices(scene, scene.depths(), edit traffic)
  Assembly { picture: Strip.finish(merged), traffic }
}
