// Central assembly, which the swap is compared with: one machine merges every whole layer.
import ./piece { Piece }
import ./scene { Scene }
import ./span { Block, Span }
import ./strip { Strip }

fn layer(scene: Scene, depth: Size) -> Piece {
  Piece.render(scene, Block {
    depths: Span { start: depth, end: depth + 1 },
    region: scene.pixels(),
  })
}

pub fn assemble(scene: Scene) -> Strip {
  var merged = layer(scene, 0)
  for depth in 1..scene.layers {
    invariant merged.scene == scene
    invariant merged.block
      == Block { depths: Span { start: 0, end: depth }, region: scene.pixels() }

    merged = merged.over(layer(scene, depth))
  }

  Strip.finish(merged)
}
