// Builds the layers and pieces that the tests of several modules start from.
import ./distance { Distance }
import ./piece { Piece }
import ./scene { Scene }
import ./shot { Cutout, Layer }
import ./span { Block, Span }

pub fn layer_of(cutout: Cutout, distance: Size, left: Int, top: Int) -> Frozen<Layer> {
  Frozen.of(Layer {
    distance: Distance.read("{distance}") else panic("it's a distance"),
    fill_name: "fill",
    cutout: Frozen.of(cutout),
    left,
    top,
  })
}

// With no region, it's the whole slice.
pub fn render_slice(scene: Scene, depth: Size, region: Span? = none) -> Piece {
  depths = Span { start: depth, end: depth + 1 }
  Piece.render(scene, Block { depths, region: region else scene.pixels() })
}
