// Finished parts of the picture. Once a pixel has every slice it's rounded to a gray, so the long
// exact numbers never have to travel to the display.
import ./pgm { Image }
import ./picture { in_depth_order }
import ./piece { Piece }
import ./scene { Scene }
import ./span { Span }

pub type Strip {
  pub readonly scene: Scene,
  pub readonly region: Span,
  pub readonly shades: List<u8>,
}
  claim @shades.size == @region.length()

  // Each gray is the single machine's exact result for all the slices, rounded once.
  claim every i, shade in @shades {
    shade == in_depth_order(@scene, @region.start + i, 0, @scene.slices).shade()
  }

pub fn Strip.finish(piece: Piece) -> Strip {
  require piece.block.depths == piece.scene.depths()
  claim result.scene == piece.scene and result.region == piece.block.region

  (region, contents) = (piece.block.region, piece.contents)
  var shades = List.filled(region.length(), u8(0))
  for i, place in contents.places {
    invariant every k, shade in shades {
      shade
        == if i < contents.places.size and region.start + k >= contents.places[i] {
          0
        } else {
          contents.at(region.start + k).shade()
        }
    }

    shades[place - region.start] = contents.pixels[i].shade()
  }

  Strip { scene: piece.scene, region, shades }
}

// The start of a picture, with no pixels yet.
pub fn Strip.empty(scene: Scene) -> Strip {
  Strip { scene, region: Span { start: 0, end: 0 }, shades: [] }
}

pub fn Strip.extend(edit self, next: Strip) {
  require @scene == next.scene and @region.end == next.region.start
  claim @scene == old @scene and @region.start == old @region.start

  @shades.extend(next.shades)
  @region = Span { start: @region.start, end: next.region.end }
}

pub fn Strip.image(self) -> Image {
  require @region == @scene.pixels()

  Image { width: @scene.frame.width, height: @scene.frame.height, grays: @shades }
}

// From dark to light.
const glyphs = " .:-=+*#%@"

// Draws the whole picture inside a border.
pub fn Strip.drawing(self) -> Text {
  require @region == @scene.pixels()

  border = "+{"-".repeat(@scene.frame.width)}+\n"
  var drawing = copy border
  for row in @shades.chunks(@scene.frame.width) {
    drawing.push('|')
    for shade in row { drawing.push(glyphs[Int(shade) * glyphs.size / 256]) }
    drawing.add("|\n")
  }

  drawing + border
}
