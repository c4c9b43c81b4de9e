// Partial results. A piece can only be made by rendering, cropping, joining or merging, and each of
// those keeps it right. So no order of messages and crashes can produce a wrong one.
import ./pixel { Pixel, adjoining_ranges_merge, in_depth_order, layer_at }
import ./scene { Scene }
import ./span { Block, Span }
import ./stack

pub type Piece {
  pub readonly scene: Scene,
  pub readonly block: Block,
  pub readonly pixels: List<Pixel>,
}
  claim @pixels.size == @block.region.length()

  // An empty pixel takes no room, however large the region is.
  claim every pixel in @pixels { not pixel.is_empty() }

  // Each pixel has each layer of the piece's depths exactly once, in order.
  claim every i, pixel in @pixels {
    pixel.value()
      == in_depth_order(@scene, @block.region.start + i, @block.depths.start, @block.depths.end)
  }

// Renders a region of one slice.
pub fn Piece.render(scene: Scene, block: Block) -> Piece {
  require block.depths.length() == 1, scene.depths().contains(block.depths)
  require scene.pixels().contains(block.region)
  claim result.scene == scene and result.block == block

  (depth, region) = (block.depths.start, block.region)
  pixels = match scene.shot {
    some(shot) => stack.render(shot.slice(depth, scene.layers), scene.width, region)
    none => List.filled_by(region.length(), i => Pixel.of(scene.sample(depth, region.start + i)))
  }

  Piece { scene, block, pixels }
}

// Merges this piece with the one that's directly behind it.
pub fn Piece.over(self, back: Piece) -> Piece {
  // Only adjoining depth ranges are merged, and the nearer one goes in front.
  proved require @block.depths.end == back.block.depths.start
  proved require @scene == back.scene and @block.region == back.block.region
  claim result.scene == @scene and result.block.region == @block.region
  claim result.block.depths == Span { start: @block.depths.start, end: back.block.depths.end }

  depths = Span { start: @block.depths.start, end: back.block.depths.end }
  var pixels = List<Pixel>()
  for i, pixel in @pixels {
    invariant pixels.size == i
    invariant every done, merged in pixels {
      merged.value() == in_depth_order(@scene, @block.region.start + done, depths.start, depths.end)
    }

    proof adjoining_ranges_merge(
      @scene,
      @block.region.start + i,
      depths.start,
      @block.depths.end,
      depths.end,
    )
    pixels.push(pixel.over(back.pixels[i]))
  }

  Piece { scene: @scene, block: Block { depths, region: @block.region }, pixels }
}

pub fn Piece.crop(self, region: Span) -> Piece {
  require @block.region.contains(region)
  claim result.scene == @scene and result.block == Block { depths: @block.depths, region }

  offset = @block.region.start
  pixels = copy @pixels[region.start - offset..region.end - offset]
  Piece { scene: @scene, block: Block { depths: @block.depths, region }, pixels }
}

// Joins on the piece that continues this one's region, at the same depths.
pub fn Piece.extend(edit self, next: Piece) {
  proved require @scene == next.scene and @block.depths == next.block.depths
  proved require @block.region.end == next.block.region.start
  claim @scene == old @scene and @block.depths == old @block.depths
  claim @block.region == Span { start: old @block.region.start, end: next.block.region.end }

  @pixels.extend(next.pixels)
  @block.region = Span { start: @block.region.start, end: next.block.region.end }
}
