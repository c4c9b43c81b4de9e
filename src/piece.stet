// Partial results. A piece can only be made by rendering, cropping, joining or merging, and each of
// those keeps it right. So no order of messages and crashes can produce a wrong one.
import ./built_in
import ./picture { adjoining_ranges_merge, in_depth_order }
import ./scene { Scene }
import ./span { Block, Span }
import ./sparse { Sparse }
import ./stack

pub type Piece {
  pub readonly scene: Scene,
  pub readonly block: Block,
  pub readonly contents: Sparse,
}
  claim @contents.is_within(@block.region)

  // Each pixel has each slice of the piece's depths exactly once, in order.
  claim every place in @block.region.start..@block.region.end {
    @contents.at(place) == in_depth_order(@scene, place, @block.depths.start, @block.depths.end)
  }

// Renders a region of one slice.
pub fn Piece.render(scene: Scene, block: Block) -> Piece {
  require block.depths.length() == 1, scene.depths().contains(block.depths)
  require scene.pixels().contains(block.region)
  claim result.scene == scene and result.block == block

  (depth, region) = (block.depths.start, block.region)
  contents = match scene.source {
    :built_in => built_in.render(built_in.slice(depth, scene.slices), scene.frame, region)
    :shot(shot) => stack.render(shot.slice(depth, scene.slices), scene.frame.width, region)
  }

  Piece { scene, block, contents }
}

// Merges this piece with the one that's directly behind it.
pub fn Piece.over(self, back: Piece) -> Piece {
  // Only adjoining depth ranges are merged, and the nearer one goes in front.
  proved require @block.depths.end == back.block.depths.start
  proved require @scene == back.scene and @block.region == back.block.region
  claim result.scene == @scene and result.block.region == @block.region
  claim result.block.depths == Span { start: @block.depths.start, end: back.block.depths.end }

  depths = Span { start: @block.depths.start, end: back.block.depths.end }
  region = @block.region
  contents = @contents.over(back.contents)
  prove every place in region.start..region.end {
    contents.at(place) == in_depth_order(@scene, place, depths.start, depths.end)
  } by {
    adjoining_ranges_merge(@scene, place, depths.start, @block.depths.end, depths.end)
  }

  Piece { scene: @scene, block: Block { depths, region }, contents }
}

pub fn Piece.crop(self, region: Span) -> Piece {
  require @block.region.contains(region)
  claim result.scene == @scene and result.block == Block { depths: @block.depths, region }

  block = Block { depths: @block.depths, region }
  Piece { scene: @scene, block, contents: @contents.crop(region) }
}

// Joins on the piece that continues this one's region, at the same depths.
pub fn Piece.extend(edit self, next: Piece) {
  proved require @scene == next.scene and @block.depths == next.block.depths
  proved require @block.region.end == next.block.region.start
  claim @scene == old @scene and @block.depths == old @block.depths
  claim @block.region == Span { start: old @block.region.start, end: next.block.region.end }

  @contents.extend(next.contents)
  @block.region = Span { start: @block.region.start, end: next.block.region.end }
}
