// The partial results that one node holds. Nothing is thrown away, since the half of a piece that
// was sent to a partner is needed again if that partner crashes.
import ./piece { Piece }
import ./scene { Scene }
import ./span { Block, Span }

// Each list is in the order of its regions, and none of those is inside another. A node that stands
// in for thousands of others has lists that are too long to scan.
pub type Shelf { pub readonly scene: Scene, by_depths: Map<Span, List<Piece>> }
  claim every depths, pieces in @by_depths {
    is_in_order(pieces) and all_fit(pieces, @scene, depths)
  }

spec fn is_in_order(pieces: [Piece]) -> Bool {
  every j in 0..pieces.size {
    every i in 0..j {
      pieces[i].block.region.start < pieces[j].block.region.start
        and pieces[i].block.region.end < pieces[j].block.region.end
    }
  }
}

spec fn all_fit(pieces: [Piece], scene: Scene, depths: Span) -> Bool {
  every piece in pieces { piece.scene == scene and piece.block.depths == depths }
}

spec fn any_has(pieces: [Piece], pixel: Int) -> Bool {
  any piece in pieces { piece.block.region.start <= pixel < piece.block.region.end }
}

// Whether some piece here has this pixel, through exactly these depths.
pub spec fn Shelf.holds(self, depths: Span, pixel: Int) -> Bool {
  @by_depths.get(depths) is some(pieces) and any_has(pieces, pixel)
}

pub spec fn Shelf.covers(self, block: Block) -> Bool {
  every pixel in block.region.start..block.region.end { @holds(block.depths, pixel) }
}

pub spec fn Shelf.has_all_of(self, earlier: Shelf) -> Bool {
  @scene == earlier.scene and every depths: Span {
    every pixel: Size {
      if earlier.holds(depths, pixel) { @holds(depths, pixel) }
    }
  }
}

// Whether it has the same results of more than this many slices.
pub spec fn Shelf.is_same_beyond(self, earlier: Shelf, slices: Int) -> Bool {
  every depths: Span {
    every pixel: Size {
      if depths.length() > slices { @holds(depths, pixel) == earlier.holds(depths, pixel) }
    }
  }
}

pub fn Shelf.new(scene: Scene) -> Shelf { Shelf { scene, by_depths: Map() } }

// A second copy of something that's already here is dropped.
pub fn Shelf.put(edit self, take piece: Piece) {
  require piece.scene == @scene
  claim @scene == old @scene

  // The shelf gains the piece's pixels, and loses none.
  claim every depths: Span {
    every pixel: Size {
      @holds(depths, pixel)
        == ((old self).holds(depths, pixel)
          or (depths == piece.block.depths and piece.block.region.has(pixel)))
    }
  }

  if @has(piece.block) { return }
  insert_in_order(edit @by_depths.get_or_insert(piece.block.depths, []), piece)
}

// The piece takes the place of any that are inside it.
fn insert_in_order(edit pieces: List<Piece>, take piece: Piece) {
  proved require is_in_order(pieces) and all_fit(pieces, piece.scene, piece.block.depths)
  proved require every held in pieces { not held.block.region.contains(piece.block.region) }
  claim is_in_order(pieces) and all_fit(pieces, piece.scene, piece.block.depths)
  claim every pixel: Size {
    any_has(pieces, pixel) == (any_has(old pieces, pixel) or piece.block.region.has(pixel))
  }

  region = piece.block.region
  at = pieces.partition_point(held => held.block.region.start < region.start)
  while at < pieces.size and region.contains(pieces[at].block.region) {
    invariant is_in_order(pieces) and all_fit(pieces, piece.scene, piece.block.depths)
    invariant every held in pieces { not held.block.region.contains(region) }
    invariant every i, held in pieces { (i < at) == (held.block.region.start < region.start) }
    invariant every pixel: Size {
      region.has(pixel) or any_has(pieces, pixel) == any_has(old pieces, pixel)
    }

    _ = pieces.remove(at)
  }

  pieces.insert(at, piece)
}

// A piece fits if it has exactly these depths, since a slice can't be taken back out of a merge.
fn Shelf.find(self, depths: Span, pixel: Int) -> read Piece? {
  claim (result is not none) == @holds(depths, pixel)
  claim if result is some(piece) {
    piece.scene == @scene and piece.block.depths == depths and piece.block.region.has(pixel)
  }

  claim if result is some(piece) { @covers(piece.block) }

  pieces = try @by_depths.get(depths)
  piece = try pieces.get(pieces.partition_point(held => held.block.region.end <= pixel))
  if piece.block.region.has(pixel) { piece } else { none }
}

// Whether the pieces that are here cover a block between them.
pub fn Shelf.has(self, block: Block) -> Bool {
  claim result == @covers(block)

  var next = block.region.start
  while next < block.region.end {
    piece = @find(block.depths, next) else return false
    next = piece.block.region.end
  }

  true
}

// Cuts and joins pieces to make a block that the shelf has.
pub fn Shelf.get(self, block: Block) -> Piece {
  require block.region.length() > 0
  proved require @covers(block)
  claim never panics
  claim terminates
  claim result.scene == @scene and result.block == block

  var whole = @first_part(block)
  while whole.block.region.end < block.region.end {
    rest = Span { start: whole.block.region.end, end: block.region.end }
    whole.extend(@first_part(Block { ..block, region: rest }))
  }

  whole
}

// As much of the start of a block as one piece has.
fn Shelf.first_part(self, block: Block) -> Piece {
  piece = @find(block.depths, block.region.start) else panic("the shelf has the block")
  piece.crop(Span { ..block.region, end: min(piece.block.region.end, block.region.end) })
}

pub fn Shelf.blocks(self) -> List<Block> {
  var blocks = List<Block>()
  for _, pieces in @by_depths { blocks.append(pieces.map(piece => piece.block)) }
  blocks
}
