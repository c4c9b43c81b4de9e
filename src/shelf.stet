// The partial results that one node holds. Nothing is thrown away, since the half of a piece that
// was sent to a partner is needed again if that partner crashes.
import ./piece { Piece }
import ./scene { Scene }
import ./span { Block, Span }

// Each list is in the order of its regions, and none of those is inside another. A node that stands
// in for thousands of others has lists that are too long to scan.
pub type Shelf { pub readonly frame: Scene, by_depths: Map<Span, List<Piece>> }

pub fn Shelf.new(frame: Scene) -> Shelf { Shelf { frame, by_depths: Map() } }

// A second copy of something that's already here is dropped.
pub fn Shelf.put(edit self, take piece: Piece) {
  require piece.scene == @frame

  if @has(piece.block) { return }

  region = piece.block.region
  edit pieces = @by_depths.get_or_insert(piece.block.depths, [])
  at = pieces.partition_point(held => held.block.region.start < region.start)
  while at < pieces.size and region.contains(pieces[at].block.region) { _ = pieces.remove(at) }
  pieces.insert(at, piece)
}

// A piece fits if it has exactly these depths, since a layer can't be taken back out of a merge.
fn Shelf.find(self, depths: Span, pixel: Int) -> read Piece? {
  pieces = try @by_depths.get(depths)
  piece = try pieces.get(pieces.partition_point(held => held.block.region.end <= pixel))
  fits = piece.scene == @frame and piece.block.depths == depths and piece.block.region.has(pixel)
  if fits { piece } else { none }
}

// Whether the pieces that are here cover a block between them.
pub fn Shelf.has(self, block: Block) -> Bool {
  var next = block.region.start
  while next < block.region.end {
    piece = @find(block.depths, next) else return false
    next = piece.block.region.end
  }

  true
}

// Cuts and joins pieces to make a block that the shelf has.
pub fn Shelf.get(self, block: Block) -> Piece {
  claim result.scene == @frame and result.block == block

  var whole = @first_part(block)
  while whole.block.region.end < block.region.end {
    invariant whole.scene == @frame and whole.block.depths == block.depths
    invariant whole.block.region.start == block.region.start
    invariant whole.block.region.end <= block.region.end

    rest = Span { start: whole.block.region.end, end: block.region.end }
    whole.extend(@first_part(Block { ..block, region: rest }))
  }

  whole
}

// As much of the start of a block as one piece has.
fn Shelf.first_part(self, block: Block) -> Piece {
  piece = @find(block.depths, block.region.start) else panic("the shelf has the block")
  piece.crop(Span { ..block.region, end: min(piece.block.region.end, block.region.end) })
}

pub fn Shelf.blocks(self) -> List<Block> {
  var blocks = List<Block>()
  for _, pieces in @by_depths { blocks.append(pieces.map(piece => piece.block)) }
  blocks
}
