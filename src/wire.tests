// A slow model of how large a message is. It counts the scene's samples, and never looks at the
// pixels that the message holds.
import big { Nat }
import ./message { Message }
import ./scene { Sample, Scene }
import ./span { Block }

// How many bytes it takes to write 255 to the power of `layers`.
fn number_bytes(layers: Int) -> Int {
  var scale = Nat.from_u64(1)
  for _ in 0..layers { scale = scale.mul(Nat.from_u64(255)) }
  (scale.bit_length() + 7) / 8
}

fn samples_at(frame: Scene, block: Block, pixel: Size) -> List<Sample> {
  (near, far) = (block.depths.start, block.depths.end)
  shot = frame.shot else return List.filled_by(far - near, i => frame.sample(near + i, pixel))
  count = shot.layers.size
  shot.layers[near * count / frame.layers..far * count / frame.layers].map(
    layer => layer.sample(pixel % frame.width, pixel / frame.width)
  )
}

fn layers_that_show(frame: Scene, block: Block, pixel: Size) -> Int {
  samples_at(frame, block, pixel).count(sample => sample.opacity > 0)
}

fn block_bytes(frame: Scene, block: Block) -> Int {
  counts = List.filled_by(
    block.region.length(),
    i => layers_that_show(frame, block, block.region.start + i),
  )

  is_one_layer = block.depths.length() == 1 and samples_at(frame, block, 0).size <= 1
  var total = 0
  for run in counts.split_where(layers => layers == 0) {
    if not run.is_empty() { total += 4 }
    for layers in run {
      size = number_bytes(layers)
      prefix = if is_one_layer { 0 } else if size <= 127 { 1 } else { 2 }
      total += prefix + size + size
    }
  }

  total
}

pub fn size_of(message: Message) -> Int {
  match message {
    :ask(_) | :alive => 16
    :piece(piece) => 16 + block_bytes(piece.scene, piece.block)
    :strip(strip) => 16 + strip.region.length()
  }
}
