// A slow model of how large a message is. For a piece it counts the scene's texels, and never
// looks at the pixels that the message holds.
import big { Nat }
import ./built_in
import ./message { Message }
import ./scene { Scene }
import ./span { Block }
import ./texel { Texel }

// How many bytes it takes to write 255 to the power of `factors`.
fn number_bytes(factors: Int) -> Int {
  var scale = Nat.from_u64(1)
  for _ in 0..factors { scale = scale.mul(Nat.from_u64(255)) }
  (scale.bit_length() + 7) / 8
}

fn texels_at(scene: Scene, block: Block, pixel: Size) -> List<Texel> {
  (near, far) = (block.depths.start, block.depths.end)
  :shot(shot) = scene.source else return List.filled_by(far - near, i => {
    Texel.premultiplied(built_in.slice(near + i, scene.slices).sample(scene.frame, pixel))
  })

  count = shot.layers.size
  shot.layers[near * count / scene.slices..far * count / scene.slices].map(
    layer => layer.texel_at(pixel % scene.frame.width, pixel / scene.frame.width)
  )
}

// How many times 255 goes into the pixel's scale. A straight fill and its matte are both in 255ths.
fn factors_at(scene: Scene, block: Block, pixel: Size) -> Int {
  texels_at(scene, block, pixel).sum(texel => match texel {
    :outside => 0
    :premultiplied(sample) => if sample.opacity > 0 { 1 } else { 0 }
    :straight(paint) => if paint.opacity > 0 { 2 } else { 0 }
  })
}

fn block_bytes(scene: Scene, block: Block) -> Int {
  counts =
    List.filled_by(block.region.length(), i => factors_at(scene, block, block.region.start + i))

  is_one_layer = block.depths.length() == 1 and texels_at(scene, block, 0).size <= 1
  var total = 0
  for run in counts.split_where(factors => factors == 0) {
    if not run.is_empty() { total += 4 }
    for factors in run {
      size = number_bytes(factors)
      prefix = if is_one_layer { 0 } else if size <= 127 { 1 } else { 2 }
      total += prefix + size + size
    }
  }

  total
}

fn grays_bytes(grays: [u8]) -> Int {
  runs = grays.split_where(gray => gray == 0).filter(run => not run.is_empty())
  min(runs.sum(run => 4 + run.size), grays.size)
}

pub fn size_of(message: Message) -> Int {
  match message {
    :ask(_) | :alive => 16
    :piece(piece) => 16 + block_bytes(piece.scene, piece.block)
    :strip(strip) => 16 + grays_bytes(strip.shades)
  }
}
