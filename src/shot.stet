// A studio's own shot: images that are placed in a frame, each at its own distance. The frame
// itself is the Scene's.
import ./count { Count }
import ./distance { Distance }
import ./extent { Extent }
import ./texel { Texel }

// A fill together with its matte, row by row.
pub data Cutout { width: Size, height: Size, texels: List<Texel> }
  where texels.size == width * height

// Many layers may share one cutout.
pub data Layer { distance: Distance, fill_name: Text, cutout: Frozen<Cutout>, left: Int, top: Int }

pub fn Layer.columns(self) -> Extent { Extent { start: @left, length: @cutout.width } }

pub fn Layer.rows(self) -> Extent { Extent { start: @top, length: @cutout.height } }

// Where its image doesn't reach, a layer is empty.
pub fn Layer.texel_at(self, x: Size, y: Size) -> Texel {
  claim never panics

  if not (@columns().has(x) and @rows().has(y)) { return :outside }
  @cutout.texels[(y - @top) * @cutout.width + (x - @left)]
}

// Rendering picks layers out over and over, so they're frozen to be cheap to copy.
pub type Shot { pub readonly layers: List<Frozen<Layer>> }
  claim 1 <= @layers.size <= 65_535

  // The nearest is first, and no two are at the same distance.
  claim every i in 1..@layers.size { @layers[i - 1].distance < @layers[i].distance }

pub spec fn has_no_tie(layers: [Frozen<Layer>]) -> Bool {
  layers.all_distinct(layer => layer.distance)
}

pub fn Shot.new(layers: [Frozen<Layer>]) -> Shot {
  require Count.of(layers.size) is not none
  proved require has_no_tie(layers)
  claim is_permutation(result.layers, layers)

  Shot { layers: layers.sorted_by(layer => layer.distance) }
}

pub proof fn order_of_lines_is_ignored(a: List<Frozen<Layer>>, b: List<Frozen<Layer>>) {
  require 1 <= a.size <= 65_535, has_no_tie(a), is_permutation(a, b)
  claim Shot.new(a) == Shot.new(b)
}

// The layers of the slice at `depth`, when the shot is cut into `slices`. There may be none.
pub fn Shot.slice(self, depth: Size, slices: Count) -> [Frozen<Layer>] {
  require depth < slices

  @layers[depth * @layers.size / slices..(depth + 1) * @layers.size / slices]
}
