// What the nodes are to render. Every node knows all of it.
import ./count { Count }
import ./frame { Frame }
import ./shot { Shot }
import ./span { Span }

// The built-in scene is rendered by built_in.stet, and a shot by stack.stet.
pub type Source = built_in | shot(Frozen<Shot>)

// There's a slice for each node. A slice's number is its depth, and depth 0 is the nearest.
pub data Scene { frame: Frame, slices: Count, source: Source }

pub fn Scene.built_in(width: Count, height: Count, slices: Count) -> Scene {
  Scene { frame: Frame { width, height }, slices, source: :built_in }
}

pub fn Scene.of_shot(frame: Frame, take shot: Shot, slices: Count) -> Scene {
  Scene { frame, slices, source: :shot(Frozen.of(shot)) }
}

pub fn Scene.pixels(self) -> Span { @frame.pixels() }

pub fn Scene.depths(self) -> Span { Span { start: 0, end: @slices } }

// Whether rendering this slice merges layers. The built-in scene's slices are each drawn flat.
pub fn Scene.has_several_layers_at(self, depth: Size) -> Bool {
  match @source {
    :built_in => false
    :shot(shot) => shot.slice(depth, @slices).size > 1
  }
}
