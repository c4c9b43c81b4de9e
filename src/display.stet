// The rules of the machine that shows the picture. It asks each node for its finished strip. If
// that node is missing, it asks the next one that isn't, which then stands in for it.
import ./message { Envelope, Tick }
import ./requests { Patience, Requests }
import ./scene { Scene }
import ./schedule { NodeId, Share }
import ./span { Block }
import ./strip { Strip }
import ./turn { Turn }

pub type Display {
  pub readonly scene: Scene,
  awaited: List<Share>,
  strips: Map<Size, Strip>,  // The key is a strip's first pixel.
  requests: Requests,
}

pub fn Display.new(scene: Scene, patience: Patience) -> Display {
  awaited = schedule.shares(scene, Block { depths: scene.depths(), region: scene.pixels() })
  Display { scene, awaited, strips: Map(), requests: Requests.new(patience) }
}

pub fn Display.step(edit self, now: Tick, take inbox: List<Envelope>) -> Turn {
  var turn = Turn { now, actor: :display }
  for envelope in take inbox { @receive(envelope, edit turn) }

  @awaited.retain(share => not @strips.has(share.block.region.start))
  for share in @awaited {
    match @supplier(share.owner) {
      some(node) => @requests.pursue(node, share.block, edit turn)
      // Some may only have been unlucky, and there's nobody else to ask.
      none => @requests.forget()
    }
  }

  turn
}

fn Display.supplier(self, owner: NodeId) -> NodeId? {
  for offset in 0..@scene.slices {
    node = (owner + offset) % @scene.slices
    if not @requests.is_missing(node) { return node }
  }

  none
}

fn Display.receive(edit self, take envelope: Envelope, edit turn: Turn) {
  if envelope.from is :node(sender) { @requests.hear_from(sender, edit turn) }
  match take envelope.message {
    :strip(found) => @strips[found.region.start] = found
    :alive => {}
    :ask(_) | :piece(_) => panic("the display does no compositing")
  }
}

// The whole picture, once every strip has come.
pub fn Display.picture(self) -> Strip? {
  claim if result is some(whole) { whole.scene == @scene and whole.region == @scene.pixels() }

  if not @awaited.is_empty() { return none }
  var whole = Strip.empty(@scene)
  while whole.region.end != @scene.pixels().end { whole.extend(@strips[whole.region.end]) }

  whole
}
