// The rules of the machine that shows the picture. It asks each node for its finished strip.
import ./message { Envelope, Tick }
import ./requests { Requests }
import ./scene { Scene }
import ./schedule { Share }
import ./span { Block }
import ./strip { Strip }
import ./turn { Turn }

pub type Display {
  pub readonly frame: Scene,
  awaited: List<Share>,
  strips: Map<Size, Strip>,  // The key is a strip's first pixel.
  requests: Requests,
}

pub fn Display.new(frame: Scene) -> Display {
  awaited = schedule.shares(frame, Block { depths: frame.depths(), region: frame.pixels() })
  Display { frame, awaited, strips: Map(), requests: Requests.new() }
}

pub fn Display.step(edit self, now: Tick, take inbox: List<Envelope>) -> Turn {
  var turn = Turn { now, actor: :display }
  for envelope in take inbox { @receive(envelope) }

  @awaited.retain(share => not @strips.has(share.block.region.start))
  for share in @awaited {
    if @requests.should_ask(share.owner, share.block, now) {
      turn.send(:node(share.owner), :ask(share.block))
    }
  }

  turn
}

fn Display.receive(edit self, take envelope: Envelope) {
  match take envelope.message {
    :strip(found) => @strips[found.region.start] = found
    :ask(_) | :piece(_) => panic("the display does no compositing")
  }
}

// The whole picture, once every strip has come.
pub fn Display.picture(self) -> Strip? {
  claim if result is some(whole) { whole.scene == @frame and whole.region == @frame.pixels() }

  if not @awaited.is_empty() { return none }
  var whole = Strip.empty(@frame)
  while whole.region.end != @frame.pixels().end {
    invariant whole.scene == @frame and whole.region.start == 0

    whole.extend(@strips[whole.region.end])
  }

  whole
}
