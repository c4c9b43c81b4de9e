// What one machine has asked of the nodes, and when to ask again.
import ./message { Tick, retry_after }
import ./schedule { NodeId }
import ./span { Block }

pub type Requests { asked_at: Map<(NodeId, Block), Tick> }

pub fn Requests.new() -> Requests { Requests { asked_at: Map() } }

// Call this at every tick while the block is wanted. It says whether to send a request now.
pub fn Requests.should_ask(edit self, node: NodeId, block: Block, now: Tick) -> Bool {
  if @asked_at.get((node, block)) is some(last) and now < last + retry_after { return false }
  @asked_at[(node, block)] = now
  true
}
