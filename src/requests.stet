// What one machine has asked of the nodes.
import ./schedule { NodeId }
import ./span { Block }

pub type Requests { asked: Set<(NodeId, Block)> }

pub fn Requests.new() -> Requests { Requests { asked: Set() } }

// Call this at every tick while the block is wanted. It says whether to send a request now.
pub fn Requests.should_ask(edit self, node: NodeId, block: Block) -> Bool {
  @asked.add((node, block))
}
