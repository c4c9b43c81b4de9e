// What one machine has asked of the nodes, when to ask again, and when to give up on one. Silence
// is the only sign of a crash, so a node that's taken for missing may turn out to be alive.
import ./message { Tick, retry_after }
import ./schedule { NodeId }
import ./span { Block }
import ./turn { Turn }

// How many requests in a row a node may leave unanswered before it's taken for missing.
pub type Patience = Int where it >= 1

pub const default_patience: Patience = 8

// The latest request for a block, and how many have been sent since the node was last heard from.
data Attempt { sent_at: Tick, count: Int }

pub type Requests {
  patience: Patience,
  attempts: Map<(NodeId, Block), Attempt>,
  heard_at: Map<NodeId, Tick>,
  pub readonly missing: Set<NodeId>,
}

pub fn Requests.new(patience: Patience) -> Requests {
  Requests { patience, attempts: Map(), heard_at: Map(), missing: Set() }
}

pub fn Requests.is_missing(self, node: NodeId) -> Bool { @missing.has(node) }

// Starts afresh with every node, as if none had been asked.
pub fn Requests.forget(edit self) {
  @attempts.clear()
  @missing.clear()
}

// Any message from a node shows that it's alive.
pub fn Requests.hear_from(edit self, node: NodeId, edit turn: Turn) {
  @heard_at[node] = turn.now
  if @missing.swap_remove(node) { turn.note(:heard_again(node)) }
}

// Call this at every tick while the block is wanted and the node isn't missing.
pub fn Requests.pursue(edit self, node: NodeId, block: Block, edit turn: Turn) {
  var unanswered = 0
  if @attempts.get((node, block)) is some(last) {
    if turn.now < last.sent_at + retry_after { return }
    was_answered = @heard_at.get(node) is some(heard) and heard > last.sent_at
    if not was_answered { unanswered = last.count }
  }

  if unanswered < @patience {
    @attempts[(node, block)] = Attempt { sent_at: turn.now, count: unanswered + 1 }
    turn.send(:node(node), :ask(block))
  } else if @missing.add(node) {
    turn.note(:gave_up_on(node))
  }
}
