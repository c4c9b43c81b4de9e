// What the machines say to each other, and what they may assume about time.
import ./piece { Piece }
import ./schedule { NodeId }
import ./span { Block }
import ./strip { Strip }

pub type Tick = Size

// A message that isn't lost takes from 1 to this many ticks.
pub const max_delay = 3

pub const round_trip = 2 * max_delay

// A request is repeated this often until it's met. That's long enough for a repeat to arrive more
// than a round trip after a prompt answer was sent, which tells the node that its answer was lost.
pub const retry_after = round_trip + max_delay + 1

pub type Address = node(NodeId) | display

pub type Message =
  | ask(Block)    // Send me this as soon as you have it.
  | alive         // I have nothing to send you yet, but don't give up on me.
  | piece(Piece)  // The answer to a node.
  | strip(Strip)  // The answer to the display.

pub data Envelope { from: Address, to: Address, message: Message }
