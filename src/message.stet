// What the machines say to each other, and what they may assume about time.
import ./piece { Piece }
import ./schedule { NodeId }
import ./span { Block }
import ./strip { Strip }

pub type Tick = Size

// A message that isn't lost takes from 1 to this many ticks.
pub const max_delay = 3

pub type Address = node(NodeId) | display

pub type Message =
  | ask(Block)    // Send me this as soon as you have it.
  | piece(Piece)  // The answer to a node.
  | strip(Strip)  // The answer to the display.

pub data Envelope { from: Address, to: Address, message: Message }
