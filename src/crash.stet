// A crash that the user has planned, which is written as NODE@TICK.
import ./message { Tick }
import ./schedule { NodeId }

// The node stops before it acts at this tick. What it has already sent may still arrive.
pub data Crash { node: NodeId, tick: Tick }

pub Crash is Shown {
  fn text(self) -> Text { "{@node}@{@tick}" }
}

pub Crash is FromText {
  misfit = "must be a node and a tick, as in 3@5"

  fn read(text: Str) -> Crash? {
    (node, some(tick)) = text.cut('@') else return none
    Crash { node: try Size.of(try node.to_u64()), tick: try Size.of(try tick.to_u64()) }
  }
}

expect Crash.read("3@5") == Crash { node: 3, tick: 5 }
expect ["3", "3@", "@5", "-1@5", "3@5@7"].all(text => Crash.read(text) is none)
