// Audits a recording for work that was done twice. It keeps its own ledger of what each node has
// been handed or has made, so a result that a node throws away still counts as surviving. The
// nodes' shelves and messages then have to agree with the ledger, which shows up any work that they
// didn't note.
import ./recording { Activity, Recording }
import ./schedule { NodeId }
import ./span { Block, Span }

// A node rendered or merged `made` while a survivor held a result that covers some of it.
pub data Repeat {
  maker: NodeId,
  made: Block,
  holder: NodeId,
  held: Block,
  was_maker_given_up_on: Bool,
  was_holder_given_up_on: Bool,
}

data Holding { holder: NodeId, region: Span }

type Ledger {
  by_depths: Map<Span, List<Holding>> = Map(),  // Only what the survivors have.
  given_up_on: Set<NodeId> = Set(),
  repeats: List<Repeat> = [],
}

fn Ledger.add(edit self, holder: NodeId, block: Block) {
  @by_depths.get_or_insert(block.depths, []).push_unique(Holding { holder, region: block.region })
}

fn Ledger.has(self, holder: NodeId, block: Block) -> Bool {
  holdings = @by_depths.get(block.depths) else return false
  own = holdings.filter(holding => holding.holder == holder)
  every pixel in block.region.start..block.region.end {
    own.any(holding => holding.region.has(pixel))
  }
}

// Whether a node has what it takes to make a block: nothing for one layer, or else two adjoining
// ranges of depths.
fn Ledger.has_inputs(self, holder: NodeId, block: Block) -> Bool {
  (start, end) = (block.depths.start, block.depths.end)
  end == start + 1 or any middle in start + 1..end {
    @has(holder, Block { ..block, depths: Span { start, end: middle } })
      and @has(holder, Block { ..block, depths: Span { start: middle, end } })
  }
}

fn Ledger.enter_work(edit self, maker: NodeId, made: Block) {
  expect @has_inputs(maker, made)
  for depths, holdings in @by_depths {
    if depths.start > made.depths.start or depths.end < made.depths.end { continue }
    for holding in holdings {
      overlap =
        min(holding.region.end, made.region.end) - max(holding.region.start, made.region.start)
      if overlap <= 0 { continue }

      @repeats.push(Repeat {
        maker,
        made,
        holder: holding.holder,
        held: Block { depths, region: holding.region },
        was_maker_given_up_on: @given_up_on.has(maker),
        was_holder_given_up_on: @given_up_on.has(holding.holder),
      })
    }
  }

  @add(maker, made)
}

fn Ledger.enter(edit self, activity: Activity) {
  for event in activity.turn.events {
    if event.action is :gave_up_on(silent) { @given_up_on.add(silent) }
  }

  :node(id) = activity.turn.actor else return
  for envelope in activity.inbox {
    if envelope.message is :piece(piece) { @add(id, piece.block) }
  }

  for event in activity.turn.events {
    match event.action {
      :made(block) => @enter_work(id, block)
      :rebuilt(share) => @enter_work(id, share.block)
      :reused(share) => expect @has(id, share.block)
      :crashed(_) => for _, edit holdings in @by_depths {
        holdings.retain(holding => holding.holder != id)
      }
      :gave_up_on(_) | :heard_again(_) => {}
    }
  }

  for envelope in activity.turn.outbox {
    match envelope.message {
      :piece(piece) => expect @has(id, piece.block)
      :strip(strip) => expect @has(id, Block { depths: strip.scene.depths(), region: strip.region })
      :ask(_) | :alive => {}
    }
  }
}

// Nothing was thrown away, and nothing came from nowhere.
fn Ledger.expect_on_shelves(self, run: Recording) {
  for depths, holdings in @by_depths {
    for holding in holdings {
      expect run.nodes[holding.holder]?.shelf.has(Block { depths, region: holding.region }) == true
    }
  }

  for id, slot in run.nodes {
    for block in slot?.shelf.blocks() else [] { expect @has(id, block) }
  }
}

pub fn repeated_work(run: Recording) -> List<Repeat> {
  var ledger = Ledger {}
  for activity in run.activities { ledger.enter(activity) }
  ledger.expect_on_shelves(run)
  ledger.repeats
}
