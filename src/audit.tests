// Audits a recording for work that was done twice. It keeps its own ledger of what each node has
// been handed or has made, so a result that a node throws away still counts as surviving. The
// nodes' shelves and messages then have to agree with the ledger, which shows up any work that they
// didn't note.
import ./message { Address }
import ./recording { Activity, Recording }
import ./scene { Scene }
import ./schedule { NodeId, Share }
import ./span { Block, Span }
import ./turn { Action, Turn }

// A node rendered or merged `made` while a survivor held a result that covers some of it.
pub data Repeat {
  maker: NodeId,
  made: Block,
  holder: NodeId,
  held: Block,
  was_holder_given_up_on: Bool,
  was_taken_from_maker: Bool,  // This is about every pixel that was repeated.
}

// The two exceptions to the rule on reuse. Being taken for crashed doesn't excuse a node from
// looking on its own shelf.
pub fn Repeat.is_excused(self) -> Bool {
  (@was_holder_given_up_on and @holder != @maker) or @was_taken_from_maker
}

data Holding { holder: NodeId, region: Span }

type Ledger {
  scene: Scene,
  by_depths: Map<Span, List<Holding>> = Map(),  // Only what the survivors have.
  given_up_on: Set<NodeId> = Set(),
  missing: Set<(Address, NodeId)> = Set(),  // Who takes whom for crashed at present.
  taken_from: Map<NodeId, Set<Block>> = Map(),
  repeats: List<Repeat> = [],
}

fn Ledger.add(edit self, holder: NodeId, block: Block) {
  @by_depths.get_or_insert(block.depths, []).push_unique(Holding { holder, region: block.region })
}

fn Ledger.has(self, holder: NodeId, block: Block) -> Bool {
  holdings = @by_depths.get(block.depths) else return false
  own = holdings.filter(holding => holding.holder == holder)
  every pixel in block.region.start..block.region.end {
    own.any(holding => holding.region.has(pixel))
  }
}

// Whether a node has what it takes to make a block: nothing for one slice, or else two adjoining
// ranges of depths.
fn Ledger.has_inputs(self, holder: NodeId, block: Block) -> Bool {
  (start, end) = (block.depths.start, block.depths.end)
  end == start + 1 or any middle in start + 1..end {
    @has(holder, Block { ..block, depths: Span { start, end: middle } })
      and @has(holder, Block { ..block, depths: Span { start: middle, end } })
  }
}

// A machine can only take work away from a node that it takes for crashed at the time.
fn Ledger.take_away(edit self, taker: Address, share: Share) {
  if @missing.has((taker, share.owner)) {
    @taken_from.get_or_insert(share.owner, Set()).add(share.block)
  }
}

// The group that `half` is merged into, among those that `whole` is divided into.
fn merged_into(whole: Span, half: Span) -> Span {
  (near, far) = schedule.halves(whole)
  side = if near.contains(half) { near } else { far }
  if side == half { whole } else { merged_into(side, half) }
}

// A node that fetches or rebuilds a block has taken over the larger ones that it goes into, up to
// one of its own.
fn Ledger.enter_need(edit self, taker: NodeId, block: Block) {
  if block.depths == @scene.depths() { return }
  larger = Block { ..block, depths: merged_into(@scene.depths(), block.depths) }
  for share in schedule.shares(@scene, larger) {
    if share.owner == taker { continue }
    @take_away(:node(taker), share)
    @enter_need(taker, share.block)
  }
}

// The display takes a strip away from each node that's in line for it before the one that it asks.
fn Ledger.enter_strip_request(edit self, asked: NodeId, strip: Block) {
  var owner = schedule.shares(@scene, strip)[0].owner
  while owner != asked {
    @take_away(:display, Share { owner, block: strip })
    owner = (owner + 1) % @scene.slices
  }
}

// Whether all of this work goes into blocks that were taken away from the node.
fn Ledger.was_taken_from(self, node: NodeId, work: Block) -> Bool {
  taken = @taken_from.get(node) else return false
  every pixel in work.region.start..work.region.end {
    taken.any(block => block.depths.contains(work.depths) and block.region.has(pixel))
  }
}

fn Ledger.enter_work(edit self, maker: NodeId, made: Block) {
  expect @has_inputs(maker, made)
  for depths, holdings in @by_depths {
    if depths.start > made.depths.start or depths.end < made.depths.end { continue }
    for holding in holdings {
      start = max(holding.region.start, made.region.start)
      end = min(holding.region.end, made.region.end)
      if end <= start { continue }

      @repeats.push(Repeat {
        maker,
        made,
        holder: holding.holder,
        held: Block { depths, region: holding.region },
        was_holder_given_up_on: @given_up_on.has(holding.holder),
        was_taken_from_maker: @was_taken_from(maker, Block { ..made, region: Span { start, end } }),
      })
    }
  }

  @add(maker, made)
}

fn Ledger.enter_takeovers(edit self, turn: Turn) {
  for event in turn.events {
    if event.action is :heard_again(node) { @missing.swap_remove((turn.actor, node)) }
    if event.action is :gave_up_on(silent) {
      @given_up_on.add(silent)
      @missing.add((turn.actor, silent))
    }

    if event.action is :rebuilt(share) and turn.actor is :node(taker) {
      @take_away(turn.actor, share)
      @enter_need(taker, share.block)
    }
  }

  for envelope in turn.outbox {
    (:ask(block), :node(asked)) = (envelope.message, envelope.to) else continue
    match turn.actor {
      :node(taker) => @enter_need(taker, block)
      :display => @enter_strip_request(asked, block)
    }
  }
}

fn Ledger.enter(edit self, activity: Activity) {
  @enter_takeovers(activity.turn)
  :node(id) = activity.turn.actor else return
  for envelope in activity.inbox {
    if envelope.message is :piece(piece) { @add(id, piece.block) }
  }

  for event in activity.turn.events {
    match event.action {
      :made(block) => @enter_work(id, block)
      :rebuilt(share) => @enter_work(id, share.block)
      :reused(share) => expect @has(id, share.block)
      :crashed(_) => for _, edit holdings in @by_depths {
        holdings.retain(holding => holding.holder != id)
      }
      :gave_up_on(_) | :heard_again(_) => {}
    }
  }

  for envelope in activity.turn.outbox {
    match envelope.message {
      :piece(piece) => expect @has(id, piece.block)
      :strip(strip) => expect @has(id, Block { depths: strip.scene.depths(), region: strip.region })
      :ask(_) | :alive => {}
    }
  }
}

// Nothing was thrown away, and nothing came from nowhere.
fn Ledger.expect_on_shelves(self, run: Recording) {
  for depths, holdings in @by_depths {
    for holding in holdings {
      expect run.nodes[holding.holder]?.shelf.has(Block { depths, region: holding.region }) == true
    }
  }

  for id, slot in run.nodes {
    for block in slot?.shelf.blocks() else [] { expect @has(id, block) }
  }
}

pub fn repeated_work(scene: Scene, run: Recording) -> List<Repeat> {
  var ledger = Ledger { scene }
  for activity in run.activities { ledger.enter(activity) }
  ledger.expect_on_shelves(run)
  ledger.repeats
}

fn Ledger.enter_actions(edit self, actor: Address, actions: [Action]) {
  var turn = Turn { now: 0, actor }
  for action in actions { turn.note(action) }
  @enter(Activity { inbox: [], turn })
}

test "a node that was taken for crashed is only excused the work that was taken from it" {
  // Node 0 stands in for nodes 1 and 2, on pixels that are its own in every round.
  region = Span { start: 0, end: 2 }
  own = Share { owner: 1, block: Block { depths: Span { start: 1, end: 2 }, region } }
  other = Share { owner: 2, block: Block { depths: Span { start: 2, end: 3 }, region } }
  var ledger = Ledger { scene: Scene.built_in(width: 8, height: 1, slices: 4) }
  ledger.enter_actions(:node(0), [:gave_up_on(1), :gave_up_on(2), :rebuilt(own), :rebuilt(other)])

  // Node 3 has the rest of node 1's slice, though it never gave up on node 1.
  rest = Block { ..own.block, region: Span { start: 2, end: 8 } }
  ledger.enter_actions(:node(3), [:rebuilt(Share { owner: 1, block: rest })])

  ledger.enter_actions(:node(1), [:made(own.block), :rebuilt(other), :made(rest)])
  expect ledger.repeats.map(repeat => repeat.is_excused()) == [true, false, false]
}
