// The rules that each render node follows. A node knows the scene, the schedule and the messages
// that reach it, and nothing else.
//
// It makes each block that it owns, by asking the owners of the two halves for their pieces and
// merging them. It hands over a block when it's asked, as soon as it has it.
//
// If an owner goes missing, the node that needed its piece stands in for it, for just those pixels.
// It turns to the nodes that supplied the missing one, and does the same for any of them that are
// missing too. So it takes the largest partial results that survive, and renders a slice again only
// where there's none. The nodes never have to agree on who is missing.
import ./message { Address, Envelope, Tick, round_trip }
import ./piece { Piece }
import ./recovery { View, inputs_may_be_sought, share_stays_allowed }
import ./requests { Patience, Requests }
import ./scene { Scene }
import ./schedule { NodeId, Share, is_duty, owns }
import ./shelf { Shelf }
import ./span { Block }
import ./strip { Strip }
import ./turn { Event, Turn }

// A request from another machine.
data Order { caller: Address, block: Block }

pub type Node {
  id: NodeId,
  pub readonly shelf: Shelf,
  duties: List<Block>,  // Those that are left, the earliest round first.
  orders: List<Order>,  // Those that are waiting for their blocks.
  answered_at: Map<Order, Tick>,
  requests: Requests,
  rebuilt: Set<Block>,  // Only for the record of what was reused.
}
  // A node never throws a result away.
  claim every method { @shelf.has_all_of(old @shelf) }
  claim every block in @duties { is_duty(@shelf.scene, @id, block) }

spec fn Node.view(self) -> View {
  View { scene: @shelf.scene, node: @id, missing: @requests.missing }
}

spec fn Node.has_halves_of(self, block: Block) -> Bool {
  if block.depths.length() < 2 { return true }
  (near, far) = schedule.halves(block.depths)
  @shelf.covers(Block { ..block, depths: near }) and @shelf.covers(Block { ..block, depths: far })
}

pub fn Node.new(scene: Scene, id: NodeId, patience: Patience) -> Node {
  Node {
    id,
    shelf: Shelf.new(scene),
    duties: schedule.duties(scene, id),
    orders: [],
    answered_at: Map(),
    requests: Requests.new(patience),
    rebuilt: Set(),
  }
}

pub fn Node.step(edit self, now: Tick, take inbox: List<Envelope>) -> Turn {
  // It keeps each piece that it's sent.
  claim every envelope in inbox {
    if envelope.message is :piece(piece) { @shelf.covers(piece.block) }
  }

  // It renders and merges in one place, so the conditions there cover all of its work.
  claim never uses Piece.render except [Node.make]
  claim never uses Piece.over except [Node.make]

  var turn = Turn { now, actor: :node(@id) }
  callers =
    inbox.filter_map(envelope => if envelope.message is :ask(_) { envelope.from } else { none })
  for envelope in take inbox { @receive(envelope, edit turn) }
  prove every envelope in old inbox {
    if envelope.message is :piece(piece) { @shelf.covers(piece.block) }
  }

  for block in replace(edit @duties, []) {
    inputs = schedule.inputs(@shelf.scene, block)
    proof inputs_may_be_sought(@view(), block, inputs)
    is_ready = @gather(inputs, edit turn)
    if is_ready { @make(@id, block, edit turn) } else { @duties.push(block) }
  }

  // An order is for a block of this node's own, unless the display wants a missing node's strip.
  for order in replace(edit @orders, []) {
    is_ready = if order.block.depths == @shelf.scene.depths() {
      @gather(schedule.shares(@shelf.scene, order.block), edit turn)
    } else {
      @shelf.has(order.block)
    }

    if is_ready { @answer(order, edit turn) } else { @orders.push(order) }
  }

  for caller in callers {
    if not turn.outbox.any(envelope => envelope.to == caller) { turn.send(caller, :alive) }
  }

  turn
}

fn Node.receive(edit self, take envelope: Envelope, edit turn: Turn) {
  if envelope.from is :node(sender) { @requests.hear_from(sender, edit turn) }
  match take envelope.message {
    :ask(block) => @accept(Order { caller: envelope.from, block }, turn.now)
    :alive => {}
    :piece(piece) => @shelf.put(piece)
    :strip(_) => panic("only the display is sent strips")
  }
}

fn Node.accept(edit self, order: Order, now: Tick) {
  // A repeat that may have crossed the answer on the wire doesn't show that the answer was lost.
  if @answered_at.get(order) is some(sent) and now <= sent + round_trip { return }
  @orders.push_unique(order)
}

fn Node.answer(edit self, order: Order, edit turn: Turn) {
  proved require @shelf.covers(order.block)

  @answered_at[order] = turn.now
  found = @shelf.get(order.block)
  turn.send(order.caller, match order.caller {
    :node(_) => :piece(found)
    :display => :strip(Strip.finish(found))
  })
}

// Renders a block, or merges it from the inputs on the shelf. A node does no other compositing.
fn Node.make(edit self, owner: NodeId, block: Block, edit turn: Turn) {
  // It only makes another's block if it hasn't got all of it, and has given up on its owner and on
  // the owners of the larger results that it's needed for (see `View.may_make_pixel`).
  proved require owns(@shelf.scene, owner, block) and @view().may_make(block)
  proved require owner == @id or not @shelf.covers(block)
  proved require @has_halves_of(block)
  claim @view() == old @view()
  claim @shelf.is_same_beyond(old @shelf, block.depths.length())

  // It does one piece of work, which it keeps and notes.
  claim Piece.render.calls.size + Piece.over.calls.size == 1
  claim before Piece.render(_, rendered) { rendered == block }
  claim before Piece.over(front, back) {
    front.block.region == block.region
      and front.block.depths.start == block.depths.start
      and back.block.depths.end == block.depths.end
  }

  claim @shelf.covers(block)
  claim turn.events
    == old turn.events + [
      Event {
        tick: turn.now,
        actor: turn.actor,
        action: if owner == @id { :made(block) } else { :rebuilt(Share { owner, block }) },
      },
    ]

  if block.depths.length() < 2 {
    @shelf.put(Piece.render(@shelf.scene, block))
  } else {
    (near, far) = schedule.halves(block.depths)
    front = @shelf.get(Block { ..block, depths: near })
    back = @shelf.get(Block { ..block, depths: far })
    @shelf.put(front.over(back))
  }

  turn.note(if owner == @id { :made(block) } else { :rebuilt(Share { owner, block }) })
}

// Works toward all of the shares at once. Returns true when they're all on the shelf.
fn Node.gather(edit self, shares: [Share], edit turn: Turn) -> Bool {
  proved require every share in shares { @view().may_seek(share) }
  claim if result {
    every share in shares { @shelf.covers(share.block) }
  }

  claim @view().extends(old @view())
  claim every limit: Size {
    if every share in shares { share.block.depths.length() <= limit } {
      @shelf.is_same_beyond(old @shelf, limit)
    }
  }

  var has_all = true
  for share in shares {
    proof share_stays_allowed(old @view(), @view(), share)
    if not @obtain(share, edit turn) { has_all = false }
  }

  has_all
}

fn Node.obtain(edit self, share: Share, edit turn: Turn) -> Bool {
  proved require @view().may_seek(share)
  claim if result { @shelf.covers(share.block) }
  claim @view().extends(old @view())
  claim @shelf.is_same_beyond(old @shelf, share.block.depths.length())

  if @shelf.has(share.block) { return true }
  if share.owner == @id { return false }  // It's part of a duty that's still waiting.
  if @requests.is_missing(share.owner) { return @stand_in(share, edit turn) }

  @requests.pursue(share.owner, share.block, edit turn)
  false
}

fn Node.stand_in(edit self, share: Share, edit turn: Turn) -> Bool {
  proved require @view().may_seek(share) and @requests.is_missing(share.owner)
  proved require not @shelf.covers(share.block)
  claim if result { @shelf.covers(share.block) }
  claim @view().extends(old @view())
  claim @shelf.is_same_beyond(old @shelf, share.block.depths.length())

  inputs = schedule.inputs(@shelf.scene, share.block)
  proof inputs_may_be_sought(@view(), share.block, inputs)
  if not @gather(inputs, edit turn) { return false }
  proof share_stays_allowed(old @view(), @view(), share)
  prove @shelf.is_same_beyond(old @shelf, share.block.depths.length() - 1)
  prove not @shelf.covers(share.block)

  for input in inputs {
    if not @rebuilt.has(input.block) { turn.note(:reused(input)) }
  }

  @rebuilt.add(share.block)
  @make(share.owner, share.block, edit turn)
  true
}
