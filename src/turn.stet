// What a machine does in one tick. The rules only fill this in, and never touch the network.
import ./message { Address, Envelope, Message, Tick }
import ./schedule { NodeId, Share }
import ./span { Block }

pub type Action =
  | made(Block)          // It rendered or merged a block of its own.
  | crashed(lost: Size)  // It stopped, and this many partial results went with it.
  | gave_up_on(NodeId)   // It took a silent node for crashed.
  | heard_again(NodeId)  // A node that it had given up on spoke.
  | rebuilt(Share)       // It rendered or merged a block in place of its missing owner.
  | reused(Share)        // It used a surviving partial result for that.

pub data Event { tick: Tick, actor: Address, action: Action }

pub data Turn { now: Tick, actor: Address, outbox: List<Envelope> = [], events: List<Event> = [] }

pub fn Turn.send(edit self, to: Address, take message: Message) {
  @outbox.push(Envelope { from: @actor, to, message })
}

pub fn Turn.note(edit self, action: Action) {
  @events.push(Event { tick: @now, actor: @actor, action })
}
