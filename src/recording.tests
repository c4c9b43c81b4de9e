// Runs the machines as the simulation does, but plainly, and keeps every message. So a test can
// judge a run by what crossed the wire, and not by what the machines say of themselves.
import ./display { Display }
import ./message { Address, Envelope, Tick, max_delay }
import ./network { Network }
import ./node { Node }
import ./simulation { Setup }
import ./strip { Strip }
import ./turn { Event, Turn }

// What one live machine was handed in a tick, and what it did. A crash is a turn too.
pub data Activity { inbox: List<Envelope>, turn: Turn }

pub data Recording {
  activities: List<Activity> = [],  // In order, without the turns in which nothing happened.
  nodes: List<Node?>,               // As they were at the end.
  picture: Strip? = none,
  last_tick: Tick = 0,
}

// Every message that was sent, whether or not it arrived.
pub fn Recording.sent(self) -> List<Envelope> {
  @activities.flat_map(activity => activity.turn.outbox)
}

pub fn Recording.events(self) -> List<Event> {
  @activities.flat_map(activity => activity.turn.events)
}

fn Recording.keep(edit self, take inbox: List<Envelope>, take turn: Turn, edit network: Network) {
  if inbox.is_empty() and turn.outbox.is_empty() and turn.events.is_empty() { return }
  for envelope in turn.outbox { network.send(envelope, turn.now) }
  @activities.push(Activity { inbox, turn })
}

fn addressed_to(address: Address, arrivals: [Envelope]) -> List<Envelope> {
  arrivals.filter(envelope => envelope.to == address)
}

// A run that isn't over by then fails its test, which would otherwise hang.
const deadline = 100_000

pub fn record(setup: Setup) -> Recording {
  scene = setup.scene
  var display = Display.new(scene, setup.patience), network = Network.new(setup.seed, setup.loss)
  var recording = Recording {
    nodes: List.filled_by(scene.slices, id => some(Node.new(scene, id, setup.patience))),
  }

  var ticks_without_nodes = 0
  for now in 0..deadline {
    for crash in setup.crashes.filter(planned => planned.tick == now) {
      victim = recording.nodes[crash.node].take() else continue
      var turn = Turn { now, actor: :node(crash.node) }
      turn.note(:crashed(victim.shelf.blocks().size))
      recording.keep([], turn, edit network)
    }

    arrivals = network.arrivals(now)
    for id in 0..scene.slices {
      edit member = recording.nodes[id] else continue
      inbox = addressed_to(:node(id), arrivals)
      turn = member.step(now, inbox)
      recording.keep(inbox, turn, edit network)
    }

    inbox = addressed_to(:display, arrivals)
    recording.keep(inbox, display.step(now, inbox), edit network)

    recording.picture = display.picture()
    recording.last_tick = now
    if recording.nodes.all(slot => slot is none) { ticks_without_nodes += 1 }
    if recording.picture is not none or ticks_without_nodes > max_delay { return recording }
  }

  panic("the run never ended")
}
