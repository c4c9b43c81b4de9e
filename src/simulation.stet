// Runs the nodes, the display and the network together, a tick at a time.
import ./display { Display }
import ./message { Address, Envelope, Tick }
import ./network { LossPercent, Network }
import ./node { Node }
import ./requests { Patience, default_patience }
import ./scene { Scene }
import ./strip { Strip }
import ./turn { Event, Turn }

pub data Setup {
  frame: Scene,
  seed: Int = 1,
  loss: LossPercent = 0,
  patience: Patience = default_patience,
}

pub data Outcome { picture: Strip, last_tick: Tick, events: List<Event> }

type Farm { nodes: List<Node>, display: Display, network: Network, events: List<Event> }

fn Farm.new(setup: Setup) -> Farm {
  Farm {
    nodes: List.filled_by(setup.frame.layers, id => Node.new(setup.frame, id, setup.patience)),
    display: Display.new(setup.frame, setup.patience),
    network: Network.new(setup.seed, setup.loss),
    events: [],
  }
}

fn Farm.step(edit self, now: Tick) {
  var inboxes = Map<Address, List<Envelope>>()
  for envelope in take @network.arrivals(now) {
    inboxes.get_or_insert(envelope.to, []).push(envelope)
  }

  for id in 0..@nodes.size {
    @carry_out(@nodes[id].step(now, inboxes.swap_remove(:node(id)) else []))
  }

  @carry_out(@display.step(now, inboxes.swap_remove(:display) else []))
}

fn Farm.carry_out(edit self, take turn: Turn) {
  for envelope in take turn.outbox { @network.send(envelope, turn.now) }
  @events.append(take turn.events)
}

pub fn run(setup: Setup) -> Outcome {
  var farm = Farm.new(setup), now: Tick = 0
  loop {
    farm.step(now)
    if farm.display.picture() is some(picture) {
      return Outcome { picture, last_tick: now, events: take farm.events }
    }

    now += 1
  }
}
