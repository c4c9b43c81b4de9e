// Runs the nodes, the display and the network together, a tick at a time.
import ./composite { composite }
import ./crash { Crash }
import ./display { Display }
import ./message { Address, Envelope, Tick, max_delay }
import ./network { LossPercent, Network }
import ./node { Node }
import ./picture { in_depth_order, slices_make_the_shot }
import ./requests { Patience, default_patience }
import ./scene { Scene }
import ./strip { Strip }
import ./traffic { Traffic }
import ./turn { Event, Turn }

pub data Setup {
  scene: Scene,
  seed: Int = 1,
  loss: LossPercent = 0,
  patience: Patience = default_patience,
  crashes: List<Crash> = [],
} where crashes.all(crash => crash.node < scene.slices)

// There's no picture if every node crashed before it was finished.
pub data Outcome { picture: Strip?, last_tick: Tick, events: List<Event>, traffic: Traffic }

type Farm {
  nodes: List<Node?>,  // A node that has crashed is gone, with all that it held.
  crashes: List<Crash>,
  last_crash: Tick,
  display: Display,
  network: Network,
  events: List<Event>,
  traffic: Traffic,
}
  // A node is only gone if it was due to crash.
  claim every id, node in @nodes {
    if node is none { crashes_by(@crashes, id, @last_crash) }
  }

spec fn crashes_by(crashes: [Crash], node: Int, tick: Int) -> Bool {
  any crash in crashes { crash.node == node and crash.tick <= tick }
}

fn Farm.new(setup: Setup) -> Farm {
  Farm {
    nodes: List.filled_by(
      setup.scene.slices,
      id => some(Node.new(setup.scene, id, setup.patience)),
    ),
    crashes: setup.crashes,
    last_crash: 0,
    display: Display.new(setup.scene, setup.patience),
    network: Network.new(setup.seed, setup.loss),
    events: [],
    traffic: Traffic.new(),
  }
}

fn Farm.step(edit self, now: Tick) {
  proved require @last_crash <= now
  claim @last_crash <= now and @crashes == old @crashes and @nodes.size == old @nodes.size

  for crash in @crashes {
    if crash.tick == now and @nodes[crash.node].take() is some(node) {
      lost = node.shelf.blocks().size
      @events.push(Event { tick: now, actor: :node(crash.node), action: :crashed(lost) })
      @last_crash = now
    }
  }

  var inboxes = Map<Address, List<Envelope>>()
  for envelope in take @network.arrivals(now) {
    inboxes.get_or_insert(envelope.to, []).push(envelope)
  }

  for id in 0..@nodes.size {
    edit node = @nodes[id] else continue
    turn = node.step(now, inboxes.swap_remove(:node(id)) else [])
    @carry_out(turn)
  }

  @carry_out(@display.step(now, inboxes.swap_remove(:display) else []))
}

fn Farm.carry_out(edit self, take turn: Turn) {
  for envelope in take turn.outbox {
    @traffic.count(envelope)
    @network.send(envelope, turn.now)
  }

  @events.append(take turn.events)
}

// Whether every node has crashed, and their last messages have had time to arrive.
fn Farm.is_dead(self, now: Tick) -> Bool {
  @nodes.all(node => node is none) and now >= @last_crash + max_delay
}

pub fn run(setup: Setup) -> Outcome {
  // Whatever is lost and whoever crashes, a picture that comes out is whole, and each of its pixels
  // is what a single machine gets from taking every slice once, in depth order.
  claim if result.picture is some(picture) {
    picture.shades.size == setup.scene.frame.width * setup.scene.frame.height
      and every i, shade in picture.shades {
        shade == in_depth_order(setup.scene, i, 0, setup.scene.slices).shade()
      }
  }

  // For a shot, that's the exact composite of all its layers, however many nodes share them.
  claim if result.picture is some(picture) and setup.scene.source is :shot(shot) {
    every i, shade in picture.shades {
      shade
        == composite(shot.layers, i % setup.scene.frame.width, i / setup.scene.frame.width).shade()
    }
  }

  // A run only ends without a picture if every node has crashed, and their last messages have had
  // time to arrive. That a run does end is only tested.
  claim if result.picture is none {
    every node in 0..setup.scene.slices {
      crashes_by(setup.crashes, node, result.last_tick - max_delay)
    }
  }

  proof slices_make_the_shot(setup.scene)
  var farm = Farm.new(setup), now: Tick = 0
  loop {
    farm.step(now)
    picture = farm.display.picture()
    if picture is not none or farm.is_dead(now) {
      return Outcome {
        picture,
        last_tick: now,
        events: take farm.events,
        traffic: take farm.traffic,
      }
    }

    now += 1
  }
}
