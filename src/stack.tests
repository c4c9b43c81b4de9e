// These tests run whole simulations on shots.
import ./crash { Crash }
import ./distance { Distance }
import ./recording
import ./scene { Sample }
import ./shot { Cutout }
import ./simulation { Setup }
import ./wire

const frame_width = 5
const frame_height = 3

type Offset = Int where -3 <= it <= 5
type FewNodes = Int where 1 <= it <= 15
type SomeLoss = Int where 0 <= it <= 50

// An image that's 3 wide and 2 high, with its place in the frame.
data Card { samples: [Sample; 6], left: Offset, top: Offset }

// The nearest is first. With no more than this many, the model's numbers fit in an i128.
type Cards = List<Card> where 1 <= it.size <= 12

// Lists the layers from the farthest, so that they have to be sorted.
fn shot_of(cards: [Card]) -> Shot {
  var layers = List<Layer>()
  for i, card in reverse cards {
    layers.push(Layer {
      distance: Distance.read("{i}") else panic("it's a distance"),
      fill_name: "card",
      cutout: Frozen.of(Cutout { width: 3, height: 2, samples: copy card.samples[..] }),
      left: card.left,
      top: card.top,
    })
  }

  Shot.new(frame_width, frame_height, layers)
}

// A model that paints each card onto a black canvas of exact fractions, from the back to the front.
fn painted(cards: [Card]) -> List<u8> {
  var canvas = List.filled(frame_width * frame_height, (i128(0), i128(1)))
  for card in reverse cards {
    for i, sample in card.samples {
      (x, y) = (card.left + i % 3, card.top + i / 3)
      if not (0 <= x < frame_width and 0 <= y < frame_height) { continue }
      (gray, scale) = canvas[y * frame_width + x]
      canvas[y * frame_width + x] =
        (i128(sample.light) * 255 * scale + gray * i128(255 - sample.opacity), 255 * scale)
    }
  }

  canvas.map(((gray, scale)) => u8((2 * gray + scale) / (2 * scale)))
}

fn expect_run_agrees(cards: [Card], built_in: Setup) {
  setup = Setup { ..built_in, frame: Scene.of_shot(shot_of(cards), built_in.frame.layers) }
  outcome = simulation.run(setup)
  expect outcome.picture?.shades == painted(cards)

  usual = simulation.run(built_in)
  expect outcome.events == usual.events and outcome.last_tick == usual.last_tick
  expect outcome.traffic.total_bytes()
    == recording.record(setup).sent().sum(envelope => wire.size_of(envelope.message))
}

test "a shot has the model's picture and traffic, and the built-in scene's events" (
  cards: Cards,
  nodes: FewNodes,
  planned: List<(u8, u8)>,
  loss: SomeLoss,
  seed: u16,
) {
  crashes = planned
    .map(((node, tick)) => Crash { node: node % nodes, tick })
    .filter(crash => crash.node != seed % nodes)  // One node survives.
  frame = Scene { width: frame_width, height: frame_height, layers: nodes }
  expect_run_agrees(cards, Setup { frame, seed, loss, patience: 2, crashes })
}

test "faint layers behind a dark one add up the same, however they are sliced" {
  cards = List.filled_by(12, i => {
    sample = if i == 0 {
      Sample { light: 0, opacity: 204 }
    } else {
      Sample { light: 1, opacity: 1 }
    }

    Card { samples: [sample; 6], left: i % 2, top: i % 3 - 1 }
  })

  frame = Scene { width: frame_width, height: frame_height, layers: each(1..=15) }
  expect_run_agrees(cards, Setup { frame })
}
