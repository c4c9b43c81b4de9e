// Runs whole simulations on shots of small cards, and compares them with a model that paints them.
import big { Nat }
import ./count { Count }
import ./crash { Crash }
import ./fixtures { layer_of }
import ./frame { Frame }
import ./recording
import ./scene { Scene }
import ./shot { Cutout, Layer, Shot }
import ./simulation { Setup }
import ./texel { Paint, Sample, Texel }
import ./wire

const frame_width = 5
const frame_height = 3

type Offset = Int where -3 <= it <= 5
type FewNodes = Int where 1 <= it <= 15
type SomeLoss = Int where 0 <= it <= 50

// An image that's 3 wide and 2 high, with its place in the frame.
pub data Card { image: CardImage, left: Offset, top: Offset }
pub type CardImage = premultiplied([Sample; 6]) | straight([Paint; 6])

fn Card.texels(self) -> List<Texel> {
  match @image {
    :premultiplied(samples) => samples.map(sample => Texel.premultiplied(sample))
    :straight(paints) => paints.map(paint => Texel.straight(paint))
  }
}

// The nearest is first.
pub type Cards = List<Card> where 1 <= it.size <= 12

// Lists the layers from the farthest, so that they have to be sorted.
pub fn shot_of(cards: [Card]) -> Shot {
  var layers = List<Frozen<Layer>>()
  for i, card in reverse cards {
    cutout = Cutout { width: 3, height: 2, texels: card.texels() }
    layers.push(layer_of(cutout, i, card.left, card.top))
  }

  Shot.new(layers)
}

fn scene_of(cards: [Card], slices: Count) -> Scene {
  Scene.of_shot(Frame { width: frame_width, height: frame_height }, shot_of(cards), slices)
}

fn times(factor: u64, number: Nat) -> Nat { Nat.from_u64(factor).mul(number) }

// A model that paints each card onto a black canvas of exact fractions, from the back to the front.
fn painted(cards: [Card]) -> List<u8> {
  var canvas = List.filled(frame_width * frame_height, (Nat.zero(), Nat.from_u64(1)))
  for card in reverse cards {
    for i, texel in card.texels() {
      (x, y) = (card.left + i % 3, card.top + i / 3)
      if not (0 <= x < frame_width and 0 <= y < frame_height) { continue }

      // The light is in 255ths of a gray.
      (light, opacity) = match texel {
        :outside => panic("it's one of the card's own")
        :premultiplied(sample) => (255 * u64(sample.light), sample.opacity)
        :straight(paint) => (u64(paint.gray) * paint.opacity, paint.opacity)
      }

      (gray, scale) = canvas[y * frame_width + x]
      canvas[y * frame_width + x] =
        (times(light, scale).add(times(255 - opacity, gray)), times(255, scale))
    }
  }

  canvas.map(((gray, scale)) => {
    division = times(2, gray).add(scale).div_rem(times(2, scale)) else panic("a scale isn't 0")
    u8(division.quotient.to_u64() else panic("it's a gray"))
  })
}

fn expect_run_agrees(cards: [Card], built_in: Setup) {
  setup = Setup { ..built_in, scene: scene_of(cards, built_in.scene.slices) }
  outcome = simulation.run(setup)
  expect outcome.picture?.shades == painted(cards)

  usual = simulation.run(built_in)
  expect outcome.events == usual.events and outcome.last_tick == usual.last_tick
  expect outcome.traffic.total_bytes()
    == recording.record(setup).sent().sum(envelope => wire.size_of(envelope.message))
}

test "a shot has the model's picture and traffic, and the built-in scene's events" (
  cards: Cards,
  nodes: FewNodes,
  planned: List<(u8, u8)>,
  loss: SomeLoss,
  seed: u16,
) {
  crashes = planned
    .map(((node, tick)) => Crash { node: node % nodes, tick })
    .filter(crash => crash.node != seed % nodes)  // One node survives.
  scene = Scene.built_in(width: frame_width, height: frame_height, slices: nodes)
  expect_run_agrees(cards, Setup { scene, seed, loss, patience: 2, crashes })
}

test "faint layers behind a dark one add up the same, however they are sliced" {
  cards = List.filled_by(12, i => {
    sample = if i == 0 {
      Sample { light: 0, opacity: 204 }
    } else {
      Sample { light: 1, opacity: 1 }
    }

    Card { image: :premultiplied([sample; 6]), left: i % 2, top: i % 3 - 1 }
  })

  scene = Scene.built_in(width: frame_width, height: frame_height, slices: each(1..=15))
  expect_run_agrees(cards, Setup { scene })
}

fn with_card(cards: [Card], at: Size, image: CardImage) -> List<Card> {
  var more = copy cards
  more.insert(at, Card { image, left: 1, top: 1 })
  more
}

fn picture_of(cards: [Card], nodes: FewNodes) -> List<u8> {
  outcome = simulation.run(Setup { scene: scene_of(cards, nodes) })
  outcome.picture?.shades else panic("nobody crashed")
}

fn dab(gray: u8, opacity: u8) -> Paint { Paint { gray, opacity } }
fn lit(light: u8, opacity: u8) -> Sample { Sample { light, opacity } }

test "among any others, a straight layer looks like an ordinary one that adds the same light" (
  cards: Cards,
  place: u8,
  nodes: FewNodes,
) {
  paints = [dab(200, 51), dab(255, 102), dab(100, 255), dab(90, 0), dab(78, 85), dab(0, 204)]
  samples = [lit(40, 51), lit(102, 102), lit(100, 255), lit(0, 0), lit(26, 85), lit(0, 204)]

  at = place % (cards.size + 1)
  expect picture_of(with_card(cards, at, :straight(paints)), nodes)
    == picture_of(with_card(cards, at, :premultiplied(samples)), nodes)
}
