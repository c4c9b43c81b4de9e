// These tests run whole simulations on shots.
import big { Nat }
import ./central
import ./crash { Crash }
import ./distance { Distance }
import ./recording
import ./scene { Sample }
import ./shot { Cutout }
import ./simulation { Setup }
import ./texel { Paint, Texel }
import ./wire

const frame_width = 5
const frame_height = 3

type Offset = Int where -3 <= it <= 5
type FewNodes = Int where 1 <= it <= 15
type SomeLoss = Int where 0 <= it <= 50

// An image that's 3 wide and 2 high, with its place in the frame.
data Card { image: CardImage, left: Offset, top: Offset }
type CardImage = premultiplied([Sample; 6]) | straight([Paint; 6])

fn Card.texels(self) -> List<Texel> {
  match @image {
    :premultiplied(samples) => samples.map(sample => Texel.premultiplied(sample))
    :straight(paints) => paints.map(paint => Texel.straight(paint))
  }
}

// The nearest is first.
type Cards = List<Card> where 1 <= it.size <= 12

// Lists the layers from the farthest, so that they have to be sorted.
fn shot_of(cards: [Card]) -> Shot {
  var layers = List<Frozen<Layer>>()
  for i, card in reverse cards {
    layers.push(Frozen.of(Layer {
      distance: Distance.read("{i}") else panic("it's a distance"),
      fill_name: "card",
      cutout: Frozen.of(Cutout { width: 3, height: 2, texels: card.texels() }),
      left: card.left,
      top: card.top,
    }))
  }

  Shot.new(frame_width, frame_height, layers)
}

fn times(factor: u64, number: Nat) -> Nat { Nat.from_u64(factor).mul(number) }

// A model that paints each card onto a black canvas of exact fractions, from the back to the front.
fn painted(cards: [Card]) -> List<u8> {
  var canvas = List.filled(frame_width * frame_height, (Nat.zero(), Nat.from_u64(1)))
  for card in reverse cards {
    for i, texel in card.texels() {
      (x, y) = (card.left + i % 3, card.top + i / 3)
      if not (0 <= x < frame_width and 0 <= y < frame_height) { continue }

      // The light is in 255ths of a gray.
      (light, opacity) = match texel {
        :outside => panic("it's one of the card's own")
        :premultiplied(sample) => (255 * u64(sample.light), sample.opacity)
        :straight(paint) => (u64(paint.gray) * paint.opacity, paint.opacity)
      }

      (gray, scale) = canvas[y * frame_width + x]
      canvas[y * frame_width + x] =
        (times(light, scale).add(times(255 - opacity, gray)), times(255, scale))
    }
  }

  canvas.map(((gray, scale)) => {
    division = times(2, gray).add(scale).div_rem(times(2, scale)) else panic("a scale isn't 0")
    u8(division.quotient.to_u64() else panic("it's a gray"))
  })
}

fn expect_run_agrees(cards: [Card], built_in: Setup) {
  setup = Setup { ..built_in, scene: Scene.of_shot(shot_of(cards), built_in.scene.slices) }
  outcome = simulation.run(setup)
  expect outcome.picture?.shades == painted(cards)

  usual = simulation.run(built_in)
  expect outcome.events == usual.events and outcome.last_tick == usual.last_tick
  expect outcome.traffic.total_bytes()
    == recording.record(setup).sent().sum(envelope => wire.size_of(envelope.message))
}

test "a shot has the model's picture and traffic, and the built-in scene's events" (
  cards: Cards,
  nodes: FewNodes,
  planned: List<(u8, u8)>,
  loss: SomeLoss,
  seed: u16,
) {
  crashes = planned
    .map(((node, tick)) => Crash { node: node % nodes, tick })
    .filter(crash => crash.node != seed % nodes)  // One node survives.
  scene = Scene { width: frame_width, height: frame_height, slices: nodes }
  expect_run_agrees(cards, Setup { scene, seed, loss, patience: 2, crashes })
}

test "faint layers behind a dark one add up the same, however they are sliced" {
  cards = List.filled_by(12, i => {
    sample = if i == 0 {
      Sample { light: 0, opacity: 204 }
    } else {
      Sample { light: 1, opacity: 1 }
    }

    Card { image: :premultiplied([sample; 6]), left: i % 2, top: i % 3 - 1 }
  })

  scene = Scene { width: frame_width, height: frame_height, slices: each(1..=15) }
  expect_run_agrees(cards, Setup { scene })
}

fn with_card(cards: [Card], at: Size, image: CardImage) -> List<Card> {
  var more = copy cards
  more.insert(at, Card { image, left: 1, top: 1 })
  more
}

fn picture_of(cards: [Card], nodes: FewNodes) -> List<u8> {
  outcome = simulation.run(Setup { scene: Scene.of_shot(shot_of(cards), nodes) })
  outcome.picture?.shades else panic("nobody crashed")
}

fn dab(gray: u8, opacity: u8) -> Paint { Paint { gray, opacity } }
fn lit(light: u8, opacity: u8) -> Sample { Sample { light, opacity } }

test "among any others, a straight layer looks like an ordinary one that adds the same light" (
  cards: Cards,
  place: u8,
  nodes: FewNodes,
) {
  paints = [dab(200, 51), dab(255, 102), dab(100, 255), dab(90, 0), dab(78, 85), dab(0, 204)]
  samples = [lit(40, 51), lit(102, 102), lit(100, 255), lit(0, 0), lit(26, 85), lit(0, 204)]

  at = place % (cards.size + 1)
  expect picture_of(with_card(cards, at, :straight(paints)), nodes)
    == picture_of(with_card(cards, at, :premultiplied(samples)), nodes)
}

test "a straight layer's numbers are sent as two bytes each, and not where its matte is 0" {
  paints = [dab(200, 1), dab(200, 51), dab(200, 0), dab(200, 255), dab(200, 7), dab(200, 0)]
  scene = Scene.of_shot(shot_of([Card { image: :straight(paints), left: 0, top: 0 }]), 1)

  // There's a header, and then two runs of two pixels.
  expect central.assemble(scene).traffic.total_bytes() == 16 + 2 * (4 + 2 * (2 + 2))
}

test "any region of a wide frame has the layers that reach each pixel, wherever it's halved" (
  cards: Cards,
  shift: u8,
  ends: (u16, u16),
) {
  width = 2 * short_row + 9
  layers =
    shot_of(cards).layers.map(layer => Frozen.of(Layer { ..layer.value, left: layer.left + shift }))
  (a, b) = (ends.0 % (4 * width), ends.1 % (4 * width))
  region = each(Span { start: 0, end: 4 * width }, Span { start: min(a, b), end: max(a, b) })

  var expected = Sparse.new()
  for at in region.start..region.end {
    var pixel = Pixel.empty()
    for layer in layers {
      pixel = pixel.over(Pixel.of_texel(layer.texel_at(at % width, at / width)))
    }

    expected.push(at, pixel)
  }

  expect render(layers, width, region) == expected
}
