import server/scenarios { CommandResult, run_command, write_file }
import ./central
import ./command { with_tool }
import ./fixtures { layer_of, render_slice }
import ./frame { Frame }
import ./scene { Scene }
import ./shot { Cutout, Shot }
import ./span { Span }
import ./strip { Strip }
import ./texel { Paint, Texel }
import ./wire

// The top row of this scene begins with empty sky, and its bottom row has mist in both slices.
const misty = Scene.built_in(width: 10, height: 20, slices: 2)
const sky = Span { start: 0, end: 1 }
const ground = Span { start: 190, end: 200 }

test "an empty region costs only a header, and exact numbers grow as slices are merged" {
  expect bytes_of(:piece(render_slice(misty, 0, sky))) == 16
  expect bytes_of(:piece(render_slice(misty, 0, ground))) == 16 + 4 + 10 * 2

  merged = render_slice(misty, 0, ground).over(render_slice(misty, 1, ground))
  expect bytes_of(:piece(merged)) == 16 + 4 + 10 * 5
  expect bytes_of(:strip(Strip.finish(merged))) == 16 + 10
}

fn merged_piece(scene: Scene, block: Block) -> Piece {
  near = block.depths.start
  front = render_slice(scene, near, block.region)
  if block.depths.length() == 1 { return front }
  front.over(merged_piece(scene, Block {
    ..block,
    depths: Span { ..block.depths, start: near + 1 },
  }))
}

test "the length of a number takes a second byte from 128 bytes on" {
  (slices, bytes) = each((127, 1 + 2 * 127), (128, 2 + 2 * 128), (129, 2 + 2 * 129), (300, 2 + 300))

  // The one pixel has 150 veils of mist, and each slice that has any adds a byte to its numbers.
  deep = Scene.built_in(width: 1, height: 10, slices)
  piece = merged_piece(deep, Block { depths: deep.depths(), region: Span { start: 9, end: 10 } })
  expect bytes_of(:piece(piece)) == 16 + 4 + bytes
}

test "a piece's size agrees with a count of its texels, through gaps and long numbers" {
  deep = Scene.built_in(width: 9, height: 9, slices: each(7, 140))
  depths = Span { start: each(0, 5), end: each(6, deep.slices) }
  region = Span { start: each(0, 17), end: each(17, 20, 81) }
  message: Message = :piece(merged_piece(deep, Block { depths, region }))
  expect bytes_of(message) == wire.size_of(message)
}

test "a straight layer's numbers are sent as two bytes each, and not where its matte is 0" {
  matte: List<u8> = [1, 51, 0, 255, 7, 0]
  texels = matte.map(opacity => Texel.straight(Paint { gray: 200, opacity }))
  layer = layer_of(Cutout { width: 3, height: 2, texels }, 0, left: 0, top: 0)
  scene = Scene.of_shot(Frame { width: 5, height: 3 }, Shot.new([layer]), 1)

  // There's a header, and then two runs of two pixels.
  expect central.assemble(scene).traffic.total_bytes() == 16 + 2 * (4 + 2 * (2 + 2))
}

test "a second copy counts as a repeat, and the busiest receiver is found" {
  var traffic = Traffic.new()
  for receiver in [1, 1, 2] {
    traffic.count(Envelope {
      from: :node(0),
      to: :node(receiver),
      message: :piece(render_slice(misty, 0, ground)),
    })
  }

  traffic.count(Envelope { from: :node(0), to: :display, message: :alive })
  expect Purpose.all.map(purpose => traffic.bytes_for(purpose)) == [80, 0, 40, 16]
  expect (traffic.messages, traffic.total_bytes(), traffic.busiest_bytes()) == (4, 136, 80)
}

const sparks_report: [u8] = embed "../test/sparks.out"
const dots_report: [u8] = embed "../test/dots.out"

test "a strip's black pixels aren't charged for" with scenarios {
  with_tool(() => {
    write_file("spark.pgm", "P2\n2 2\n255\n200 100\n50 0\n")
    write_file("spark_matte.pgm", "P2\n2 2\n255\n255 128\n64 255\n")
    write_file(
      "sparks.shot",
      "frame 20 4\nlayer 1 spark.pgm spark_matte.pgm 3 0\nlayer 2 spark.pgm spark_matte.pgm 12 0\n",
    )
    expect run_command("--shot sparks.shot") == CommandResult { stdout: sparks_report.utf8_lossy() }
  })
}

test "a strip is charged a byte for every pixel where that comes to less" with scenarios {
  with_tool(() => {
    write_file("dots.pgm", "P2\n12 1\n255\n90 0 90 0 90 0 90 0 90 0 90 0\n")
    write_file("bar.pgm", "P2\n4 1\n255\n60 60 60 60\n")
    write_file("dots.shot", "frame 12 2\nlayer 1 dots.pgm dots.pgm\nlayer 2 bar.pgm bar.pgm 8 1\n")
    expect run_command("--shot dots.shot --output dots.pgm")
      == CommandResult { stdout: dots_report.utf8_lossy() }
  })
}
