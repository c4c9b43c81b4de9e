// Reads a shot file and the images that it names, and stops at the first line that's at fault.
import io
import system
import ./count { Count }
import ./distance { Distance, is_digits }
import ./frame { Frame }
import ./pgm { Image }
import ./shot { Cutout, Layer, Shot, has_no_tie }
import ./texel { Paint, Sample, Texel }

pub data Fault { message: Text }

// The word that begins a layer's line.
type Kind = layer | straight

data LayerLine { kind: Kind, distance: Distance, fill: Text, matte: Text, left: Int, top: Int }

fn parse_frame(words: [Str]) -> Frame {
  ["frame", width, height] = words else fail Fault { message: "expected `frame WIDTH HEIGHT`" }
  Frame { width: parse_side(width), height: parse_side(height) }
}

fn parse_side(word: Str) -> Count {
  if word.parse_digits(10) is some(number) and Count.of(number) is some(side) { return side }
  fail Fault { message: "the width and the height must be from 1 to 65,535" }
}

fn parse_layer(words: [Str]) -> LayerLine {
  kind: Kind = if words is ["straight", ..] { :straight } else { :layer }
  (distance, fill, matte, left, top) = match words {
    ["layer" | "straight", distance, fill, matte] => (distance, fill, matte, "0", "0")
    ["layer" | "straight", distance, fill, matte, left, top] => (distance, fill, matte, left, top)
    else => fail Fault { message: "expected `{kind.name} DISTANCE FILL MATTE [X Y]`" }
  }

  LayerLine {
    kind,
    distance: parse_distance(distance),
    fill,
    matte,
    left: parse_offset(left),
    top: parse_offset(top),
  }
}

fn parse_distance(word: Str) -> Distance {
  Distance.read(word) else fail Fault { message: "the distance must be a number like 9 or 10.25" }
}

fn parse_offset(word: Str) -> Int {
  if not is_digits(word.trim_prefix("-")) {
    fail Fault { message: "X and Y must be whole numbers" }
  }

  // An offset that's too long for an Int puts all of any image outside the frame, as this does.
  word.to_int() else Int.max_value()
}

// Shots often share images, so a name may lead out of the shot's folder.
fn read_image(folder: Str, name: Str) -> Image {
  path: Text = if name.starts_with("/") { name } else { "{folder}/{name}" }
  file = io.read(system.any_path(path)) catch e {
    fail Fault { message: "can't read {name}: {e.reason}" }
  }

  pgm.decode(file) catch flaw { fail Fault { message: "{name} {flaw.message}" } }
}

fn read_cutout(folder: Str, line: LayerLine) -> Cutout {
  (fill, matte) = (read_image(folder, line.fill), read_image(folder, line.matte))
  (width, height) = (fill.width, fill.height)
  if (matte.width, matte.height) != (width, height) {
    fail Fault {
      message: "{line.fill} is {width}x{height}, but {line.matte} is {matte.width}x{matte.height}",
    }
  }

  var texels = List<Texel>()
  for i, gray in fill.grays {
    opacity = matte.grays[i]
    texels.push(match line.kind {
      :straight => :straight(Paint { gray, opacity })
      :layer if gray <= opacity => :premultiplied(Sample { light: gray, opacity })
      :layer => {
        position = "x {i % width}, y {i / width}"
        fail Fault { message: "{line.fill} is brighter than its matte {line.matte} at {position}" }
      }
    })
  }

  Cutout { width, height, texels }
}

// What the lines so far have said.
type Draft {
  frame: Frame? = none,
  layers: List<Frozen<Layer>> = [],
  line_numbers: Map<Distance, Int> = Map(),

  // The key has a fill's name and a matte's, which mean something else to each kind of line.
  cutouts: Map<(Kind, Text, Text), Frozen<Cutout>> = Map(),
}
  claim has_no_tie(@layers)
  claim every layer in @layers { @line_numbers.has(layer.distance) }

const blanks = ascii_set(" \t")

fn Draft.add_line(edit self, folder: Str, bytes: [u8], line_number: Int) {
  content = bytes.trim_chars(blanks)
  if content.is_empty() or content.starts_with("#") { return }

  text = content.utf8() else fail Fault { message: "the line isn't UTF-8" }
  words = text.split_in(blanks).filter(word => not word.is_empty())
  if @frame is none {
    @frame = parse_frame(words)
  } else {
    @add_layer(folder, parse_layer(words), line_number)
  }
}

fn Draft.add_layer(edit self, folder: Str, line: LayerLine, line_number: Int) {
  if Count.of(@layers.size + 1) is none {
    fail Fault { message: "a shot has at most 65,535 layers" }
  }

  if @line_numbers.get(line.distance) is some(earlier) {
    fail Fault { message: "the distance is the same as on line {earlier}" }
  }

  key = (line.kind, line.fill, line.matte)
  if not @cutouts.has(key) { @cutouts[key] = Frozen.of(read_cutout(folder, line)) }
  @line_numbers[line.distance] = line_number
  @layers.push(Frozen.of(Layer {
    distance: line.distance,
    fill_name: line.fill,
    cutout: @cutouts[key],
    left: line.left,
    top: line.top,
  }))
}

fn folder_of(file: Path) -> Text {
  path = file.display()
  if path.find_last('/') is some(slash) { path[..slash] } else { "." }
}

const byte_order_mark = "\u{feff}"

pub fn read(file: Path) -> (Frame, Shot) {
  contents = io.read(file) catch e { fail Fault { message: "{file}: {e.reason}" } }
  folder = folder_of(file)
  var draft = Draft {}, line_number = 0
  for line in (contents.strip_prefix(byte_order_mark) else contents).split('\n') {
    line_number += 1
    draft.add_line(folder, line.strip_suffix("\r") else line, line_number) catch fault {
      fail Fault { message: "{file}: line {line_number}: {fault.message}" }
    }
  }

  frame = draft.frame else fail Fault { message: "{file}: there's no `frame` line" }
  if draft.layers.is_empty() { fail Fault { message: "{file}: there's no `layer` line" } }
  (frame, Shot.new(draft.layers))
}
