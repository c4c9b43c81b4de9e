import system { FakeDisk }

with Fs, Disk, FileInfo, FileControl = FakeDisk.new()

fn read_back(contents: [u8]) -> (Frame, Shot) {
  for (name, text) in [
    ("a", "P2 2 2 255 10 20 0 0"),
    ("m", "P2 2 2 255 30 20 0 9"),
    ("glow", "P2 2 2 255 10 20 1 0"),
    ("wide", "P2 4 1 255 30 20 0 9"),
    ("deep", "P2 2 2 256 30 20 0 9"),
  ] {
    Fs.files[name] = copy text.bytes
  }

  Fs.files["shot"] = copy contents
  read("shot")
}

test "layers are read with their places, and sorted by distance" {
  (size, found) = read_back(concat([
    "# caf",
    [0xe9],
    "\r\n\r\n frame\t6  65535 \r\nlayer 10 a m -2 7\n \t\n  # near\nlayer\t9.5 ./m m",
  ]))
  expect size == Frame { width: 6, height: 65_535 }
  expect found.layers.map(layer => "{layer.fill_name} {layer.left} {layer.top}")
    == ["./m 0 0", "a -2 7"]
  expect found.layers[1].cutout.texels[0] == :premultiplied(Sample { light: 10, opacity: 30 })
}

test "an image may be any distance outside the frame" {
  far = "9".repeat(30)
  place = each("{far} 0", "0 -{far}")
  (_, found) = read_back("frame 2 2\nlayer 1 a m {place}")
  expect found.layers[0].texel_at(0, 0) == :outside
}

fn fault_in(contents: Str) -> Text {
  _ = read_back(contents) catch fault {
    return fault.message.strip_prefix("shot: ") else "no file name"
  }

  "no fault"
}

test fault_in {
  "# empty"                  => "there's no `frame` line"
  "frame 1 1"                => "there's no `layer` line"
  "\nlayer 1 a m\nframe 1 1" => "line 2: expected `frame WIDTH HEIGHT`"
  "frame 1 1 # small"        => "line 1: expected `frame WIDTH HEIGHT`"
  "frame 0 1"                => "line 1: the width and the height must be from 1 to 65,535"
  "frame 1 65536"            => "line 1: the width and the height must be from 1 to 65,535"
}

fn fault_in_line(line: Str) -> Text { fault_in("frame 1 1\nlayer 2.5 a m\n# next\n{line}\nworse") }

test fault_in_line {
  "frame 1 1"          => "line 4: expected `layer DISTANCE FILL MATTE [X Y]`"
  "layer 1 a m 0"      => "line 4: expected `layer DISTANCE FILL MATTE [X Y]`"
  "layer -1 a m"       => "line 4: the distance must be a number like 9 or 10.25"
  "layer 02.50 a m"    => "line 4: the distance is the same as on line 2"
  "layer 1 a m 0 1.5"  => "line 4: X and Y must be whole numbers"
  "layer 1 a m --1 0"  => "line 4: X and Y must be whole numbers"
  "layer 1 a gone"     => "line 4: can't read gone: no such file or folder"
  "layer 1 a deep"     => "line 4: deep needs a maximum of 255"
  "layer 1 a wide"     => "line 4: a is 2x2, but wide is 4x1"
  "layer 1 glow m 9 9" => "line 4: glow is brighter than its matte m at x 0, y 1"
  "layer 1 m a"        => "line 4: m is brighter than its matte a at x 0, y 0"
}

fn fault_in_straight(rest: Str) -> Text { fault_in_line("straight {rest}") }

test fault_in_straight {
  ""            => "line 4: expected `straight DISTANCE FILL MATTE [X Y]`"
  "1 a m 0"     => "line 4: expected `straight DISTANCE FILL MATTE [X Y]`"
  "-1 a m"      => "line 4: the distance must be a number like 9 or 10.25"
  "02.50 a m"   => "line 4: the distance is the same as on line 2"
  "1 a m 0 1.5" => "line 4: X and Y must be whole numbers"
  "1 a gone"    => "line 4: can't read gone: no such file or folder"
  "1 a deep"    => "line 4: deep needs a maximum of 255"
  "1 a wide"    => "line 4: a is 2x2, but wide is 4x1"
}

test "a straight line needs a frame before it, and no other word is taken for it" {
  expect fault_in("straight 1 a m\nframe 1 1") == "line 1: expected `frame WIDTH HEIGHT`"
  expect fault_in_line("Straight 1 a m") == "line 4: expected `layer DISTANCE FILL MATTE [X Y]`"
}

test "both kinds of line may name the same images, in either order" {
  lines = each("layer 1 a m\nstraight 2 a m", "straight 2 a m\nlayer 1 a m")
  (_, found) = read_back("frame 2 2\n{lines}")
  expect found.layers.map(layer => layer.texel_at(0, 0)) == [
    Texel.premultiplied(Sample { light: 10, opacity: 30 }),
    Texel.straight(Paint { gray: 10, opacity: 30 }),
  ]
}

const mark = "\u{feff}"

table Line | text: Str {
  blank    | ""
  comment  | "# a comment"
  frame    | "frame 2 2"
  indented | " \tframe 2 2"
  layer    | "layer 1 a m"
  straight | "straight 2 a m 1 0"
}

test "a shot means the same however its editor marks the start and ends the lines" {
  texts = [each(Line.all).text, each(Line.all).text, each(Line.all).text]
  plain = texts.join("\n")
  saved = mark + texts.join(each("\n", "\r\n"))
  expect fault_in(saved) == fault_in(plain)
  if fault_in(plain) == "no fault" { expect read_back(saved) == read_back(plain) }
}

test "a byte order mark is only skipped once, at the very start" {
  expect fault_in("{mark}{mark}frame 1 1") == "line 1: expected `frame WIDTH HEIGHT`"
  expect fault_in(" {mark}frame 1 1") == "line 1: expected `frame WIDTH HEIGHT`"
  expect fault_in("\n{mark}frame 1 1") == "line 2: expected `frame WIDTH HEIGHT`"
  expect fault_in("frame 1 1\n# {mark}\nlayer 1 a m") == "no fault"
}
