// Gray images in the PGM format, with a maximum of 255.

// The grays go row by row.
pub data Image { width: Size, height: Size, grays: List<u8> }
  where width > 0 and height > 0 and grays.size == width * height

pub fn Image.plain_text(self) -> Text {
  var text = "P2\n{@width} {@height}\n255\n"
  for i, gray in @grays {
    text.add_int(gray)
    text.push(if (i + 1) % @width == 0 { '\n' } else { ' ' })
  }

  text
}

pub table Flaw | message: Str {
  not_pgm      | "isn't a PGM image (P2 or P5)"
  bad_size     | "needs a width and a height of at least 1"
  bad_maximum  | "needs a maximum of 255"
  bad_gray     | "has a gray that isn't a number from 0 to 255"
  wrong_count  | "doesn't have exactly one gray for each pixel"
}

const whitespace = ascii_set_where(c => c == ' ' or c is '\t'..='\r')

fn ends_word(byte: u8) -> Bool { whitespace.has(byte) or byte == '#' }

type Reader { rest: [u8] }

// Skips to the end of the line, if a comment comes next.
fn Reader.skip_comment(edit self) {
  if @rest.starts_with("#") {
    @rest = @rest[@rest.find_where(byte => byte is '\n' | '\r') else @rest.size..]
  }
}

fn Reader.skip_gap(edit self) {
  loop {
    @rest = @rest[@rest.skip(0, whitespace)..]
    if not @rest.starts_with("#") { return }
    @skip_comment()
  }
}

fn Reader.read_number(edit self) -> Size? {
  end = @rest.find_where(ends_word) else @rest.size
  number = @rest[..end].parse_digits(10)
  @rest = @rest[end..]
  Size.of(try number)
}

fn Reader.read_header_number(edit self) -> Size? {
  @skip_gap()
  @read_number()
}

fn Reader.plain_grays(edit self) -> List<u8> {
  @skip_gap()
  var grays = List<u8>()
  while not @rest.is_empty() {
    number = @read_number() else fail Flaw.bad_gray
    grays.push(u8.of(number) else fail Flaw.bad_gray)
    @rest = @rest[@rest.skip(0, whitespace)..]
  }

  grays
}

// Just one byte of whitespace ends the header, since a gray may look like whitespace or a comment.
fn Reader.raw_grays(edit self) -> List<u8> {
  @skip_comment()
  if @rest.is_empty() { fail Flaw.wrong_count }
  copy @rest[1..]
}

// Reads a plain (P2) or a raw (P5) image.
pub fn decode(file: [u8]) -> Image {
  magic = file[..file.find_where(ends_word) else file.size]
  if magic != "P2" and magic != "P5" { fail Flaw.not_pgm }

  var reader = Reader { rest: file[magic.size..] }
  width = reader.read_header_number() else fail Flaw.bad_size
  height = reader.read_header_number() else fail Flaw.bad_size
  if width == 0 or height == 0 { fail Flaw.bad_size }
  if reader.read_header_number() != 255 { fail Flaw.bad_maximum }

  grays = if magic == "P2" { reader.plain_grays() } else { reader.raw_grays() }
  if width.checked_mul(height) != grays.size { fail Flaw.wrong_count }
  Image { width, height, grays }
}
