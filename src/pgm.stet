// Gray images in the PGM format, with a maximum of 255.

// The grays go row by row.
pub data Image { width: Size, height: Size, grays: List<u8> }
  where width > 0 and height > 0 and grays.size == width * height

pub fn Image.plain_text(self) -> Text {
  var text = "P2\n{@width} {@height}\n255\n"
  for i, gray in @grays {
    text.add_int(gray)
    text.push(if (i + 1) % @width == 0 { '\n' } else { ' ' })
  }

  text
}
