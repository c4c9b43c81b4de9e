// The size of a picture, in pixels.
import ./count { Count }
import ./span { Span }

pub data Frame { width: Count, height: Count }

pub fn Frame.pixels(self) -> Span { Span { start: 0, end: @width * @height } }
