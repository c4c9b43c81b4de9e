// Ranges of pixels and of depths. Pixels are numbered row by row, and depth 0 is the nearest.

// The numbers from `start` up to, but not including, `end`.
pub data Span { start: Size, end: Size } where start <= end

pub fn Span.length(self) -> Size { @end - @start }

pub fn Span.has(self, number: Int) -> Bool { @start <= number < @end }

pub fn Span.contains(self, other: Span) -> Bool { @start <= other.start and other.end <= @end }

// Both ends are shown, as in "4-7", since that's how people read a range.
pub Span is Shown {
  fn text(self) -> Text {
    match @length() {
      0 => "none"
      1 => "{@start}"
      else => "{@start}-{@end - 1}"
    }
  }
}

// A region of the picture, through a range of depths.
pub data Block { depths: Span, region: Span }

expect "{Span { start: 4, end: 8 }}" == "4-7"
expect "{Span { start: 4, end: 5 }}" == "4"
expect "{Span { start: 4, end: 4 }}" == "none"
