// Where a layer's image lies along one axis of the frame: its columns, or its rows.
import ./span { Span }

// Unlike a Span, it may start at any Int, however far outside the frame. So its end is only worked
// out once it's known to reach the frame, since that sum could overflow.
pub data Extent { start: Int, length: Size }

pub fn Extent.has(self, cell: Size) -> Bool { cell - @length < @start <= cell }

pub fn Extent.reaches(self, cells: Span) -> Bool { cells.start - @length < @start < cells.end }

pub fn Extent.fills(self, cells: Span) -> Bool { cells.end - @length <= @start <= cells.start }

// Those of the cells that it has.
pub fn Extent.overlap(self, cells: Span) -> Span {
  proved require @reaches(cells)

  Span { start: max(@start, cells.start), end: min(@start + @length, cells.end) }
}
