// How many there may be of nodes, of a shot's layers, and of pixels along a side of the frame.

// The upper limit only keeps the arithmetic from overflowing.
pub type Count = Int where 1 <= it <= 65_535
