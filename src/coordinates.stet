// Says where cells are in the grid. A cell's x counts from the left of the wall, and its y counts
// up from the ground.

// A limit on each side of the grid, which keeps all the geometry exact in 128 bits.
pub const max_side = 10_000_000

// The x or y of a cell, or of the line just past the last cell.
pub type Position = Int where 0 <= it <= max_side

// The cells from `start` up to, but not including, `end`.
pub data Span { start: Position, end: Position }

pub fn Span.has(self, cell: Int) -> Bool { @start <= cell < @end }

// Returns the smallest span that holds both.
pub inline fn Span.around(self, other: Span) -> Span {
  Span { start: min(@start, other.start), end: max(@end, other.end) }
}
