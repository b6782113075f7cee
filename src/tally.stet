// Counts and bounds the colors in a stretch of one row of the grid. tiles.stet does most of
// the counting, and this takes the rows that don't fill a tile.
//
// A cell is one byte, the value of its color. Its x counts from the left of the wall, and its y
// counts up from the ground.
import masks

// A limit on each side of the grid, which keeps all the geometry exact in 128 bits.
pub const max_side = 10_000_000

// The x or y of a cell, or of the line just past the last cell.
pub type Position = Int where 0 <= it <= max_side

// The cells from `start` up to, but not including, `end`.
pub data Span { start: Position, end: Position }

pub fn Span.has(self, cell: Int) -> Bool { @start <= cell < @end }

// How many cells have one color, and the smallest box that holds them. While there are none, the
// box is inside out, so that the first cell replaces it.
pub data Tally {
  cells: Size = 0,
  columns: Span = Span { start: max_side, end: 0 },
  rows: Span = Span { start: max_side, end: 0 },
}

// A tally for each value that has been met. A wall can have many bays with few colors in each, so
// `slots` says where a value's tally is in `found`, or is past its end.
pub type Tallies { slots: [u16; 256] = [256; 256], found: List<Tally> = [] }

pub fn Tallies.new() -> Tallies { Tallies {} }

pub fn Tallies.get(self, value: u8) -> Tally { @found.get(@slots[value]) else Tally {} }

pub inline fn Tallies.of(edit self, value: u8) -> edit Tally {
  if @slots[value] >= @found.size {
    @slots[value] = u16(@found.size)
    @found.push(Tally {})
  }

  @found[@slots[value]]
}

pub fn Tallies.include(edit self, other: Tallies) {
  other.each((value, more) => {
    edit total = @of(value)
    total.add(more.cells, more.columns.start, more.columns.end)
    total.reach(more.rows.start, more.rows.end)
  })
}

// Passes `use` each value that has any cells, from the lowest up.
pub inline fn Tallies.each(self, use: fn(u8, Tally)) {
  for value, slot in @slots {
    if @found.get(slot) is some(tally) and tally.cells > 0 { use(u8(value), tally) }
  }
}

// Cells are compared a block at a time, and a u64 has a bit for each cell of a block.
pub const block_size = 64

// Comparing a block with one color costs about as much as tallying a few cells singly, so it stops
// paying in a block of noise.
const max_comparisons = 8

// Adds the cells of `row` that are in `columns` to their colors' tallies.
pub simd fn scan(row: [u8], y: Position, columns: Span, edit tallies: Tallies) {
  require y < max_side, columns.end <= row.size
  tested claim same as plain_scan

  var x = columns.start
  while x < columns.end {
    first = x - x % block_size
    end = min(first + block_size, columns.end)
    var pending = block_bits(x - first, end - first)

    // Each pass takes the color of the first pending cell, and tallies all the cells that have it.
    // The row's last block may be too short to compare.
    if first + block_size <= row.size {
      block = row[first..first + block_size]
      for _ in 0..max_comparisons {
        if pending == 0 { break }
        color = block[pending.trailing_zeros()]
        same = pending & masks.bitmask_x64(k => block[k] == color)
        edit tally = tallies.of(color)
        tally.add(same.count_ones(), first + same.trailing_zeros(), first + same.bit_width())
        tally.reach(y, y + 1)
        pending ^= same
      }
    }

    while pending != 0 {
      single = first + pending.trailing_zeros()
      edit tally = tallies.of(row[single])
      tally.cells += 1
      tally.rows.start = min(tally.rows.start, y)

      // In noise, a color's box soon reaches its top and sides.
      if not tally.columns.has(single) or y >= tally.rows.end {
        tally.add(0, single, single + 1)
        tally.reach(y, y + 1)
      }

      pending = masks.clear_first_set_bit(pending)
    }

    x = end
  }
}

// Returns a mask with the bits from `start` up to `end` set.
pub inline fn block_bits(start: Int, end: Int) -> u64 {
  require 0 <= start < end <= block_size

  (u64.max_value() <<% start) & (u64.max_value() >> (block_size - end))
}

// Adds cells that lie in the columns from `start` up to `end`.
pub inline fn Tally.add(edit self, cells: Size, start: Position, end: Position) {
  @cells += cells
  @columns = Span { start: min(@columns.start, start), end: max(@columns.end, end) }
}

// Stretches the box to hold the rows from `start` up to `end`.
pub inline fn Tally.reach(edit self, start: Position, end: Position) {
  @rows = Span { start: min(@rows.start, start), end: max(@rows.end, end) }
}

// What `scan` has to do. It shares only the lookup of a tally with `scan`, so that one slip in the
// counting can't change both.
pub fn plain_scan(row: [u8], y: Position, columns: Span, edit tallies: Tallies) {
  require y < max_side, columns.end <= row.size

  for x in columns.start..columns.end {
    edit tally = tallies.of(row[x])
    tally.cells += 1
    if x < tally.columns.start { tally.columns.start = x }
    if x >= tally.columns.end { tally.columns.end = x + 1 }
    if y < tally.rows.start { tally.rows.start = y }
    if y >= tally.rows.end { tally.rows.end = y + 1 }
  }
}
