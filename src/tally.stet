// Keeps a tally of each color's count and bounds, and scans a stretch of one row of the grid into
// them. tiles.stet does most of the counting, and `scan` takes the rows that don't fill a tile.
//
// A cell is one byte, the value of its color.
part tally_model, proofs/tally

import masks
import ./coordinates { Position, Span, max_side }
import ./plain { Figure }

// How many cells have one color, and the smallest box that holds them. While there are none, the
// box is inside out, so that the first cell replaces it.
pub data Tally {
  cells: Size = 0,
  columns: Span = Span { start: max_side, end: 0 },
  rows: Span = Span { start: max_side, end: 0 },
}

// A tally for each value that has been met. A wall can have many bays with few colors in each, so
// `slots` says where a value's tally is in `found`, or is past its end.
pub type Tallies { slots: [u16; 256] = [256; 256], found: List<Tally> = [] }
  claim @found.size <= 256
  claim every slot in @slots { slot < @found.size or slot == 256 }
  // No two values share a tally.
  claim every a, slot in @slots {
    every b in 0..a { slot == 256 or slot != @slots[b] }
  }

pub fn Tallies.new() -> Tallies {
  claim every figure: Figure { result.figure(figure) == 0 }

  Tallies {}
}

pub fn Tallies.get(self, value: u8) -> Tally { @found.get(@slots[value]) else Tally {} }

pub spec fn Tallies.figure(self, figure: Figure) -> Int {
  opaque

  claim result >= 0

  figure.of(@get(figure.value))
}

inline fn Tallies.of(edit self, value: u8) -> edit Tally {
  if @slots[value] >= @found.size {
    @slots[value] = u8(@found.size)
    @found.push(Tally {})
  }

  @found[@slots[value]]
}

// Adds more cells of one color.
pub inline fn Tallies.add(edit self, value: u8, more: Tally) {
  claim every figure: Figure {
    @figure(figure) == figure.join((old self).figure(figure), figure.of_color(value, more))
  }

  edit tally = @of(value)
  tally.cells += more.cells
  tally.columns = tally.columns.around(more.columns)
  tally.rows = tally.rows.around(more.rows)
}

inline fn Tallies.add_cell(edit self, value: u8, x: Position, y: Position) {
  require x < max_side, y < max_side
  claim every figure: Figure {
    @figure(figure) == figure.join(
      (old self).figure(figure),
      if figure.value == value { figure.at(x, y) } else { 0 },
    )
  }

  edit tally = @of(value)
  tally.cells += 1
  tally.rows.start = min(tally.rows.start, y)

  // In noise, a color's box soon reaches its top and sides.
  if not tally.columns.has(x) or y >= tally.rows.end {
    tally.columns = tally.columns.around(Span { start: x, end: x + 1 })
    tally.rows.end = max(tally.rows.end, y + 1)
  }
}

// Changes a color's count, and leaves its box as it is.
pub fn Tallies.set_cells(edit self, value: u8, cells: Size) {
  claim every figure: Figure {
    @figure(figure)
      == if figure == Figure { value, measure: :cells } { cells } else { (old self).figure(figure) }
  }

  @of(value).cells = cells
}

pub fn Tallies.include(edit self, other: Tallies) {
  claim every figure: Figure {
    @figure(figure) == figure.join((old self).figure(figure), other.figure(figure))
  }

  for value, slot in other.slots {
    invariant every figure: Figure {
      @figure(figure) == figure.join(
        (old self).figure(figure),
        if figure.value < value { other.figure(figure) } else { 0 },
      )
    }

    if other.found.get(slot) is some(more) { @add(u8(value), more) }
  }
}

// Cells are compared a block at a time, and a u64 has a bit for each cell of a block.
pub const block_size = 64

// Comparing a block with one color costs about as much as tallying a few cells singly, so it stops
// paying in a block of noise.
const max_comparisons = 8

// What a plain scan finds in the columns from `start` up to `end` of row y.
pub spec fn in_row(figure: Figure, row: [u8], y: Int, start: Int, end: Int) -> Int {
  figure.in_box(start, end, y, y + 1, (x, _) => row.get(x))
}

// Adds the cells of `row` that are in `columns` to their colors' tallies.
pub simd fn scan(row: [u8], y: Position, columns: Span, edit tallies: Tallies) {
  require y < max_side, columns.end <= row.size
  claim every figure: Figure {
    tallies.figure(figure) == figure.join(
      (old tallies).figure(figure),
      in_row(figure, row, y, columns.start, columns.end),
    )
  }

  var x = columns.start
  while x < columns.end {
    // The tallies have gained just the cells to the left of x.
    invariant every figure: Figure {
      tallies.figure(figure)
        == figure.join((old tallies).figure(figure), in_row(figure, row, y, columns.start, x))
    }

    end = min(x - x % block_size + block_size, columns.end)
    scan_block(row, y, Span { start: x, end }, edit tallies)
    proof plain.side_by_side(columns.start, x, end, y, y + 1, (at, _) => row.get(at))
    x = end
  }
}

inline fn scan_block(row: [u8], y: Position, columns: Span, edit tallies: Tallies) {
  proved require y < max_side, columns.start < columns.end <= row.size
  proved require columns.end <= columns.start - columns.start % block_size + block_size
  claim every figure: Figure {
    tallies.figure(figure) == figure.join(
      (old tallies).figure(figure),
      in_row(figure, row, y, columns.start, columns.end),
    )
  }

  first = columns.start - columns.start % block_size
  var pending = block_bits(columns.start - first, columns.end - first)
  proof all_are_pending(row, y, first, columns, pending)

  // Each pass takes the color of the first pending cell, and tallies all the cells that have it.
  // The row's last block may be too short to compare.
  if first + block_size <= row.size {
    block = row[first..first + block_size]
    for _ in 0..max_comparisons {
      invariant lies_in(pending, first, columns)
      invariant every figure: Figure {
        figure.join(tallies.figure(figure), in_mask(figure, row, y, first, pending)) == figure.join(
          (old tallies).figure(figure),
          in_row(figure, row, y, columns.start, columns.end),
        )
      }

      if pending == 0 { break }
      color = block[pending.trailing_zeros()]
      same = pending & masks.bitmask_x64(k => block[k] == color)
      proof plain.ends_of_mask(pending)
      prove every k in 0..block_size {
        has_bit(same, k) == (has_bit(pending, k) and row[first + k] == color)
      }

      prove has_bit(same, pending.trailing_zeros())
      proof plain.ends_of_mask(same)
      proof is_taken(row, y, first, pending, same, pending ^ same, color)
      tallies.add(color, Tally {
        cells: same.count_ones(),
        columns: columns_of(same, first),
        rows: Span { start: y, end: y + 1 },
      })

      pending ^= same
    }
  }

  while pending != 0 {
    invariant lies_in(pending, first, columns)
    invariant every figure: Figure {
      figure.join(tallies.figure(figure), in_mask(figure, row, y, first, pending)) == figure.join(
        (old tallies).figure(figure),
        in_row(figure, row, y, columns.start, columns.end),
      )
    }

    single = first + pending.trailing_zeros()
    proof plain.ends_of_mask(pending)
    proof cell_is_taken(row, y, first, pending, masks.clear_first_set_bit(pending))
    tallies.add_cell(row[single], single, y)
    pending = masks.clear_first_set_bit(pending)
  }

  proof none_is_pending(row, y, first)
}

// Returns the columns from a mask's first bit to its last, where bit 0 is the column `first`.
pub inline fn columns_of(mask: u64, first: Position) -> Span {
  Span { start: first + mask.trailing_zeros(), end: first + mask.bit_width() }
}

// Returns a mask with the bits from `start` up to `end` set.
pub inline fn block_bits(start: Int, end: Int) -> u64 {
  require 0 <= start < end <= block_size
  claim every k in 0..block_size { has_bit(result, k) == (start <= k < end) }

  (u64.max_value() <<% start) & (u64.max_value() >> (block_size - end))
}
