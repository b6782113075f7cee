// What a plain scan finds in the cells of a block that a mask picks.
part of tally

spec fn picked(row: [u8], first: Int, mask: u64, x: Int) -> u8? {
  if has_bit(mask, x - first) { row.get(x) } else { none }
}

spec fn in_mask(figure: Figure, row: [u8], y: Int, first: Int, mask: u64) -> Int {
  figure.in_box(first, first + block_size, y, y + 1, (x, _) => picked(row, first, mask, x))
}

spec fn lies_in(mask: u64, first: Int, columns: Span) -> Bool {
  every k in 0..block_size {
    if has_bit(mask, k) { columns.start <= first + k < columns.end }
  }
}

proof fn all_are_pending(row: [u8], y: Int, first: Int, columns: Span, mask: u64) {
  require first <= columns.start <= columns.end <= first + block_size
  require every k in 0..block_size {
    has_bit(mask, k) == (columns.start <= first + k < columns.end)
  }

  claim every figure: Figure {
    in_mask(figure, row, y, first, mask) == in_row(figure, row, y, columns.start, columns.end)
  }

  plain.trimmed(
    first,
    columns.start,
    columns.end,
    first + block_size,
    y,
    y + 1,
    (x, _) => picked(row, first, mask, x),
    (x, _) => row.get(x),
  )
}

proof fn none_is_pending(row: [u8], y: Int, first: Int) {
  claim every figure: Figure { in_mask(figure, row, y, first, 0) == 0 }

  plain.unpainted(first, first + block_size, y, y + 1, (x, _) => picked(row, first, 0, x))
}

proof fn counts_bits(row: [u8], y: Int, first: Int, mask: u64, color: u8, size: Int) {
  require 0 <= size <= block_size
  require every k in 0..block_size {
    if has_bit(mask, k) { row.get(first + k) == color }
  }

  decreases size
  claim Figure { value: color, measure: :cells }.in_box(
    first,
    first + size,
    y,
    y + 1,
    (x, _) => picked(row, first, mask, x),
  ) == range_list(0, size).count(k => has_bit(mask, k))

  if size > 0 { counts_bits(row, y, first, mask, color, size - 1) }
}

spec fn of_mask(figure: Figure, y: Int, first: Int, mask: u64) -> Int {
  match figure.measure {
    :cells => mask.count_ones()
    :left => figure.at(first + mask.trailing_zeros(), y)
    else => figure.at(first + mask.bit_width() - 1, y)
  }
}

proof fn one_color(figure: Figure, row: [u8], y: Int, first: Int, mask: u64, color: u8) {
  require mask != 0, 0 <= y < max_side, 0 <= first, first + mask.bit_width() <= max_side
  require every k in 0..block_size {
    if has_bit(mask, k) { row.get(first + k) == color }
  }

  claim in_mask(figure, row, y, first, mask)
    == if figure.value == color { of_mask(figure, y, first, mask) } else { 0 }

  if figure.value != color {
    plain.absent(figure, first, first + block_size, y, y + 1, (x, _) => picked(row, first, mask, x))
  } else if figure.measure is :cells {
    counts_bits(row, y, first, mask, color, block_size)
    plain.ones_of_mask(mask)
  } else {
    plain.ends_of_mask(mask)
    spec lane = if figure.measure is :left { mask.trailing_zeros() } else { mask.bit_width() - 1 }
    plain.furthest(
      figure,
      first,
      first + block_size,
      y,
      y + 1,
      (x, _) => picked(row, first, mask, x),
      first + lane,
      y,
    )
  }
}

proof fn is_taken(row: [u8], y: Int, first: Int, pending: u64, same: u64, rest: u64, color: u8) {
  require same != 0, 0 <= y < max_side, 0 <= first, first + same.bit_width() <= max_side
  require every k in 0..block_size {
    if has_bit(same, k) { has_bit(pending, k) and row.get(first + k) == color }
  }

  require every k in 0..block_size {
    has_bit(rest, k) == (has_bit(pending, k) and not has_bit(same, k))
  }

  claim every figure: Figure {
    in_mask(figure, row, y, first, pending) == figure.join(
      in_mask(figure, row, y, first, rest),
      if figure.value == color { of_mask(figure, y, first, same) } else { 0 },
    )
  } by {
    one_color(figure, row, y, first, same, color)
    plain.layered(
      first,
      first + block_size,
      y,
      y + 1,
      (x, _) => picked(row, first, pending, x),
      (x, _) => picked(row, first, rest, x),
      (x, _) => picked(row, first, same, x),
    )
  }
}

proof fn cell_is_taken(row: [u8], y: Int, first: Int, pending: u64, rest: u64) {
  spec lane = pending.trailing_zeros()

  require pending != 0, 0 <= y < max_side, 0 <= first, first + lane < min(row.size, max_side)
  require every k in 0..block_size { has_bit(rest, k) == (has_bit(pending, k) and k != lane) }

  claim every figure: Figure {
    in_mask(figure, row, y, first, pending) == figure.join(
      in_mask(figure, row, y, first, rest),
      if figure.value == row[first + lane] { figure.at(first + lane, y) } else { 0 },
    )
  }

  spec bit = u64(1) <<% lane
  plain.ends_of_mask(pending)
  prove bit != 0
    and bit.count_ones() == 1
    and bit.trailing_zeros() == lane
    and bit.bit_width() == lane + 1 by bits
  prove every k in 0..block_size { has_bit(bit, k) == (k == lane) }
  is_taken(row, y, first, pending, bit, rest, row[first + lane])
}
