// A plain scan gives the same figures however its cells are shared out.
part of plain

pub proof fn side_by_side(
  left: Int,
  middle: Int,
  right: Int,
  bottom: Int,
  top: Int,
  paint: fn(Int, Int) -> u8?,
) {
  require left <= middle <= right
  decreases right - middle
  claim every figure: Figure {
    figure.in_box(left, right, bottom, top, paint) == figure.join(
      figure.in_box(left, middle, bottom, top, paint),
      figure.in_box(middle, right, bottom, top, paint),
    )
  }

  if middle < right { side_by_side(left, middle, right - 1, bottom, top, paint) }
}

pub proof fn stacked_in_column(
  x: Int,
  bottom: Int,
  middle: Int,
  top: Int,
  paint: fn(Int, Int) -> u8?,
) {
  require bottom <= middle <= top
  decreases top - middle
  claim every figure: Figure {
    figure.in_column(x, bottom, top, paint) == figure.join(
      figure.in_column(x, bottom, middle, paint),
      figure.in_column(x, middle, top, paint),
    )
  }

  if middle < top { stacked_in_column(x, bottom, middle, top - 1, paint) }
}

pub proof fn stacked(
  left: Int,
  right: Int,
  bottom: Int,
  middle: Int,
  top: Int,
  paint: fn(Int, Int) -> u8?,
) {
  require bottom <= middle <= top
  decreases right - left
  claim every figure: Figure {
    figure.in_box(left, right, bottom, top, paint) == figure.join(
      figure.in_box(left, right, bottom, middle, paint),
      figure.in_box(left, right, middle, top, paint),
    )
  }

  if left < right {
    stacked(left, right - 1, bottom, middle, top, paint)
    stacked_in_column(right - 1, bottom, middle, top, paint)
  }
}

proof fn same_in_column(
  figure: Figure,
  x: Int,
  bottom: Int,
  top: Int,
  a: fn(Int, Int) -> u8?,
  b: fn(Int, Int) -> u8?,
) {
  require every y in bottom..top { (a(x, y) == figure.value) == (b(x, y) == figure.value) }
  decreases top - bottom
  claim figure.in_column(x, bottom, top, a) == figure.in_column(x, bottom, top, b)

  if bottom < top { same_in_column(figure, x, bottom, top - 1, a, b) }
}

// A figure depends only on which of the box's cells have its color.
pub proof fn same_color(
  figure: Figure,
  left: Int,
  right: Int,
  bottom: Int,
  top: Int,
  a: fn(Int, Int) -> u8?,
  b: fn(Int, Int) -> u8?,
) {
  require every x in left..right {
    every y in bottom..top { (a(x, y) == figure.value) == (b(x, y) == figure.value) }
  }

  decreases right - left
  claim figure.in_box(left, right, bottom, top, a) == figure.in_box(left, right, bottom, top, b)

  if left < right {
    same_color(figure, left, right - 1, bottom, top, a, b)
    same_in_column(figure, right - 1, bottom, top, a, b)
  }
}

pub proof fn same_paint(
  left: Int,
  right: Int,
  bottom: Int,
  top: Int,
  a: fn(Int, Int) -> u8?,
  b: fn(Int, Int) -> u8?,
) {
  require every x in left..right {
    every y in bottom..top { a(x, y) == b(x, y) }
  }

  claim every figure: Figure {
    figure.in_box(left, right, bottom, top, a) == figure.in_box(left, right, bottom, top, b)
  } by {
    same_color(figure, left, right, bottom, top, a, b)
  }
}

pub proof fn absent(
  figure: Figure,
  left: Int,
  right: Int,
  bottom: Int,
  top: Int,
  paint: fn(Int, Int) -> u8?,
) {
  require every x in left..right {
    every y in bottom..top { paint(x, y) != figure.value }
  }

  decreases right - left
  claim figure.in_box(left, right, bottom, top, paint) == 0

  if left < right { absent(figure, left, right - 1, bottom, top, paint) }
}

pub proof fn unpainted(left: Int, right: Int, bottom: Int, top: Int, paint: fn(Int, Int) -> u8?) {
  require every x in left..right {
    every y in bottom..top { paint(x, y) is none }
  }

  claim every figure: Figure { figure.in_box(left, right, bottom, top, paint) == 0 }
}

// Whether a cell's paint is in just one of two layers.
pub spec fn is_split(whole: u8?, a: u8?, b: u8?) -> Bool {
  (whole == a and b is none) or (whole == b and a is none)
}

proof fn layered_in_column(
  x: Int,
  bottom: Int,
  top: Int,
  whole: fn(Int, Int) -> u8?,
  a: fn(Int, Int) -> u8?,
  b: fn(Int, Int) -> u8?,
) {
  require every y in bottom..top { is_split(whole(x, y), a(x, y), b(x, y)) }
  decreases top - bottom
  claim every figure: Figure {
    figure.in_column(x, bottom, top, whole)
      == figure.join(figure.in_column(x, bottom, top, a), figure.in_column(x, bottom, top, b))
  }

  if bottom < top { layered_in_column(x, bottom, top - 1, whole, a, b) }
}

pub proof fn layered(
  left: Int,
  right: Int,
  bottom: Int,
  top: Int,
  whole: fn(Int, Int) -> u8?,
  a: fn(Int, Int) -> u8?,
  b: fn(Int, Int) -> u8?,
) {
  require every x in left..right {
    every y in bottom..top { is_split(whole(x, y), a(x, y), b(x, y)) }
  }

  decreases right - left
  claim every figure: Figure {
    figure.in_box(left, right, bottom, top, whole) == figure.join(
      figure.in_box(left, right, bottom, top, a),
      figure.in_box(left, right, bottom, top, b),
    )
  }

  if left < right {
    layered(left, right - 1, bottom, top, whole, a, b)
    layered_in_column(right - 1, bottom, top, whole, a, b)
  }
}

proof fn bounds_column(figure: Figure, x: Int, bottom: Int, top: Int, paint: fn(Int, Int) -> u8?) {
  decreases top - bottom

  spec found = figure.in_column(x, bottom, top, paint)
  claim every y in bottom..top { paint(x, y) != figure.value or figure.at(x, y) <= found }
  claim found == 0 or any y in bottom..top {
    paint(x, y) == figure.value and (figure.measure is :cells or figure.at(x, y) == found)
  }

  if bottom < top { bounds_column(figure, x, bottom, top - 1, paint) }
}

// Each cell of a color is counted and is inside its box, and each side of the box touches one.
pub proof fn bounds(
  figure: Figure,
  left: Int,
  right: Int,
  bottom: Int,
  top: Int,
  paint: fn(Int, Int) -> u8?,
) {
  decreases right - left

  spec found = figure.in_box(left, right, bottom, top, paint)
  claim every x in left..right {
    every y in bottom..top { paint(x, y) != figure.value or figure.at(x, y) <= found }
  }

  claim found == 0 or any x in left..right {
    any y in bottom..top {
      paint(x, y) == figure.value and (figure.measure is :cells or figure.at(x, y) == found)
    }
  }

  if left < right {
    bounds(figure, left, right - 1, bottom, top, paint)
    bounds_column(figure, right - 1, bottom, top, paint)
  }
}

// A side of the box is at the color's furthest cell.
pub proof fn furthest(
  figure: Figure,
  left: Int,
  right: Int,
  bottom: Int,
  top: Int,
  paint: fn(Int, Int) -> u8?,
  far_x: Int,
  far_y: Int,
) {
  require figure.measure is not :cells, figure.at(far_x, far_y) >= 0
  require left <= far_x < right, bottom <= far_y < top, paint(far_x, far_y) == figure.value
  require every x in left..right {
    every y in bottom..top {
      paint(x, y) != figure.value or figure.at(x, y) <= figure.at(far_x, far_y)
    }
  }

  claim figure.in_box(left, right, bottom, top, paint) == figure.at(far_x, far_y)

  bounds(figure, left, right, bottom, top, paint)
}

// A box that's only painted from `start` up to `end` has the figures of those columns.
pub proof fn trimmed(
  left: Int,
  start: Int,
  end: Int,
  right: Int,
  bottom: Int,
  top: Int,
  wide: fn(Int, Int) -> u8?,
  narrow: fn(Int, Int) -> u8?,
) {
  require left <= start <= end <= right
  require every x in left..right {
    every y in bottom..top {
      wide(x, y) == if start <= x < end { narrow(x, y) } else { none }
    }
  }

  claim every figure: Figure {
    figure.in_box(left, right, bottom, top, wide) == figure.in_box(start, end, bottom, top, narrow)
  }

  side_by_side(left, start, right, bottom, top, wide)
  side_by_side(start, end, right, bottom, top, wide)
  unpainted(left, start, bottom, top, wide)
  unpainted(end, right, bottom, top, wide)
  same_paint(start, end, bottom, top, wide, narrow)
}

// The same, for a wall that's only painted in one box.
pub proof fn framed(
  width: Int,
  height: Int,
  columns: Span,
  rows: Span,
  wide: fn(Int, Int) -> u8?,
  narrow: fn(Int, Int) -> u8?,
) {
  require columns.start <= columns.end <= width, rows.start <= rows.end <= height
  require every x in 0..width {
    every y in 0..height {
      wide(x, y) == if columns.has(x) and rows.has(y) { narrow(x, y) } else { none }
    }
  }

  claim every figure: Figure {
    figure.in_box(0, width, 0, height, wide)
      == figure.in_box(columns.start, columns.end, rows.start, rows.end, narrow)
  }

  stacked(0, width, 0, rows.start, height, wide)
  stacked(0, width, rows.start, rows.end, height, wide)
  unpainted(0, width, 0, rows.start, wide)
  unpainted(0, width, rows.end, height, wide)
  trimmed(0, columns.start, columns.end, width, rows.start, rows.end, wide, narrow)
}

// A mask's first and last bits are where the code takes them to be.
pub proof fn ends_of_mask(mask: u64) {
  require mask != 0
  claim has_bit(mask, mask.trailing_zeros()) and has_bit(mask, mask.bit_width() - 1)
  claim every k in 0..64 {
    if has_bit(mask, k) { mask.trailing_zeros() <= k < mask.bit_width() }
  }
}

pub proof fn ones_of_mask(mask: u64) {
  claim mask.count_ones() == range_list(0, 64).count(k => has_bit(mask, k))
}

pub proof fn holds_cell(
  figure: Figure,
  left: Int,
  right: Int,
  bottom: Int,
  top: Int,
  paint: fn(Int, Int) -> u8?,
  x: Int,
  y: Int,
) {
  require left <= x < right, bottom <= y < top, paint(x, y) == figure.value
  claim figure.in_box(left, right, bottom, top, paint) >= figure.at(x, y)

  bounds(figure, left, right, bottom, top, paint)
}

// Some of a picture's rows have the same figures by themselves.
pub proof fn same_rows(part: Picture, whole: Picture, columns: Span, bottom: Int) {
  spec width = Int(whole.across.cells)

  require part.outlines == whole.outlines, part.across == whole.across, part.up == whole.up
  require columns.end <= width,
    part.top <= whole.top,
    part.cells.size == (part.top - bottom) * width
  require appears_at(whole.cells, part.cells, (whole.top - part.top) * width)

  claim every figure: Figure {
    part.figure(figure, columns, bottom, part.top)
      == whole.figure(figure, columns, bottom, part.top)
  }

  same_paint(
    columns.start,
    columns.end,
    bottom,
    part.top,
    (x, y) => part.paint(x, y),
    (x, y) => whole.paint(x, y),
  )
}

pub proof fn stacked_rows(picture: Picture, columns: Span, bottom: Int, middle: Int, top: Int) {
  require bottom <= middle <= top
  claim every figure: Figure {
    picture.figure(figure, columns, bottom, top) == figure.join(
      picture.figure(figure, columns, bottom, middle),
      picture.figure(figure, columns, middle, top),
    )
  }

  stacked(columns.start, columns.end, bottom, middle, top, (x, y) => picture.paint(x, y))
}

pub proof fn no_rows(left: Int, right: Int, y: Int, paint: fn(Int, Int) -> u8?) {
  claim every figure: Figure { figure.in_box(left, right, y, y, paint) == 0 }
}
