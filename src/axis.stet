// Relates the grid's cells to distances on the wall, in one direction. A cell is wherever its
// center is, and all the arithmetic is exact, so rounding can't put one in two places or in none.
import ./coordinates { Position, Span, max_side }

// Ten kilometers, which together with `max_side` keeps the arithmetic within 128 bits.
pub const max_millimeters = 10_000_000

pub type Millimeters = Int where 0 <= it <= max_millimeters
pub type Length = Int where 1 <= it <= max_millimeters
pub type Side = Int where 1 <= it <= max_side

// The wall's width or height, and the number of cells that it's divided into.
pub data Axis { length: Length, cells: Side }

// Whether a cell's center is less than `numerator / denominator` millimeters along the axis.
pub spec fn Axis.is_before(self, cell: Int, numerator: Int, denominator: Int) -> Bool {
  (2 * cell + 1) * @length * denominator < 2 * @cells * numerator
}

// Returns how many cells have their centers before `numerator / denominator` millimeters.
pub fn Axis.cells_before(self, numerator: i128, denominator: Int = 1) -> Position {
  require denominator >= 1, 0 <= numerator <= i128(@length) * denominator
  claim result <= @cells
  claim every cell in 0..@cells { (cell < result) == @is_before(cell, numerator, denominator) }

  whole = i128(@length) * denominator
  Int((2 * @cells * numerator + whole - 1) / (2 * whole))
}

// A bay or a lift of the scaffold: where it is on the wall, and the cells that it has.
pub data Strip { start: Millimeters, end: Millimeters, cells: Span }

// Whether this is the strip with that number, counting from 1, and has just the cells whose centers
// are in it.
pub spec fn Axis.has_strip(self, size: Length, number: Int, strip: Strip) -> Bool {
  opaque

  strip.start == (number - 1) * size
    and strip.cells.start <= strip.cells.end <= @cells
    and strip.end == min(strip.start + size, @length)
    and every cell in 0..@cells {
      strip.cells.has(cell)
        == (not @is_before(cell, strip.start, 1) and @is_before(cell, strip.end, 1))
    }
}

// Divides the axis into strips of one size, apart from the last, which ends with the wall.
pub fn Axis.strips(self, size: Length) -> List<Strip> {
  claim result.size == @length.ceil_div(size)
  claim every i, strip in result { @has_strip(size, i + 1, strip) }
  claim every j, strip in result {
    strip.cells.end <= @cells and every i in 0..j { result[i].cells.end <= strip.cells.start }
  }

  // No cell is left out, or painted from two places.
  claim every cell in 0..@cells { result.count(strip => strip.cells.has(cell)) == 1 }

  var strips = List<Strip>(), first_cell: Position = 0
  for i in 0..@length.ceil_div(size) {
    invariant every cell in 0..@cells { (cell < first_cell) == @is_before(cell, i * size, 1) }
    invariant every cell in 0..@cells {
      strips.count(strip => strip.cells.has(cell)) == Int(cell < first_cell)
    }

    start = i * size
    end = min(start + size, @length)
    cells = Span { start: first_cell, end: @cells_before(end) }
    prove first_cell <= cells.end by { prove first_cell == 0 or @is_before(first_cell - 1, end, 1) }
    strips.push(Strip { start, end, cells })
    first_cell = cells.end
  }

  strips
}

// Returns where some cells start and end on the wall, rounded outward to whole millimeters.
pub fn Axis.extent(self, cells: Span) -> (Millimeters, Millimeters) {
  require cells.start <= cells.end <= @cells
  claim result.0 * @cells <= cells.start * @length < (result.0 + 1) * @cells
  claim (result.1 - 1) * @cells < cells.end * @length <= result.1 * @cells

  (cells.start * @length / @cells, (cells.end * @length).ceil_div(@cells))
}
