// The plain scan that the counting is proved to match. It looks at one cell at a time, and is never
// built into the program.
//
// A scan is given the wall as a function from x and y to the value that's painted there, if any.
part proofs/plain

import ./axis { Axis }
import ./coordinates { Span, max_side }
import ./tally { Tally }
import ./windows { Point, is_window }

// The five numbers that a scan finds for a color. Each side of its box is measured from the far
// edge of the largest grid, so that a larger number is a larger box, and 0 means no cells.
pub type Measure = cells | left | right | bottom | top

// One of those numbers, for the color that has this value.
pub data Figure { value: u8, measure: Measure }

pub spec fn Figure.of(self, tally: Tally) -> Int {
  match @measure {
    :cells => tally.cells
    :left => max_side - tally.columns.start
    :right => tally.columns.end
    :bottom => max_side - tally.rows.start
    :top => tally.rows.end
  }
}

// The same, for a tally of the color that has this value.
pub spec fn Figure.of_color(self, value: u8, tally: Tally) -> Int {
  if value == @value { @of(tally) } else { 0 }
}

// The figure for a single cell of the color.
pub spec fn Figure.at(self, x: Int, y: Int) -> Int {
  match @measure {
    :cells => 1
    :left => max_side - x
    :right => x + 1
    :bottom => max_side - y
    :top => y + 1
  }
}

// Combines the figures for two sets of cells that have none in common.
pub spec fn Figure.join(self, a: Int, b: Int) -> Int {
  if @measure is :cells { a + b } else { max(a, b) }
}

// Scans column x, from row `bottom` up to `top`.
pub spec fn Figure.in_column(
  self,
  x: Int,
  bottom: Int,
  top: Int,
  paint: fn(Int, Int) -> u8?,
) -> Int {
  opaque

  decreases top - bottom
  claim result >= 0

  if top <= bottom { return 0 }
  below = @in_column(x, bottom, top - 1, paint)
  if paint(x, top - 1) == @value { @join(below, @at(x, top - 1)) } else { below }
}

// Scans the columns from `left` up to `right`, and the rows from `bottom` up to `top`.
pub spec fn Figure.in_box(
  self,
  left: Int,
  right: Int,
  bottom: Int,
  top: Int,
  paint: fn(Int, Int) -> u8?,
) -> Int {
  opaque

  decreases right - left
  claim result >= 0

  if right <= left { return 0 }
  @join(@in_box(left, right - 1, bottom, top, paint), @in_column(right - 1, bottom, top, paint))
}

// Looks a cell up in whole rows of the grid, which go down from just under `top`.
pub spec fn value_at(cells: [u8], width: Int, top: Int, x: Int, y: Int) -> u8? {
  opaque

  cells.get((top - 1 - y) * width + x)
}

// Such rows, on a wall that has windows.
pub spec data Picture {
  outlines: List<List<Point>>,
  across: Axis,
  up: Axis,
  cells: List<u8>,
  top: Int,
}

// Windows take no paint, whatever the design shows behind them.
pub spec fn Picture.paint(self, x: Int, y: Int) -> u8? {
  if is_window(@outlines, @across, @up, x, y) {
    none
  } else {
    value_at(@cells, @across.cells, @top, x, y)
  }
}

pub spec fn Picture.figure(self, figure: Figure, columns: Span, bottom: Int, top: Int) -> Int {
  figure.in_box(columns.start, columns.end, bottom, top, (x, y) => @paint(x, y))
}
