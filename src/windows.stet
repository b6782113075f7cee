// Finds the cells of a row that are windows, from the windows' outlines.
//
// A cell is a window if its center is inside any outline. An outline includes its left and bottom
// edges but not its right and top ones, so two that touch leave no seam.
import ./axis { Axis, Millimeters }
import ./tally { Position, Span, block_bits, block_size }

// A place on the wall, from its bottom left corner.
pub data Point { x: Millimeters, y: Millimeters }

// A side of an outline, with the rows whose centers it passes.
data Edge { low: Point, high: Point, rows: Span }

data Window { rows: Span, edges: List<Edge> }

pub type Windows { across: Axis, up: Axis, windows: List<Window> }

// Each outline lists a polygon's corners in order, and all of them have to be on the wall.
pub fn Windows.new(outlines: [List<Point>], across: Axis, up: Axis) -> Windows {
  Windows { across, up, windows: outlines.map(corners => Window.new(corners, up)) }
}

fn Window.new(corners: [Point], up: Axis) -> Window {
  var edges = List<Edge>(), all_rows = Span { start: up.cells, end: 0 }
  for i, corner in corners {
    next = corners[(i + 1) % corners.size]
    (low, high) = if corner.y < next.y { (corner, next) } else { (next, corner) }
    rows = Span { start: up.cells_before(low.y), end: up.cells_before(high.y) }
    if rows.start == rows.end { continue }

    edges.push(Edge { low, high, rows })
    all_rows = Span { start: min(all_rows.start, rows.start), end: max(all_rows.end, rows.end) }
  }

  Window { rows: all_rows, edges }
}

// Returns the mask of row y, in which bit x % 64 of word x / 64 is set if cell x is a window.
pub fn Windows.row_mask(self, y: Position) -> List<u64> {
  var mask = List.filled(@across.cells.ceil_div(block_size), u64(0)), crossings = List<Position>()
  for window in @windows {
    if not window.rows.has(y) { continue }

    crossings.clear()
    for edge in window.edges {
      if edge.rows.has(y) { crossings.push(@cells_left_of(edge, y)) }
    }

    // From the left, the edges take turns to lead into the window and out of it.
    crossings.sort()
    for i in 0..crossings.size by 2 {
      set_bits(edit mask, Span { start: crossings[i], end: crossings[i + 1] })
    }
  }

  mask
}

// Returns how many cells of row y have their centers to the left of the edge.
fn Windows.cells_left_of(self, edge: Edge, y: Position) -> Position {
  // Heights are multiplied by twice the number of rows, to make the row's center a whole number.
  center = (2 * y + 1) * @up.length
  below = center - 2 * @up.cells * edge.low.y
  above = 2 * @up.cells * edge.high.y - center
  @across.cells_before(i128(edge.low.x) * above + i128(edge.high.x) * below, below + above)
}

fn set_bits(edit mask: [u64], cells: Span) {
  var x = cells.start
  while x < cells.end {
    first = x - x % block_size
    end = min(first + block_size, cells.end)
    mask[first / block_size] |= block_bits(x - first, end - first)
    x = end
  }
}
