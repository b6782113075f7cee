// Finds the cells of a row that are windows, from the windows' outlines.
//
// A cell is a window if its center is inside any outline. An outline includes its left and bottom
// edges but not its right and top ones, so two that touch leave no seam.
import ./axis { Axis, Millimeters }
import ./spans
import ./tally { Position, Span }

// A place on the wall, from its bottom left corner.
pub data Point { x: Millimeters, y: Millimeters }

// A side of an outline, with the rows whose centers it passes.
data Edge { low: Point, high: Point, rows: Span }

data Window { rows: Span, edges: List<Edge> }

// Rows that all have their windows in the same columns, which are in order and don't touch.
pub data Course { rows: Span, windows: List<Span> }

pub type Windows { across: Axis, up: Axis, windows: List<Window> }

// Each outline lists a polygon's corners in order, and all of them have to be on the wall.
pub fn Windows.new(outlines: [List<Point>], across: Axis, up: Axis) -> Windows {
  Windows { across, up, windows: outlines.map(corners => Window.new(corners, up)) }
}

fn Window.new(corners: [Point], up: Axis) -> Window {
  var edges = List<Edge>(), all_rows = Span { start: up.cells, end: 0 }
  for i, corner in corners {
    next = corners[(i + 1) % corners.size]
    (low, high) = if corner.y < next.y { (corner, next) } else { (next, corner) }
    rows = Span { start: up.cells_before(low.y), end: up.cells_before(high.y) }
    if rows.start == rows.end { continue }

    edges.push(Edge { low, high, rows })
    all_rows = Span { start: min(all_rows.start, rows.start), end: max(all_rows.end, rows.end) }
  }

  Window { rows: all_rows, edges }
}

// Returns the course that reaches down from the top of `rows` for as long as the windows are sure
// to stay the same. That may be just one row, and is at most all of them.
pub fn Windows.top_course(self, rows: Span) -> Course {
  require rows.start < rows.end

  y = rows.end - 1
  var lowest = rows.start, windows = List<Span>(), crossings = List<Position>()
  for window in @windows {
    if window.rows.start > y or window.rows.end <= lowest { continue }

    crossings.clear()
    for edge in window.edges {
      if edge.rows.has(y) {
        crossings.push(@cells_left_of(edge, y))
        lowest = max(lowest, if edge.low.x == edge.high.x { edge.rows.start } else { y })
      } else if edge.rows.end <= y {
        lowest = max(lowest, edge.rows.end)
      }
    }

    // From the left, the edges take turns to lead into the window and out of it.
    crossings.sort()
    for i in 0..crossings.size by 2 {
      windows.push(Span { start: crossings[i], end: crossings[i + 1] })
    }
  }

  Course { rows: Span { start: lowest, end: rows.end }, windows: spans.union(windows) }
}

// Returns how many cells of row y have their centers to the left of the edge.
fn Windows.cells_left_of(self, edge: Edge, y: Position) -> Position {
  // Heights are multiplied by twice the number of rows, to make the row's center a whole number.
  center = (2 * y + 1) * @up.length
  below = center - 2 * @up.cells * edge.low.y
  above = 2 * @up.cells * edge.high.y - center
  @across.cells_before(i128(edge.low.x) * above + i128(edge.high.x) * below, below + above)
}
