// Finds the cells of a row that are windows, from the windows' outlines.
//
// A cell is a window if its center is inside any outline. An outline includes its left and bottom
// edges but not its right and top ones, so two that touch leave no seam.
import ./axis { Axis, Millimeters }
import ./coordinates { Position, Span }
import ./spans

// A place on the wall, from its bottom left corner.
pub data Point { x: Millimeters, y: Millimeters }

// Whether the center of cell (x, y) is to the left of the line up from `low` to `high`. All lengths
// are scaled to make the center's whole.
spec fn is_left_of(low: Point, high: Point, across: Axis, up: Axis, x: Int, y: Int) -> Bool {
  opaque

  right_of_low = (2 * x + 1) * across.length - 2 * across.cells * low.x
  above_low = (2 * y + 1) * up.length - 2 * up.cells * low.y
  right_of_low * up.cells * (high.y - low.y) < above_low * across.cells * (high.x - low.x)
}

// Whether a ray to the left from the cell's center crosses the side that starts at corner i.
spec fn crosses(corners: [Point], i: Int, across: Axis, up: Axis, x: Int, y: Int) -> Bool {
  corners.get(i) is some(a)
    and corners.get((i + 1) % corners.size) is some(b)
    and up.is_before(y, a.y, 1) != up.is_before(y, b.y, 1)
    and not (if a.y < b.y {
      is_left_of(a, b, across, up, x, y)
    } else {
      is_left_of(b, a, across, up, x, y)
    })
}

// The rule: a cell is a window if that ray crosses an odd number of some outline's sides.
pub spec fn is_window(outlines: [List<Point>], across: Axis, up: Axis, x: Int, y: Int) -> Bool {
  opaque

  any corners in outlines {
    range_list(0, corners.size).count(i => crosses(corners, i, across, up, x, y)) % 2 == 1
  }
}

// Whether the outline, taken alone, has some cell's center inside it.
pub spec fn has_a_center(corners: List<Point>, across: Axis, up: Axis) -> Bool {
  opaque

  any x in 0..across.cells {
    any y in 0..up.cells { is_window([corners], across, up, x, y) }
  }
}

// A side of an outline, with the rows whose centers it passes.
data Edge { low: Point, high: Point, rows: Span }

type Window { rows: Span, edges: List<Edge> }
  claim every edge in @edges {
    @rows.start <= edge.rows.start and edge.rows.end <= @rows.end
  }

spec fn crossed(edges: [Edge], across: Axis, up: Axis, x: Int, y: Int) -> Int {
  edges.count(edge => edge.rows.has(y) and not is_left_of(edge.low, edge.high, across, up, x, y))
}

// Rows that all have their windows in the same columns, which are in order and don't touch.
pub data Course { rows: Span, windows: List<Span> }

pub type Windows { pub readonly across: Axis, up: Axis, windows: List<Window> }

pub spec fn Windows.hide(self, x: Int, y: Int) -> Bool {
  opaque

  any window in @windows { crossed(window.edges, @across, @up, x, y) % 2 == 1 }
}

pub spec fn Windows.are(self, outlines: [List<Point>], up: Axis) -> Bool {
  opaque

  every x: Int {
    every y in 0..up.cells { @hide(x, y) == is_window(outlines, @across, up, x, y) }
  }
}

// Each outline lists a polygon's corners in order, and all of them have to be on the wall.
pub fn Windows.new(outlines: [List<Point>], across: Axis, up: Axis) -> Windows {
  claim result.across == across and result.are(outlines, up)

  Windows { across, up, windows: outlines.map(corners => Window.new(corners, across, up)) }
}

fn Window.new(corners: [Point], across: Axis, up: Axis) -> Window {
  claim every x: Int {
    every y in 0..up.cells {
      crossed(result.edges, across, up, x, y)
        == range_list(0, corners.size).count(i => crosses(corners, i, across, up, x, y))
    }
  }

  var edges = List<Edge>(), all_rows = Span { start: up.cells, end: 0 }
  for i, corner in corners {
    invariant every x: Int {
      every y in 0..up.cells {
        crossed(edges, across, up, x, y)
          == range_list(0, i).count(j => crosses(corners, j, across, up, x, y))
      }
    }

    next = corners[(i + 1) % corners.size]
    (low, high) = if corner.y < next.y { (corner, next) } else { (next, corner) }
    rows = Span { start: up.cells_before(low.y), end: up.cells_before(high.y) }

    if rows.start == rows.end { continue }

    edges.push(Edge { low, high, rows })
    all_rows = all_rows.around(rows)
  }

  Window { rows: all_rows, edges }
}

// Whether the course's spans have just the cells that are windows, in every one of its rows.
pub spec fn Windows.agree_with(self, course: Course) -> Bool {
  spans.are_in_order(course.windows) and every x in 0..@across.cells {
    every y in course.rows.start..course.rows.end { spans.has(course.windows, x) == @hide(x, y) }
  }
}

// Returns the course that reaches down from the top of `rows` for as long as the windows are sure
// to stay the same. That may be just one row, and is at most all of them.
pub fn Windows.top_course(self, rows: Span) -> Course {
  require rows.start < rows.end
  claim rows.start <= result.rows.start < result.rows.end == rows.end
  claim @agree_with(result)
  claim every x: Int {
    if spans.has(result.windows, x) { x < @across.cells }
  }

  y = rows.end - 1
  var lowest = rows.start, windows = List<Span>(), crossings = List<Position>()
  for i, window in @windows {
    invariant every span in windows { span.end <= @across.cells }
    invariant every x in 0..@across.cells {
      every row in lowest..rows.end {
        spans.has(windows, x)
          == any done in @windows[..i] { crossed(done.edges, @across, @up, x, row) % 2 == 1 }
      }
    }

    if window.rows.start > y or window.rows.end <= lowest { continue }

    lowest = max(lowest, @find_crossings(window, y, edit crossings))
    add_insides(crossings, edit windows)
  }

  Course { rows: Span { start: lowest, end: rows.end }, windows: spans.union(windows) }
}

// Goes down the outline's courses only until one has a cell of it.
pub fn leaves_out_a_cell(corners: List<Point>, across: Axis, up: Axis) -> Bool {
  claim result == has_a_center(corners, across, up)

  alone = Windows.new([corners], across, up)
  var top: Position = up.cells
  while top > 0 {
    invariant every x in 0..across.cells {
      every y in top..up.cells { not alone.hide(x, y) }
    }

    course = alone.top_course(Span { start: 0, end: top })
    if not course.windows.is_empty() {
      prove spans.has(course.windows, course.windows[0].start)
      return true
    }

    top = course.rows.start
  }

  false
}

// Lists where the window's edges cross row y, from the left. Returns the lowest row down to which
// they're sure to cross in the same places.
inline fn Windows.find_crossings(
  self,
  window: Window,
  y: Position,
  edit crossings: List<Position>,
) -> Position {
  claim result <= y and crossings.is_sorted()
  claim every at in crossings { at <= @across.cells }
  claim every x in 0..@across.cells {
    every row in result..y + 1 {
      crossings.count(at => at <= x) == crossed(window.edges, @across, @up, x, row)
    }
  }

  crossings.clear()
  var lowest: Position = 0
  for i, edge in window.edges {
    invariant every x in 0..@across.cells {
      every row in lowest..y + 1 {
        crossings.count(at => at <= x) == crossed(window.edges[..i], @across, @up, x, row)
      }
    }

    if edge.rows.has(y) {
      crossings.push(@cells_left_of(edge, y))
      lowest = max(lowest, if edge.low.x == edge.high.x { edge.rows.start } else { y })
      prove every x in 0..@across.cells {
        every row in lowest..y + 1 {
          is_left_of(edge.low, edge.high, @across, @up, x, row)
            == is_left_of(edge.low, edge.high, @across, @up, x, y)
        }
      }
    } else if edge.rows.end <= y {
      lowest = max(lowest, edge.rows.end)
    }
  }

  // Most windows are crossed twice, and that isn't worth a call to sort.
  if crossings.size != 2 {
    crossings.sort()
  } else if crossings[0] > crossings[1] {
    crossings.swap(0, 1)
  }

  lowest
}

// From the left, the crossings take turns to lead into the window and out of it.
inline fn add_insides(crossings: [Position], edit windows: List<Span>) {
  proved require crossings.is_sorted()
  claim every x: Int {
    spans.has(windows, x) == (spans.has(old windows, x) or crossings.count(at => at <= x) % 2 == 1)
  }

  var i: Size = 0
  while i < crossings.size {
    invariant every x: Int {
      spans.has(windows, x)
        == (spans.has(old windows, x) or crossings[..i].count(at => at <= x) % 2 == 1)
    }

    windows.push(Span { start: crossings[i], end: crossings[i + 1] })

    i += 2
  }
}

// Returns how many cells of row y have their centers to the left of the edge.
fn Windows.cells_left_of(self, edge: Edge, y: Position) -> Position {
  claim every x in 0..@across.cells {
    (x < result) == is_left_of(edge.low, edge.high, @across, @up, x, y)
  }

  // Heights are multiplied by twice the number of rows, to make the row's center a whole number.
  center = (2 * y + 1) * @up.length
  below = center - 2 * @up.cells * edge.low.y
  above = 2 * @up.cells * edge.high.y - center
  @across.cells_before(i128(edge.low.x) * above + i128(edge.high.x) * below, below + above)
}
