import random
import ./axis { max_millimeters }
import ./coordinates { max_side }
import ./model { outline }

// Returns the windows of each row from the top down, as the courses give them.
fn rows_of(windows: Windows) -> List<List<Span>> {
  var rows = List<List<Span>>()
  while rows.size < windows.up.cells {
    course = windows.top_course(Span { start: 0, end: windows.up.cells - rows.size })
    rows.grow_by(course.rows.end - course.rows.start, course.windows)
  }

  rows
}

fn is_set(row: [Span], x: Int) -> Bool { row.any(span => span.has(x)) }

// Draws a wall of 6 by 3 cells, each 10 mm square, with its top row first.
fn picture(outlines: [List<Point>]) -> List<Text> {
  windows = Windows.new(outlines, Axis { length: 60, cells: 6 }, Axis { length: 30, cells: 3 })
  rows_of(windows)
    .map(row => List.filled_by(6, x => if is_set(row, x) { "#" } else { "." }).join(""))
}

test "a door reaches the ground, and a gable narrows" {
  expect picture([outline([(10, 0), (30, 0), (30, 20), (10, 20)])])
    == ["......", ".##...", ".##..."]
  expect picture([outline([(0, 0), (60, 0), (30, 30)])]) == ["..#...", ".###..", "#####."]
}

test "a center on the left or bottom edge is inside, and one on the right or top isn't" {
  expect picture([outline([(5, 5), (25, 5), (25, 25), (5, 25)])]) == ["......", "##....", "##...."]
}

test "outlines that overlap or touch make one window" {
  left = outline([(0, 10), (25, 10), (25, 20), (0, 20)])
  from = each(10, 25)
  right = outline([(from, 10), (50, 10), (50, 20), (from, 20)])
  expect picture([left, right]) == ["......", "#####.", "......"]
}

test "a diagonal across the longest wall and the finest grid" {
  axis = Axis { length: max_millimeters, cells: max_side }
  far = max_millimeters
  windows = Windows.new([outline([(0, 0), (far, 0), (far, far)])], axis, axis)
  expect windows.top_course(Span { start: 0, end: max_side - 1 }).windows
    == [Span { start: max_side - 2, end: max_side }]
}

test "upright sides make one course, and a sloping side makes one of each row" {
  axis = Axis { length: 100, cells: 100 }
  house = outline([(10, 10), (30, 10), (30, 50), (20, 60), (10, 50)])
  windows = Windows.new([house], axis, axis)
  expect [100, 55, 50, 10].map(end => windows.top_course(Span { start: 5, end }).rows.start)
    == [60, 54, 10, 5]
}

// On a short wall, many centers fall exactly on an edge or a corner.
test "any outlines match a test of each cell" (seed: u32, is_short: Bool) {
  var rng = random.new(seed)
  longest = if is_short { 12 } else { max_millimeters }
  across = Axis { length: 1 + rng.below(longest), cells: 1 + rng.below(200) }
  up = Axis { length: 1 + rng.below(longest), cells: 1 + rng.below(12) }
  outlines = model.any_outlines(edit rng, across.length, up.length)
  for y, row in rows_of(Windows.new(outlines, across, up)).reversed() {
    for x in 0..across.cells {
      expect is_set(row, x) == model.is_window(outlines, across, up, x, y)
    }
  }
}
