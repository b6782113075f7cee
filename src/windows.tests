import random
import ./axis { max_millimeters }
import ./model
import ./tally { max_side }

fn outline(corners: [(Int, Int)]) -> List<Point> { corners.map(((x, y)) => Point { x, y }) }

fn is_set(mask: [u64], x: Int) -> Bool { (mask[x / 64] >> (x % 64)) & 1 == 1 }

// Draws a wall of 6 by 3 cells, each 10 mm square, with its top row first.
fn picture(outlines: [List<Point>]) -> List<Text> {
  windows = Windows.new(outlines, Axis { length: 60, cells: 6 }, Axis { length: 30, cells: 3 })
  [2, 1, 0].map(y => {
    mask = windows.row_mask(y)
    List.filled_by(6, x => if is_set(mask, x) { "#" } else { "." }).join("")
  })
}

test "a door reaches the ground, and a gable narrows" {
  expect picture([outline([(10, 0), (30, 0), (30, 20), (10, 20)])])
    == ["......", ".##...", ".##..."]
  expect picture([outline([(0, 0), (60, 0), (30, 30)])]) == ["..#...", ".###..", "#####."]
}

test "a center on the left or bottom edge is inside, and one on the right or top isn't" {
  expect picture([outline([(5, 5), (25, 5), (25, 25), (5, 25)])]) == ["......", "##....", "##...."]
}

test "outlines that overlap or touch make one window" {
  left = outline([(0, 10), (25, 10), (25, 20), (0, 20)])
  from = each(10, 25)
  right = outline([(from, 10), (50, 10), (50, 20), (from, 20)])
  expect picture([left, right]) == ["......", "#####.", "......"]
}

test "a diagonal across the longest wall and the finest grid" {
  axis = Axis { length: max_millimeters, cells: max_side }
  far = max_millimeters
  mask = Windows.new([outline([(0, 0), (far, 0), (far, far)])], axis, axis).row_mask(max_side - 2)
  expect mask.last() == u64(3) << 62
  expect mask[..mask.size - 1].all(word => word == 0)
}

// On a short wall, many centers fall exactly on an edge or a corner.
test "any outlines match a test of each cell" (seed: u32, is_short: Bool) {
  var rng = random.new(seed)
  longest = if is_short { 12 } else { max_millimeters }
  across = Axis { length: 1 + rng.below(longest), cells: 1 + rng.below(200) }
  up = Axis { length: 1 + rng.below(longest), cells: 1 + rng.below(12) }
  outlines = model.any_outlines(edit rng, across.length, up.length)
  windows = Windows.new(outlines, across, up)
  for y in 0..up.cells {
    mask = windows.row_mask(y)
    for x in 0..across.cells {
      expect is_set(mask, x) == model.is_window(outlines, across, up, x, y)
    }
  }
}
