// Slow and obvious versions of the program's rules, which call none of its code.
import random
import ./axis { Axis }
import ./windows { Point }

// Whether the cell's center is inside an outline: a ray from it to the right crosses an odd number
// of that outline's edges. All lengths are scaled to make the center's whole.
pub fn is_window(outlines: [List<Point>], across: Axis, up: Axis, x: Int, y: Int) -> Bool {
  center_x = i128(2 * x + 1) * across.length
  center_y = i128(2 * y + 1) * up.length
  outlines.any(corners => {
    var is_inside = false, previous = corners[corners.size - 1]
    for corner in corners {
      (x0, y0) = (i128(previous.x) * 2 * across.cells, i128(previous.y) * 2 * up.cells)
      (x1, y1) = (i128(corner.x) * 2 * across.cells, i128(corner.y) * 2 * up.cells)
      turn = (x1 - x0) * (center_y - y0) - (y1 - y0) * (center_x - x0)
      if (y0 <= center_y < y1 and turn > 0) or (y1 <= center_y < y0 and turn < 0) {
        is_inside = not is_inside
      }

      previous = corner
    }

    is_inside
  })
}

// Makes up to three outlines, which may overlap or cross themselves.
pub fn any_outlines(edit rng: random.Rng, width: Int, height: Int) -> List<List<Point>> {
  var outlines = List<List<Point>>()
  for _ in 0..rng.below(4) {
    var corners = List<Point>()
    for _ in 0..3 + rng.below(4) {
      corners.push(Point { x: rng.below(width + 1), y: rng.below(height + 1) })
    }

    outlines.push(corners)
  }

  outlines
}
