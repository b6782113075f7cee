import random
import ./model { outline }

test "a crossing counts even if another edge ends there, or it's as slight as can be" {
  expect crosses_itself(outline([(0, 0), (4, 4), (4, 0), (0, 4), (0, 2), (2, 2), (0, 1)]))

  // The third corner is less than a millionth of a millimeter below the first edge.
  far = max_millimeters
  expect not crosses_itself(outline([(0, 0), (far, far - 1), (far - 1, far - 2), (far, 0)]))
  expect crosses_itself(outline([(0, 0), (far, far - 1), (far - 1, far - 2), (1, 1)]))
}

test "passing through itself at a corner isn't a crossing" {
  expect not crosses_itself(outline([(0, 0), (2, 2), (4, 4), (4, 0), (0, 4)]))
}

test "every outline of five corners on a small lattice matches a test of each pair of edges" {
  points = List.filled_by(9, i => Point { x: i / 3, y: i % 3 })
  for number in 0..9.pow(5) {
    corners = List.filled_by(5, i => points[number / 9.pow(i) % 9])
    expect crosses_itself(corners) == model.crosses_itself(corners)
  }
}

test "tangled outlines match a test of each pair of edges" (seed: u32) {
  var rng = random.new(seed)
  for size in [8, max_millimeters] {
    corners = model.any_tangled_outline(edit rng, size, size)
    expect crosses_itself(corners) == model.crosses_itself(corners)
  }
}

// That the sweep can find each edge again isn't proved, so this also gives it many crossings.
test "two tangles joined into one outline match a test of each pair of edges" (seed: u32) {
  var rng = random.new(seed)
  corners = model.any_tangled_outline(edit rng, 8, 8) + model.any_tangled_outline(edit rng, 8, 8)
  expect crosses_itself(corners) == model.crosses_itself(corners)
}
