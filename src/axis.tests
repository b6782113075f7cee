fn cells_of(strips: [Strip]) -> List<(Int, Int)> {
  strips.map(strip => (Int(strip.cells.start), Int(strip.cells.end)))
}

test "the last strip ends with the wall" {
  strips = Axis { length: 6000, cells: 60 }.strips(2500)
  expect cells_of(strips) == [(0, 25), (25, 50), (50, 60)]
  expect strips[2].start == 5000 and strips[2].end == 6000
}

test "a center on the line between two strips goes to the later one" {
  expect cells_of(Axis { length: 3000, cells: 3 }.strips(1500)) == [(0, 1), (1, 3)]
}

test "a strip that's narrower than a cell may have none" {
  expect cells_of(Axis { length: 3000, cells: 1 }.strips(1000)) == [(0, 0), (0, 1), (1, 1)]
}

test "the longest wall and the finest grid" {
  axis = Axis { length: max_millimeters, cells: max_side }
  expect cells_of(axis.strips(max_millimeters)) == [(0, max_side)]
  expect axis.cells_before(i128(max_millimeters) * 200_000_000_000_000, 200_000_000_000_000)
    == max_side
}

expect Axis { length: 1000, cells: 3 }.extent(Span { start: 1, end: 2 }) == (333, 667)
