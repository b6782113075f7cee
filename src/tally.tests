import random

// Scans the row both ways, adding to tallies that already hold something.
fn expect_same_tallies(row: [u8], columns: Span) {
  var fast = Tallies.new(), slow = Tallies.new()
  for y in [7, 3] {
    scan(row, y, columns, edit fast)
    scan_cell_by_cell(row, y, columns, edit slow)
  }

  expect fast == slow
}

test "counts and bounds each color, over two stretches of a row" {
  var tallies = Tallies.new()
  row = List.filled_by(200, x => if 60 <= x < 130 { u8(255) } else { u8(0) })
  scan(row, 5, Span { start: 10, end: 120 }, edit tallies)
  scan(row, 5, Span { start: 140, end: 199 }, edit tallies)

  rows = Span { start: 5, end: 6 }
  expect tallies.get(0) == Tally { cells: 109, columns: Span { start: 10, end: 199 }, rows }
  expect tallies.get(255) == Tally { cells: 60, columns: Span { start: 60, end: 120 }, rows }
  for value in 1..255 { expect tallies.get(u8(value)) == Tally {} }
}

test "a stretch can start and end anywhere in a block" {
  row = List.filled_by(each(128, 131), x => u8(x * x % 11))
  edges = [0, 1, 31, 32, 63, 64, 65, 127, 128, row.size]
  expect_same_tallies(row, Span { start: each(edges), end: each(edges) })
}

test "blocks with about as many colors as are compared" {
  colors = each(1..=max_comparisons + 2)
  row = List.filled_by(128, x => u8(x % colors))
  expect_same_tallies(row, Span { start: 0, end: 128 })
}

test "flat, dithered and noisy rows match a scan of one cell at a time" (
  seed: u32,
  last_color: u8,
) {
  var rng = random.new(seed), row = List<u8>()
  width = rng.below(400)
  longest_run = [1, 3, 100][rng.below(3)]
  while row.size < width {
    row.grow_by(1 + rng.below(longest_run), u8(rng.below(Int(last_color) + 1)))
  }

  start = rng.below(row.size + 1)
  end = start + rng.below(row.size - start + 1)
  expect_same_tallies(row, Span { start, end })
}
