import random

// Scans each band's stretches both ways, from the top band down.
fn expect_same_in(cells: [u8], width: Position, stretches_of: fn(Int) -> List<Span>) {
  var scanner = Scanner.new(Span { start: 0, end: width }), slow = Tallies.new()
  for i, band_cells in cells.chunks(band_height * width).list() {
    top = 3 + cells.size / width - i * band_height
    for stretch in stretches_of(i) {
      scanner.add(Band { cells: band_cells, width, top }, stretch)
      for above, row in band_cells.chunks(width).list() {
        tally.scan_cell_by_cell(row, top - 1 - above, stretch, edit slow)
      }
    }
  }

  fast = scanner.take_tallies()
  for value in 0..256 { expect fast.get(u8(value)) == slow.get(u8(value)) }
}

fn expect_same_tallies(cells: [u8], width: Position, columns: Span) {
  expect_same_in(cells, width, _ => [columns])
}

fn picture(width: Size, bands: Size, color_at: fn(Int, Int) -> Int) -> List<u8> {
  List.filled_by(width * bands * band_height, i => u8(color_at(i % width, i / width)))
}

test "a lone cell is found in any row of a flat tile" {
  (lone_x, lone_row) = (each(0, 63), each(band_height..2 * band_height))
  cells = picture(64, 3, (x, row) => if x == lone_x and row == lone_row { 0 } else { 255 })
  expect_same_tallies(cells, 64, Span { start: 0, end: 64 })
}

test "a stretch can start and end anywhere in a block, even a short one" {
  width = each(128, 131)
  cells = picture(width, 2, (x, row) => (x + row) / 20)
  edges = [0, 1, 63, 64, 65, 128, width]
  expect_same_tallies(cells, width, Span { start: each(edges), end: each(edges) })
}

test "a band may be left out, or have two stretches in one block" {
  cells = picture(64, 4, (x, row) => Int(x + row > 50) + Int(x > row + 20) * 2)
  choices: List<List<Span>> = [
    [],
    [Span { start: 0, end: 64 }],
    [Span { start: 0, end: 30 }, Span { start: 33, end: 64 }],
  ]
  chosen = [each(0..3), each(0..3), each(0..3), 0]
  expect_same_in(cells, 64, band => choices[chosen[band]])
}

test "tiles with about as many colors as are compared" {
  colors = each(max_colors - 1..=max_colors + 1)
  shift = each(0, 1, 100)
  cells = picture(64, 3, (x, row) => (x + row) % colors + row / band_height * shift)
  expect_same_tallies(cells, 64, Span { start: 0, end: 64 })
}

test "a color that outlasts thin stripes ends in the right row" {
  last_row = each(band_height - 1, band_height, band_height + 5)
  cells = picture(64, 3, (x, row) => if x == 0 and row <= last_row { 200 } else { row * 3 / 4 })
  expect_same_tallies(cells, 64, Span { start: 0, end: 64 })
}

test "tiles are used again after noise has ended" {
  cells = picture(64, noisy_bands + 3, (x, row) => if row < band_height { x } else { x / 40 })
  expect_same_tallies(cells, 64, Span { start: 0, end: 64 })
}

test "flat, dithered and noisy shapes match a scan of one cell at a time" (seed: u32) {
  var rng = random.new(seed)
  width = block_size + rng.below(100)
  var cells = picture(width, 3, (_, _) => 0)
  for _ in 0..rng.below(8) {
    (center_x, center_row, radius) = (rng.below(width), rng.below(3 * band_height), rng.below(40))
    (first_color, colors) = (rng.below(256), [1, 1, 4, 4, 30][rng.below(5)])
    for i in 0..cells.size {
      if (i % width - center_x).pow(2) + (i / width - center_row).pow(2) > radius.pow(2) {
        continue
      }

      cells[i] = u8((first_color + rng.below(colors)) % 256)
    }
  }

  start = rng.below(width + 1)
  expect_same_tallies(cells, width, Span { start, end: start + rng.below(width - start + 1) })
}
