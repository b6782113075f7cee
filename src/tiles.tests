import random

// Scans the bands both ways, from the top one down, carrying the guesses from each to the next.
fn expect_same_tallies(cells: [u8], width: Position, columns: Span) {
  var guesses = List.filled(width.ceil_div(block_size), Guess.new())
  var fast = [Tally {}; 256], plain = [Tally {}; 256], top = 3 + cells.size / width
  for band_cells in cells.chunks(band_height * width) {
    band = Band { cells: band_cells, width, top }
    scan(band, columns, edit guesses, edit fast)
    plain_scan(band, columns, edit guesses, edit plain)
    expect fast == plain
    top -= band_height
  }
}

fn picture(width: Size, bands: Size, color_at: fn(Int, Int) -> Int) -> List<u8> {
  List.filled_by(width * bands * band_height, i => u8(color_at(i % width, i / width)))
}

test "a lone cell is found in any row of a flat tile" {
  (lone_x, lone_row) = (each(0, 63), each(band_height..2 * band_height))
  cells = picture(64, 3, (x, row) => if x == lone_x and row == lone_row { 0 } else { 255 })
  expect_same_tallies(cells, 64, Span { start: 0, end: 64 })
}

test "a stretch can start and end anywhere in a block, even a short one" {
  width = each(128, 131)
  cells = picture(width, 2, (x, row) => (x + row) / 20)
  edges = [0, 1, 63, 64, 65, 128, width]
  expect_same_tallies(cells, width, Span { start: each(edges), end: each(edges) })
}

test "tiles with about as many colors as are compared" {
  colors = each(max_colors - 1..=max_colors + 1)
  shift = each(0, 1, 100)
  cells = picture(64, 3, (x, row) => (x + row) % colors + row / band_height * shift)
  expect_same_tallies(cells, 64, Span { start: 0, end: 64 })
}

test "tiles are used again after noise has ended" {
  cells = picture(64, noisy_bands + 3, (x, row) => if row < band_height { x } else { x / 40 })
  expect_same_tallies(cells, 64, Span { start: 0, end: 64 })
}

test "flat, dithered and noisy shapes match a plain scan" (seed: u32) {
  var rng = random.new(seed)
  width = block_size + rng.below(100)
  var cells = picture(width, 3, (_, _) => 0)
  for _ in 0..rng.below(8) {
    (center_x, center_row, radius) = (rng.below(width), rng.below(3 * band_height), rng.below(40))
    (first_color, colors) = (rng.below(256), [1, 1, 4, 4, 30][rng.below(5)])
    for i in 0..cells.size {
      if (i % width - center_x).pow(2) + (i / width - center_row).pow(2) > radius.pow(2) {
        continue
      }

      cells[i] = u8((first_color + rng.below(colors)) % 256)
    }
  }

  start = rng.below(width + 1)
  expect_same_tallies(cells, width, Span { start, end: start + rng.below(width - start + 1) })
}
