// Counts and bounds the colors in a band of rows. This is the program's hot loop.
//
// The band is cut into tiles one block wide. A tile is loaded into vector registers once, and then
// compared with each of its colors. Those are nearly always the colors of the tile above it, so
// they are tried first, and the tile is only searched for others if some cells are left over.
import arrays
import masks
import ./tally { Position, Span, Tallies, Tally, block_bits, block_size, max_side }

// AVX-512 has 32 registers, so a tile takes half of them.
pub const band_height = 16

// A tile with more colors than this is quicker to scan a row at a time.
const max_colors = 16

// How many bands under such a tile are scanned that way before tiles are tried again.
const noisy_bands = 15

type Block = [u8; block_size]
type Tile = [Block; band_height]

// Whole rows of the grid, from the top one down. `top` is the y just above them.
pub data Band { cells: [u8], width: Position, top: Position }

// What the next tile down is likely to hold. It changes the scan's speed, but not its answers.
pub type Guess { colors: [u8; max_colors] = [0; max_colors], size: u8 = 0, bands_to_skip: u8 = 0 }
  tested claim @size <= max_colors and Set.of(@colors[..@size]).size == @size

pub fn Guess.new() -> Guess { Guess {} }

// Adds the band's cells that are in `columns` to their colors' tallies. There is a guess for each
// block of the row.
pub simd fn scan(band: Band, columns: Span, edit guesses: [Guess], edit tallies: Tallies) {
  require band.cells.size == band_height * band.width, band.top >= band_height
  require block_size <= band.width <= block_size * guesses.size, columns.end <= band.width
  tested claim same as plain_scan except [guesses]

  var x = columns.start
  while x < columns.end {
    stretch = Span { start: x, end: min(x - x % block_size + block_size, columns.end) }
    edit guess = guesses[x / block_size]
    if guess.bands_to_skip > 0 {
      guess.bands_to_skip -= 1
      scan_rows(band, stretch, edit tallies)
    } else if not scan_tile(band, stretch, edit guess, edit tallies) {
      finish_by_rows(band, stretch, guess.colors, edit tallies)
      guess = Guess { bands_to_skip: noisy_bands }
    }

    x = stretch.end
  }
}

// Returns false if the tile has too many colors. Only the guess's have then been counted.
inline fn scan_tile(band: Band, stretch: Span, edit guess: Guess, edit tallies: Tallies) -> Bool {
  // The row's last block may be short, and its tile then starts further left.
  left = min(stretch.start - stretch.start % block_size, band.width - block_size)
  lanes = block_bits(stretch.start - left, stretch.end - left)
  tile = load_tile(band, left)
  if guess.size == 1 and is_flat(tile, lanes, guess.colors[0]) {
    edit tally = tallies[guess.colors[0]]
    tally.add(band_height * (stretch.end - stretch.start), stretch.start, stretch.end)
    tally.reach(band.top - band_height, band.top)
    return true
  }

  // `unsettled` has a bit for each color whose rows have to be found.
  var seen = [u8(0); block_size], unsettled: u64 = 0, size = Int(guess.size)
  for i in 0..size {
    color = guess.colors[i]
    count(tile, lanes, left, color, edit seen, edit tallies[color])
    unsettled |= u64(not settle(tile, lanes, band.top, color, edit tallies[color])) << i
  }

  var unfinished = lanes & masks.bitmask_x64(k => seen[k] != band_height)
  if unfinished | unsettled == 0 { return true }

  while unfinished != 0 {
    if size == max_colors { return false }

    // A shape that begins in this tile is most likely to be in its last row.
    var at = (band_height - 1) * band.width + left + unfinished.trailing_zeros()
    while masks.bitmask_x16(k => guess.colors[k] == band.cells[at]).trailing_zeros() < size {
      at -= band.width
    }

    color = band.cells[at]
    count(tile, lanes, left, color, edit seen, edit tallies[color])
    unsettled |= u64(not settle(tile, lanes, band.top, color, edit tallies[color])) << size
    guess.colors[size] = color
    size += 1
    unfinished = lanes & masks.bitmask_x64(k => seen[k] != band_height)
  }

  // A color that isn't in the last row has probably ended, so it leaves the guess.
  while unsettled != 0 {
    i = unsettled.bit_width() - 1
    unsettled ^= u64(1) << i
    color = guess.colors[i]
    edit tally = tallies[color]
    if tally.rows.end < band.top or tally.rows.start > band.top - band_height {
      find_rows(tile, lanes, band.top, color, edit tally)
    }

    if matches(tile[band_height - 1], lanes, color) == 0 {
      size -= 1
      guess.colors[i] = guess.colors[size]
    }
  }

  guess.size = u8(size)
  true
}

inline fn load_tile(band: Band, left: Position) -> Tile {
  var tile = [[u8(0); block_size]; band_height]
  for row in 0..band_height {
    block = band.cells[row * band.width + left..row * band.width + left + block_size]
    for k in 0..block_size { tile[row][k] = block[k] }
  }

  tile
}

inline fn matches(block: Block, lanes: u64, color: u8) -> u64 {
  lanes & masks.bitmask_x64(k => block[k] == color)
}

inline fn is_flat(tile: Tile, lanes: u64, color: u8) -> Bool {
  var differences = [u8(0); block_size]
  for row in 0..band_height {
    for k in 0..block_size { differences[k] |= tile[row][k] ^ color }
  }

  matches(differences, lanes, 0) == lanes
}

// Adds the color's cells and columns to its tally, and how many each lane has to `seen`.
inline fn count(
  tile: Tile,
  lanes: u64,
  left: Position,
  color: u8,
  edit seen: Block,
  edit tally: Tally,
) {
  // An addition under a mask takes three cycles, so four sums take turns. No lane passes 16.
  var sums = [[u8(0); block_size]; 4]
  for row in 0..band_height {
    for k in 0..block_size {
      sum = sums[row % 4][k]
      sums[row % 4][k] = if tile[row][k] == color { sum +% 1 } else { sum }
    }
  }

  var counts = [u8(0); block_size], cells: u32 = 0
  for k in 0..block_size {
    sum = (sums[0][k] +% sums[1][k]) +% (sums[2][k] +% sums[3][k])
    counts[k] = if (lanes >> k) & 1 == 1 { sum } else { 0 }
  }

  for k in 0..block_size { seen[k] = seen[k] +% counts[k] }
  for k in 0..block_size { cells += u32(counts[k]) }

  present = masks.bitmask_x64(k => counts[k] != 0)
  if present != 0 {
    tally.add(cells, left + present.trailing_zeros(), left + present.bit_width())
  }
}

// If the color is in the tile's last row, and has been seen in or above its first, this extends its
// rows without a search. Returns whether it did.
inline fn settle(tile: Tile, lanes: u64, top: Position, color: u8, edit tally: Tally) -> Bool {
  is_settled = (matches(tile[band_height - 1], lanes, color) != 0) & (tally.rows.end >= top)
  if is_settled { tally.rows.start = min(tally.rows.start, top - band_height) }
  is_settled
}

inline fn find_rows(tile: Tile, lanes: u64, top: Position, color: u8, edit tally: Tally) {
  var rows: u64 = 0
  for row in 0..band_height { rows |= u64(matches(tile[row], lanes, color) != 0) << row }
  if rows != 0 {
    tally.reach(top - rows.bit_width(), top - rows.trailing_zeros())
  }
}

// Scans a stretch in which some colors have been counted already. They keep those counts.
fn finish_by_rows(band: Band, stretch: Span, counted: [u8; max_colors], edit tallies: Tallies) {
  counts = arrays.map(counted, color => tallies[color].cells)
  scan_rows(band, stretch, edit tallies)
  for i, color in counted { tallies[color].cells = counts[i] }
}

fn scan_rows(band: Band, stretch: Span, edit tallies: Tallies) {
  for row in 0..band_height {
    tally.scan(
      band.cells[row * band.width..][..band.width],
      band.top - 1 - row,
      stretch,
      edit tallies,
    )
  }
}

// What `scan` has to do.
fn plain_scan(band: Band, columns: Span, edit guesses: [Guess], edit tallies: Tallies) {
  require band.cells.size == band_height * band.width, band.top >= band_height
  require block_size <= band.width <= block_size * guesses.size, columns.end <= band.width

  for i in 0..band_height {
    row = band.cells[i * band.width..(i + 1) * band.width]
    tally.plain_scan(row, band.top - 1 - i, columns, edit tallies)
  }
}
