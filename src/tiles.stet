// Counts and bounds the colors in one bay, a band of rows at a time. This is the program's hot
// loop.
//
// A band is cut into tiles one block wide. A tile is loaded into vector registers once, and then
// compared with each of its colors. Those are nearly always the colors that reached the bottom of
// the tile above, so they're tried first, and the tile is only searched for others if cells are
// left over.
import masks
import ./tally { Position, Span, Tallies, Tally, block_bits, block_size, columns_of }

// A tile has to fit in AVX-512's 32 registers, and a band in a core's cache. Bands of 16 rows were
// no faster, and those of 12 or 8 were slower on dithering.
pub const band_height = 14

// A tile is quicker to scan a row at a time if it has more colors than this, or more of them end.
const max_colors = 16
const max_endings = 8

// How many bands under such a tile are scanned that way before tiles are tried again.
const noisy_bands = 15

type Block = [u8; block_size]
type Tile = [Block; band_height]

// Whole rows of the grid, from the top one down. `top` is the y just above them.
pub data Band { cells: [u8], width: Position, top: Position }

// Follows `size` different colors down a column of tiles. All of them are in the row `bottom`.
// Their tallies have their top rows already, and get the rest from `totals` when they end. A bit
// of a total's `lanes` stands for a column, counting from `left`.
data Track {
  colors: [u8; max_colors] = [0; max_colors],
  size: u8 = 0,
  bands_to_skip: u8 = 0,
  left: u32 = 0,
  bottom: u32 = 0,
  totals: [Total; max_colors] = [Total {}; max_colors],
}

data Total { cells: u32 = 0, lanes: u64 = 0 }

// `tallies` can be added to at any time, but only `take_tallies` gives all that was scanned.
pub type Scanner { columns: Span, tracks: List<Track> = [], pub tallies: Tallies = Tallies.new() }

pub fn Scanner.new(columns: Span) -> Scanner { Scanner { columns } }

// Adds the band's cells in `stretch`. It's quickest if each band is just under the one before.
pub fn Scanner.add(edit self, band: Band, stretch: Span) {
  require @columns.start <= stretch.start, stretch.end <= @columns.end

  first_block = @columns.start / block_size
  @tracks.grow_to(@columns.end.ceil_div(block_size) - first_block, Track {})
  scan(band, stretch, edit @tracks[stretch.start / block_size - first_block..], edit @tallies)
}

// Returns the tallies of all that was added, and starts again.
pub fn Scanner.take_tallies(edit self) -> Tallies {
  for edit track in @tracks { track.stop(edit @tallies) }
  replace(edit @tallies, Tallies.new())
}

// There is a track for each block that `columns` touches.
simd fn scan(band: Band, columns: Span, edit tracks: [Track], edit tallies: Tallies) {
  require band.cells.size == band_height * band.width, band.top >= band_height
  require block_size <= band.width, columns.end <= band.width

  var x = columns.start, next_track: Size = 0
  while x < columns.end {
    stretch = Span { start: x, end: min(x - x % block_size + block_size, columns.end) }
    edit track = tracks[next_track]
    if track.bottom != band.top or track.bands_to_skip > 0 { track.stop(edit tallies) }
    if track.bands_to_skip > 0 {
      track.bands_to_skip -= 1
      scan_rows(band, stretch, edit tallies)
    } else if not scan_tile(band, stretch, edit track, edit tallies) {
      finish_by_rows(band, stretch, track.colors, edit tallies)
    }

    track.bottom = u32(band.top - band_height)
    x = stretch.end
    next_track += 1
  }
}

// Returns false if the tile has too many colors. Only the track's have then been counted, and they
// have been ended.
inline fn scan_tile(band: Band, stretch: Span, edit track: Track, edit tallies: Tallies) -> Bool {
  // The row's last block may be short, and its tile then starts further left.
  left = min(stretch.start - stretch.start % block_size, band.width - block_size)
  lanes = block_bits(stretch.start - left, stretch.end - left)
  tile = load_tile(band, left)
  if track.size == 1 and is_flat(tile, lanes, track.colors[0]) {
    track.totals[0].add(u32(band_height * (stretch.end - stretch.start)), lanes)
    return true
  }

  // `seen` counts each lane's cells, and `ended` has a bit for each color that isn't in the last
  // row.
  var seen = [u8(0); block_size], unseen_in_last_row = lanes, ended: u64 = 0, size = Int(track.size)
  for i in 0..size {
    count(tile, lanes, track.colors[i], edit seen, edit track.totals[i])
    in_last_row = matches(tile[band_height - 1], lanes, track.colors[i])
    unseen_in_last_row ^= in_last_row
    ended |= u64(in_last_row == 0) << i
  }

  var unfinished = lanes & masks.bitmask_x64(k => seen[k] != band_height)
  if unfinished | ended == 0 { return true }

  track.left = u32(left)
  while unfinished != 0 and size < max_colors {
    // Most new colors are in the last row. The others have to be looked for.
    var at = (band_height - 1) * band.width + left
    if unseen_in_last_row != 0 {
      at += unseen_in_last_row.trailing_zeros()
    } else {
      at += unfinished.trailing_zeros()
      while masks.bitmask_x16(k => track.colors[k] == band.cells[at]).trailing_zeros() < size {
        at -= band.width
      }

      ended |= u64(1) << size
    }

    color = band.cells[at]
    unseen_in_last_row ^= matches(tile[band_height - 1], lanes, color)
    track.colors[size] = color
    track.totals[size] = Total {}
    count(tile, lanes, color, edit seen, edit track.totals[size])
    size += 1
    unfinished = lanes & masks.bitmask_x64(k => seen[k] != band_height)

    first_y = band.top - 1 - rows_before(tile, lanes, color)
    tallies.add(color, Tally { rows: Span { start: first_y, end: first_y + 1 } })
  }

  if unfinished != 0 { ended = block_bits(0, max_colors) }
  if ended.count_ones() > max_endings { track.bands_to_skip = noisy_bands }
  while ended != 0 {
    i = ended.bit_width() - 1
    ended ^= u64(1) << i
    track.hand_in(i, band.top - rows_through(tile, lanes, track.colors[i]), edit tallies)
    size -= 1
    track.colors[i] = track.colors[size]
    track.totals[i] = track.totals[size]
  }

  track.size = u8(size)
  unfinished == 0
}

inline fn Total.add(edit self, cells: u32, lanes: u64) {
  @cells += cells
  @lanes |= lanes
}

// Adds the total of the track's color i, whose lowest row is `last_y`, to its tally.
inline fn Track.hand_in(self, i: Size, last_y: Position, edit tallies: Tallies) {
  total = @totals[i]
  rows = Span { start: last_y, end: last_y + 1 }
  tallies.add(@colors[i], Tally {
    cells: total.cells,
    columns: columns_of(total.lanes, @left),
    rows,
  })
}

fn Track.stop(edit self, edit tallies: Tallies) {
  for i in 0..@size { @hand_in(i, @bottom, edit tallies) }
  @size = 0
}

inline fn load_tile(band: Band, left: Position) -> Tile {
  var tile = [[u8(0); block_size]; band_height]
  for row in 0..band_height {
    block = band.cells[row * band.width + left..row * band.width + left + block_size]
    for k in 0..block_size { tile[row][k] = block[k] }
  }

  tile
}

inline fn matches(block: Block, lanes: u64, color: u8) -> u64 {
  lanes & masks.bitmask_x64(k => block[k] == color)
}

inline fn is_flat(tile: Tile, lanes: u64, color: u8) -> Bool {
  var differences = [u8(0); block_size]
  for row in 0..band_height {
    for k in 0..block_size { differences[k] |= tile[row][k] ^ color }
  }

  matches(differences, lanes, 0) == lanes
}

// Adds the color's cells to its total, and how many each lane has to `seen`.
inline fn count(tile: Tile, lanes: u64, color: u8, edit seen: Block, edit total: Total) {
  // An addition under a mask takes three cycles, so four sums take turns. They can't wrap.
  var sums = [[u8(0); block_size]; 4]
  for row in 0..band_height {
    for k in 0..block_size {
      sum = sums[row % 4][k]
      sums[row % 4][k] = if tile[row][k] == color { sum +% 1 } else { sum }
    }
  }

  var counts = [u8(0); block_size], cells: u32 = 0
  for k in 0..block_size {
    sum = (sums[0][k] +% sums[1][k]) +% (sums[2][k] +% sums[3][k])
    counts[k] = if (lanes >> k) & 1 == 1 { sum } else { 0 }
  }

  for k in 0..block_size { seen[k] = seen[k] +% counts[k] }
  for k in 0..block_size { cells += u32(counts[k]) }
  total.add(cells, masks.bitmask_x64(k => counts[k] != 0))
}

// Returns how many of the tile's rows come before the first one that has the color.
inline fn rows_before(tile: Tile, lanes: u64, color: u8) -> Int {
  var by_lane = [u8(band_height); block_size], least = u8(band_height)
  for row in reverse 0..band_height {
    for k in 0..block_size {
      by_lane[k] = if tile[row][k] == color { u8(row) } else { by_lane[k] }
    }
  }

  for k in 0..block_size {
    by_lane[k] = if (lanes >> k) & 1 == 1 { by_lane[k] } else { band_height }
  }

  for k in 0..block_size { least = min(least, by_lane[k]) }
  least
}

// Returns how many rows there are down to the last one that has the color, or 0 if none has.
inline fn rows_through(tile: Tile, lanes: u64, color: u8) -> Int {
  var by_lane = [u8(0); block_size], most: u8 = 0
  for row in 0..band_height {
    for k in 0..block_size {
      by_lane[k] = if tile[row][k] == color { u8(row + 1) } else { by_lane[k] }
    }
  }

  for k in 0..block_size {
    by_lane[k] = if (lanes >> k) & 1 == 1 { by_lane[k] } else { 0 }
  }

  for k in 0..block_size { most = max(most, by_lane[k]) }
  most
}

// Scans a stretch in which some colors have been counted already. They keep those counts.
fn finish_by_rows(band: Band, stretch: Span, counted: [u8; max_colors], edit tallies: Tallies) {
  counts = counted.map(color => tallies.get(color).cells)
  scan_rows(band, stretch, edit tallies)
  for i, color in counted { tallies.set_cells(color, counts[i]) }
}

fn scan_rows(band: Band, stretch: Span, edit tallies: Tallies) {
  for row in 0..band_height {
    tally.scan(
      band.cells[row * band.width..][..band.width],
      band.top - 1 - row,
      stretch,
      edit tallies,
    )
  }
}
