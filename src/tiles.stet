// Counts and bounds the colors in one bay, a band of rows at a time. This is the program's hot
// loop.
//
// A band is cut into tiles one block wide. A tile is loaded into vector registers once, and then
// compared with each of its colors. Those are nearly always the colors that reached the bottom of
// the tile above, so they're tried first, and the tile is only searched for others if cells are
// left over.
part proofs/tiles

import masks
import ./coordinates { Position, Span, max_side }
import ./plain { Figure }
import ./tally { Tallies, Tally, block_bits, block_size, columns_of }

// A tile has to fit in AVX-512's 32 registers, and a band in a core's cache. Bands of 16 rows were
// no faster, and those of 12 or 8 were slower on dithering.
pub const band_height = 14

// A tile is quicker to scan a row at a time if it has more colors than this, or more of them end.
const max_colors = 16
const max_endings = 8

// How many bands under such a tile are scanned that way before tiles are tried again.
const noisy_bands = 15

type Block = [u8; block_size]
type Tile = [Block; band_height]

// Whole rows of the grid, from the top one down. `top` is the y just above them.
pub data Band { cells: [u8], width: Position, top: Position }

pub spec fn Band.at(self, x: Int, y: Int) -> u8? { plain.value_at(@cells, @width, @top, x, y) }

// What a plain scan finds in the band's columns from `start` up to `end`.
pub spec fn Band.figure(self, figure: Figure, start: Int, end: Int) -> Int {
  figure.in_box(start, end, @top - band_height, @top, (x, y) => @at(x, y))
}

// The same, in the rows from `bottom` up to `top`.
pub spec fn Band.part(self, figure: Figure, columns: Span, bottom: Int, top: Int) -> Int {
  figure.in_box(columns.start, columns.end, bottom, top, (x, y) => @at(x, y))
}

inline fn Band.rows(self) -> Span { Span { start: @top - band_height, end: @top } }

inline fn Band.row(self, y: Position) -> [u8] {
  claim result.size == @width
  claim every x in 0..@width { @at(x, y) == result[x] }

  @cells[(@top - 1 - y) * @width..][..@width]
}

// Follows `size` different colors down a column of tiles. All of them are in the row `bottom`, and
// their `totals` are added to their tallies when they end.
type Track {
  colors: [u8; max_colors] = [0; max_colors],
  size: u8 = 0,
  bands_to_skip: u8 = 0,
  left: u32 = 0,
  bottom: u32 = 0,
  totals: [Total; max_colors] = [Total {}; max_colors],
}
  claim @size <= max_colors
  claim every i in 0..@size { @totals[i].lanes != 0 and @totals[i].top > @bottom }
  claim every i in 0..@size {
    every j in 0..i { @colors[i] != @colors[j] }
  }

// `top` is the y just above the color's first row. A bit of `lanes` stands for a column, counting
// from the track's `left`.
data Total { cells: u32 = 0, top: u32 = 0, lanes: u64 = 0 }

pub type Scanner { columns: Span, tracks: List<Track> = [], tallies: Tallies = Tallies.new() }

// What has been added so far, whether it's in the tallies or still in the tracks.
pub spec fn Scanner.figure(self, figure: Figure) -> Int {
  opaque

  claim result >= 0

  figure.join(@tallies.figure(figure), in_tracks(figure, @tracks, @tracks.size))
}

pub fn Scanner.new(columns: Span) -> Scanner {
  claim every figure: Figure { result.figure(figure) == 0 }

  Scanner { columns }
}

// Adds the band's cells in `stretch`. It's quickest if each band is just under the one before.
pub fn Scanner.add(edit self, band: Band, stretch: Span) {
  require @columns.start <= stretch.start, stretch.end <= @columns.end
  claim every figure: Figure {
    @figure(figure)
      == figure.join((old self).figure(figure), band.figure(figure, stretch.start, stretch.end))
  }

  first_block = @columns.start / block_size
  @tracks.grow_to(@columns.end.ceil_div(block_size) - first_block, Track {})
  proof new_tracks_are_empty((old self).tracks, @tracks, @tracks.size)
  scan(band, stretch, first_block, edit @tracks, edit @tallies)
}

// Adds the cells that are in some of a band's rows, a row at a time. The band may have any height.
pub inline fn Scanner.add_rows(edit self, band: Band, rows: Span, stretch: Span) {
  proved require rows.start <= rows.end
  claim every figure: Figure {
    @figure(figure)
      == figure.join((old self).figure(figure), band.part(figure, stretch, rows.start, rows.end))
  }

  scan_rows(band, rows, stretch, edit @tallies)
}

// Adds cells that another scanner has counted.
pub fn Scanner.include(edit self, other: Tallies) {
  claim every figure: Figure {
    @figure(figure) == figure.join((old self).figure(figure), other.figure(figure))
  }

  @tallies.include(other)
}

// Returns the tallies of all that was added, and starts again.
pub fn Scanner.take_tallies(edit self) -> Tallies {
  claim every figure: Figure { result.figure(figure) == (old self).figure(figure) }
  claim every figure: Figure { @figure(figure) == 0 }

  for i in 0..@tracks.size {
    invariant every figure: Figure {
      @tallies.figure(figure)
        == figure.join((old self).tallies.figure(figure), in_tracks(figure, (old self).tracks, i))
    }

    @tracks[i].stop(edit @tallies)
  }

  replace(edit @tallies, Tallies.new())
}

// There is a track for each block, from `first_block` on.
simd fn scan(
  band: Band,
  columns: Span,
  first_block: Size,
  edit tracks: [Track],
  edit tallies: Tallies,
) {
  require band.cells.size == band_height * band.width, band.top >= band_height
  require block_size <= band.width, columns.end <= band.width
  claim every figure: Figure {
    held(figure, tracks, tallies) == figure.join(
      held(figure, old tracks, old tallies),
      band.figure(figure, columns.start, columns.end),
    )
  }

  var x = columns.start
  while x < columns.end {
    // Between them, the tracks and the tallies have gained just the cells to the left of x.
    invariant every figure: Figure {
      held(figure, tracks, tallies)
        == figure.join(held(figure, old tracks, old tallies), band.figure(figure, columns.start, x))
    }

    stretch = Span { start: x, end: min(x - x % block_size + block_size, columns.end) }
    i = x / block_size - first_block
    spec (tracks_before, tallies_before) = (tracks, tallies)
    scan_block(band, stretch, edit tracks[i], edit tallies)
    proof one_track_changes(band, stretch, i, tracks_before, tallies_before, tracks, tallies)
    proof plain.side_by_side(
      columns.start,
      x,
      stretch.end,
      band.top - band_height,
      band.top,
      (at, y) => band.at(at, y),
    )
    x = stretch.end
  }
}

inline fn scan_block(band: Band, stretch: Span, edit track: Track, edit tallies: Tallies) {
  proved require is_in_one_block(band, stretch)
  claim every figure: Figure {
    track.held(figure, tallies) == figure.join(
      (old track).held(figure, old tallies),
      band.figure(figure, stretch.start, stretch.end),
    )
  }

  // The row's last block may be short, and its tile then starts further left.
  left = min(stretch.start - stretch.start % block_size, band.width - block_size)
  if track.bottom != band.top or track.left != left or track.bands_to_skip > 0 {
    track.stop(edit tallies)
  }

  track.move_to(left, band.top - band_height)
  if track.bands_to_skip > 0 {
    track.bands_to_skip -= 1
    scan_rows(band, band.rows(), stretch, edit tallies)
  } else if not scan_tile(band, stretch, edit track, edit tallies) {
    finish_by_rows(band, stretch, track.colors, edit tallies)
  }
}

// Returns false if the tile has too many colors. Only the track's have then been counted, and they
// have been ended.
inline fn scan_tile(band: Band, stretch: Span, edit track: Track, edit tallies: Tallies) -> Bool {
  proved require is_in_one_block(band, stretch), track.is_on(band), track.is_from_above()
  proved require track.left <= stretch.start, stretch.end <= track.left + block_size
  claim every figure: Figure {
    track.held(figure, tallies) == figure.join(
      figure.join((old tallies).figure(figure), (old track).figure(figure, band.top)),
      if result or track.colors.has(figure.value) {
        band.figure(figure, stretch.start, stretch.end)
      } else {
        0
      },
    )
  }

  lanes = block_bits(stretch.start - track.left, stretch.end - track.left)
  tile = load_tile(band, track.left)
  proof tile_is_stretch(band, stretch, tile, lanes, track.left)
  if track.size == 1 and is_flat(tile, lanes, track.colors[0]) {
    found = Total { cells: u32(band_height * (stretch.end - stretch.start)), lanes }
    proof flat_is_found(
      found,
      tile,
      lanes,
      track.colors[0],
      stretch.start - track.left,
      stretch.end - track.left,
    )
    track.totals[0].add(found)
    proof followed(old track, track, tile, lanes)
    proof none_has_ended(track, tile, lanes)
    proof all_are_known(track, tile, lanes)
    return true
  }

  var search = Search.new(tile, lanes)
  track.follow(tile, lanes, edit search)
  proof followed(old track, track, tile, lanes)
  if search.unfinished(tile, lanes) | search.ended == 0 {
    proof none_has_ended(track, tile, lanes)
    proof all_are_known(track, tile, lanes)
    return true
  }

  is_finished = track.add_new_colors(band, tile, lanes, edit search)
  spec full = track
  proof if is_finished { all_are_known(track, tile, lanes) }
  ended = if is_finished { search.ended } else { block_bits(0, max_colors) }
  if ended.count_ones() > max_endings { track.bands_to_skip = noisy_bands }
  track.end_colors(ended, tile, lanes, edit tallies)
  proof none_has_ended(track, tile, lanes)
  prove if not is_finished {
    every value: u8 { track.colors.has(value) == full.has(value) }
  }

  is_finished
}

// What's known of a tile once it has been compared with some `colors`. `seen` counts each lane's
// cells that have one of them, and `ended` has a bit for each that isn't in the last row.
data Search { colors: ProofOnly<List<u8>>, seen: Block, unseen_in_last_row: u64, ended: u64 }

inline fn Search.new(tile: Tile, lanes: u64) -> Search {
  claim result.colors == [] and result.is_of(tile, lanes)

  Search { colors: proof_only([]), seen: [0; block_size], unseen_in_last_row: lanes, ended: 0 }
}

// Compares the tile with its color i.
inline fn Search.compare(edit self, tile: Tile, lanes: u64, i: Size, color: u8) -> Total {
  proved require @is_of(tile, lanes), i == @colors.size, i < max_colors, not @colors.has(color)
  claim @is_of(tile, lanes) and @colors == (old self).colors + [color]
  claim is_found(result, tile, lanes, color)

  found = count(tile, lanes, color, edit @seen)
  in_last_row = matches(tile[band_height - 1], lanes, color)
  @unseen_in_last_row ^= in_last_row
  @ended |= u64(in_last_row == 0) << i
  @colors = proof_only(@colors + [color])
  proof compared(old self, self, tile, lanes, color, in_last_row)
  found
}

// Returns the lanes that have a cell whose color hasn't been compared.
inline fn Search.unfinished(self, tile: Tile, lanes: u64) -> u64 {
  proved require @is_of(tile, lanes)
  claim if result == 0 { has_only(tile, lanes, @colors) }
  claim every k in 0..block_size { has_bit(lanes, k) or not has_bit(result, k) }

  lanes & masks.bitmask_x64(k => @seen[k] != band_height)
}

// Counts the colors that came from the tile above.
inline fn Track.follow(edit self, tile: Tile, lanes: u64, edit search: Search) {
  proved require search.is_of(tile, lanes), search.colors == []
  claim search.is_of(tile, lanes) and search.colors == @colors[..@size]
  claim @has_followed(old self, tile, lanes, @size)

  for i in 0..@size {
    invariant search.is_of(tile, lanes) and search.colors == @colors[..i]

    found = search.compare(tile, lanes, i, @colors[i])
    @totals[i].add(found)
  }
}

// Counts the tile's other colors, and returns false if there isn't room for all of them.
inline fn Track.add_new_colors(
  edit self,
  band: Band,
  tile: Tile,
  lanes: u64,
  edit search: Search,
) -> Bool {
  proved require @is_on(band), is_loaded(tile, band, @left)
  proved require search.is_of(tile, lanes), search.colors == @colors[..@size]
  claim search.is_of(tile, lanes) and search.colors == @colors[..@size]
  claim if result { has_only(tile, lanes, @colors[..@size]) } else { @size == max_colors }
  claim @has_added(old self, tile, lanes)

  var unfinished = search.unfinished(tile, lanes)
  while unfinished != 0 and @size < max_colors {
    invariant search.is_of(tile, lanes) and search.colors == @colors[..@size]
    invariant if unfinished == 0 { has_only(tile, lanes, @colors[..@size]) }

    spec before = self
    color = @new_color(band, tile, lanes, search, unfinished)
    found = search.compare(tile, lanes, @size, color)
    top = band.top - rows_before(tile, lanes, color)
    proof color_is_found(found, tile, lanes, color)
    @colors[@size] = color
    @totals[@size] = Total { ..found, top: u32(top) }
    @size += 1
    proof added(old self, before, self, tile, lanes, found)
    unfinished = search.unfinished(tile, lanes)
  }

  unfinished == 0
}

// Returns a color of the tile that the track doesn't have.
inline fn Track.new_color(
  self,
  band: Band,
  tile: Tile,
  lanes: u64,
  search: Search,
  unfinished: u64,
) -> u8 {
  proved require @is_on(band), is_loaded(tile, band, @left), unfinished != 0
  proved require search.is_of(tile, lanes), search.colors == @colors[..@size]
  proved require every k in 0..block_size { has_bit(lanes, k) or not has_bit(unfinished, k) }
  claim not @colors[..@size].has(result)
  claim any row in 0..band_height { row_has(tile[row], lanes, result) }

  // Most new colors are in the last row. The others have to be looked for.
  var row = band_height - 1
  if search.unseen_in_last_row != 0 {
    return band.cells[row * band.width + @left + search.unseen_in_last_row.trailing_zeros()]
  }

  lane = unfinished.trailing_zeros()
  loop {
    color = band.cells[row * band.width + @left + lane]
    if not @knows(color) {
      prove row >= 0 and tile[row][lane] == color and row_has(tile[row], lanes, color)
      return color
    }

    row -= 1
  }
}

inline fn Track.knows(self, color: u8) -> Bool {
  claim result == @colors[..@size].has(color)

  masks.bitmask_x16(k => @colors[k] == color).trailing_zeros() < @size
}

// Hands in the colors that have a bit in `which`, and drops them from the track.
inline fn Track.end_colors(edit self, which: u64, tile: Tile, lanes: u64, edit tallies: Tallies) {
  proved require @goes_on_without(which, tile, lanes), @fits()
  spec is_all = every i in 0..(old self).size { has_bit(which, i) }
  claim @goes_on_without(0, tile, lanes) and @left == old @left and @bottom == old @bottom
  claim if is_all { @colors == old @colors }
  claim every figure: Figure {
    figure.join(tallies.figure(figure), @through(figure, tile, lanes))
      == figure.join((old tallies).figure(figure), (old self).through(figure, tile, lanes))
  }

  var ended = which
  while ended != 0 {
    invariant @goes_on_without(ended, tile, lanes) and @left == old @left and @bottom == old @bottom
    invariant if is_all {
      @colors == old @colors and every i in 0..@size { has_bit(ended, i) }
    }

    spec before = self
    i = ended.bit_width() - 1
    proof plain.ends_of_mask(ended)
    prove if is_all { has_bit(ended, @size - 1) and i == @size - 1 }
    ended ^= u64(1) << i
    rows = rows_through(tile, lanes, @colors[i])
    @hand_in(i, @bottom + band_height - rows, edit tallies)
    last = @size - 1
    @colors[i] = @colors[last]
    @totals[i] = @totals[last]
    @size = last
    proof removed(before, self, i, tile, lanes, rows)
  }
}

inline fn Total.add(edit self, more: Total) {
  @cells += more.cells
  @lanes |= more.lanes
}

// Adds the total of the track's color i, whose lowest row is `last_y`, to its tally.
inline fn Track.hand_in(self, i: Size, last_y: Position, edit tallies: Tallies) {
  proved require i < @size
  claim every figure: Figure {
    tallies.figure(figure) == figure.join(
      (old tallies).figure(figure),
      if figure.value == @colors[i] { @figure(figure, last_y) } else { 0 },
    )
  }

  total = @totals[i]
  rows = Span { start: last_y, end: total.top }
  tallies.add(@colors[i], Tally {
    cells: total.cells,
    columns: columns_of(total.lanes, @left),
    rows,
  })
}

fn Track.stop(edit self, edit tallies: Tallies) {
  claim @size == 0
  claim every figure: Figure {
    tallies.figure(figure) == (old self).held(figure, old tallies)
  }

  for i in 0..@size {
    invariant every figure: Figure {
      tallies.figure(figure) == figure.join(
        (old tallies).figure(figure),
        if position(@colors, @size, figure.value) < i { @figure(figure, @bottom) } else { 0 },
      )
    }

    @hand_in(i, @bottom, edit tallies)
  }

  @size = 0
}

// A track can only carry its colors to the tile just under it.
inline fn Track.move_to(edit self, left: Position, bottom: Position) {
  proved require @size == 0 or (@left == left and @bottom == bottom + band_height)
  claim @left == left and @bottom == bottom and @is_from_above()
  claim @size == old @size and @bands_to_skip == old @bands_to_skip
  claim every figure: Figure {
    @figure(figure, bottom + band_height) == (old self).figure(figure, old @bottom)
  }

  @left = u32(left)
  @bottom = u32(bottom)
}

inline fn load_tile(band: Band, left: Position) -> Tile {
  claim is_loaded(result, band, left)

  var tile = [[u8(0); block_size]; band_height]
  for row in 0..band_height {
    block = band.cells[row * band.width + left..row * band.width + left + block_size]
    for k in 0..block_size { tile[row][k] = block[k] }
  }

  tile
}

inline fn matches(block: Block, lanes: u64, color: u8) -> u64 {
  claim every k in 0..block_size {
    has_bit(result, k) == (has_bit(lanes, k) and block[k] == color)
  }

  lanes & masks.bitmask_x64(k => block[k] == color)
}

inline fn is_flat(tile: Tile, lanes: u64, color: u8) -> Bool {
  claim if result {
    every row in 0..band_height {
      every k in 0..block_size { not has_bit(lanes, k) or tile[row][k] == color }
    }
  }

  var differences = [u8(0); block_size]
  for row in 0..band_height {
    invariant every k in 0..block_size {
      every above in 0..row { differences[k] != 0 or tile[above][k] == color }
    }

    for k in 0..block_size { differences[k] |= tile[row][k] ^ color }
  }

  matches(differences, lanes, 0) == lanes
}

// Returns the color's cells and lanes, and adds how many each lane has to `seen`.
inline fn count(tile: Tile, lanes: u64, color: u8, edit seen: Block) -> Total {
  claim is_found(result, tile, lanes, color)
  claim every k in 0..block_size {
    seen[k] == ((old seen)[k] + in_lane(tile, lanes, color, k)) % 256
  }

  // An addition under a mask takes three cycles, so four sums take turns. They can't wrap.
  var sums = [[u8(0); block_size]; 4]
  for row in 0..band_height {
    for k in 0..block_size {
      invariant every j in 0..block_size {
        sum_of(sums, j) == hits(tile, color, j, row + Int(j < k))
      }

      sum = sums[row % 4][k]
      sums[row % 4][k] = if tile[row][k] == color { sum +% 1 } else { sum }
    }
  }

  var counts = [u8(0); block_size], cells: u32 = 0
  for k in 0..block_size {
    sum = (sums[0][k] +% sums[1][k]) +% (sums[2][k] +% sums[3][k])
    counts[k] = if (lanes >> k) & 1 == 1 { sum } else { 0 }
  }

  for k in 0..block_size { seen[k] = seen[k] +% counts[k] }
  for k in 0..block_size {
    invariant cells == in_lanes(tile, lanes, color, k)

    cells += u32(counts[k])
  }

  Total { cells, lanes: masks.bitmask_x64(k => counts[k] != 0) }
}

// Returns how many of the tile's rows come before the first one that has the color.
inline fn rows_before(tile: Tile, lanes: u64, color: u8) -> Int {
  claim starts_after(tile, lanes, color, result)

  var by_lane = [u8(band_height); block_size], least = u8(band_height)
  for row in reverse 0..band_height {
    invariant every j in 0..block_size { by_lane[j] == first_hit(tile, color, j, row) }

    for k in 0..block_size {
      by_lane[k] = if tile[row][k] == color { u8(row) } else { by_lane[k] }
    }
  }

  for k in 0..block_size {
    by_lane[k] = if (lanes >> k) & 1 == 1 { by_lane[k] } else { band_height }
  }

  prove every j in 0..block_size {
    by_lane[j] == if has_bit(lanes, j) { first_hit(tile, color, j, 0) } else { band_height }
  }

  for k in 0..block_size {
    invariant least == band_height or any j in 0..k { least == by_lane[j] }

    least = min(least, by_lane[k])
  }

  least
}

// Returns how many rows there are down to the last one that has the color, or 0 if none has.
inline fn rows_through(tile: Tile, lanes: u64, color: u8) -> Int {
  claim ends_after(tile, lanes, color, result)

  var by_lane = [u8(0); block_size], most: u8 = 0
  for row in 0..band_height {
    for k in 0..block_size {
      invariant every j in 0..block_size {
        by_lane[j] == last_hit(tile, color, j, row + Int(j < k))
      }

      by_lane[k] = if tile[row][k] == color { u8(row + 1) } else { by_lane[k] }
    }
  }

  for k in 0..block_size {
    by_lane[k] = if (lanes >> k) & 1 == 1 { by_lane[k] } else { 0 }
  }

  prove every j in 0..block_size {
    by_lane[j] == if has_bit(lanes, j) { last_hit(tile, color, j, band_height) } else { 0 }
  }

  for k in 0..block_size { most = max(most, by_lane[k]) }

  most
}

// Scans a stretch in which some colors have been counted already. They keep those counts.
fn finish_by_rows(band: Band, stretch: Span, counted: [u8; max_colors], edit tallies: Tallies) {
  proved require is_in_one_block(band, stretch)
  claim every figure: Figure {
    tallies.figure(figure) == figure.join(
      (old tallies).figure(figure),
      if figure.measure is :cells and counted.has(figure.value) {
        0
      } else {
        band.figure(figure, stretch.start, stretch.end)
      },
    )
  }

  counts = counted.map(color => tallies.get(color).cells)
  scan_rows(band, band.rows(), stretch, edit tallies)
  spec scanned = tallies
  for i, color in counted {
    invariant every figure: Figure {
      tallies.figure(figure)
        == if figure.measure is :cells and counted[..i].has(figure.value) {
          (old tallies).figure(figure)
        } else {
          scanned.figure(figure)
        }
    }

    tallies.set_cells(color, counts[i])
  }
}

fn scan_rows(band: Band, rows: Span, stretch: Span, edit tallies: Tallies) {
  proved require rows.start <= rows.end
  claim every figure: Figure {
    tallies.figure(figure)
      == figure.join((old tallies).figure(figure), band.part(figure, stretch, rows.start, rows.end))
  }

  proof plain.no_rows(stretch.start, stretch.end, rows.end, (x, y) => band.at(x, y))
  for y in reverse rows.start..rows.end {
    row = band.row(y)
    tally.scan(row, y, stretch, edit tallies)
    proof row_is_added(band, row, stretch, y, rows.end)
  }
}
