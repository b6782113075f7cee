// Ties the tiles and the tracks to a plain scan. A tile's rows are numbered from its top.
part of tiles

spec fn is_in_one_block(band: Band, stretch: Span) -> Bool {
  band.cells.size == band_height * band.width
    and band.top >= band_height
    and block_size <= band.width
    and stretch.start < stretch.end <= band.width
    and stretch.end <= stretch.start - stretch.start % block_size + block_size
}

proof fn row_is_added(band: Band, row: [u8], stretch: Span, y: Int, top: Int) {
  require y < top, stretch.end <= row.size, every x in 0..row.size { band.at(x, y) == row[x] }
  claim every figure: Figure {
    band.part(figure, stretch, y, top) == figure.join(
      tally.in_row(figure, row, y, stretch.start, stretch.end),
      band.part(figure, stretch, y + 1, top),
    )
  }

  plain.stacked(stretch.start, stretch.end, y, y + 1, top, (x, at) => band.at(x, at))
}

// What a tile holds

spec fn is_loaded(tile: Tile, band: Band, left: Int) -> Bool {
  every row in 0..band_height {
    every k in 0..block_size { band.cells.get(row * band.width + left + k) == tile[row][k] }
  }
}

spec fn paint_of(tile: Tile, lanes: u64, row: Int, k: Int) -> u8? {
  if 0 <= row < band_height and has_bit(lanes, k) { tile[row][k] } else { none }
}

spec fn in_tile(figure: Figure, tile: Tile, lanes: u64, left: Int, top: Int) -> Int {
  figure.in_box(
    left,
    left + block_size,
    top - band_height,
    top,
    (x, y) => paint_of(tile, lanes, top - 1 - y, x - left),
  )
}

proof fn tile_is_stretch(band: Band, stretch: Span, tile: Tile, lanes: u64, left: Int) {
  require is_loaded(tile, band, left), left <= stretch.start <= stretch.end <= left + block_size
  require every k in 0..block_size {
    has_bit(lanes, k) == (stretch.start <= left + k < stretch.end)
  }

  claim every figure: Figure {
    in_tile(figure, tile, lanes, left, band.top) == band.figure(figure, stretch.start, stretch.end)
  }

  spec top = Int(band.top)

  plain.trimmed(
    left,
    stretch.start,
    stretch.end,
    left + block_size,
    top - band_height,
    top,
    (x, y) => paint_of(tile, lanes, top - 1 - y, x - left),
    (x, y) => band.at(x, y),
  )
}

spec fn row_has(row: Block, lanes: u64, color: u8) -> Bool {
  any k in 0..block_size { has_bit(lanes, k) and row[k] == color }
}

spec fn has_only(tile: Tile, lanes: u64, colors: [u8]) -> Bool {
  every row in 0..band_height {
    every k in 0..block_size { not has_bit(lanes, k) or colors.has(tile[row][k]) }
  }
}

// How many of the first `rows` have the color in lane k.
spec fn hits(tile: Tile, color: u8, k: Int, rows: Int) -> Int {
  require 0 <= k < block_size, 0 <= rows <= band_height
  decreases rows
  claim 0 <= result <= rows

  if rows == 0 {
    0
  } else {
    hits(tile, color, k, rows - 1) + Int(tile[rows - 1][k] == color)
  }
}

proof fn hits_are_cells(tile: Tile, color: u8, k: Int, rows: Int) {
  require 0 <= k < block_size, 0 <= rows <= band_height
  decreases rows
  claim (hits(tile, color, k, rows) == 0) == every row in 0..rows { tile[row][k] != color }
  claim if every row in 0..rows { tile[row][k] == color } { hits(tile, color, k, rows) == rows }

  if rows > 0 { hits_are_cells(tile, color, k, rows - 1) }
}

spec fn sum_of(sums: [Block; 4], k: Int) -> Int {
  require 0 <= k < block_size

  Int(sums[0][k]) + sums[1][k] + sums[2][k] + sums[3][k]
}

spec fn in_lane(tile: Tile, lanes: u64, color: u8, k: Int) -> Int {
  if has_bit(lanes, k) { hits(tile, color, k, band_height) } else { 0 }
}

spec fn in_lanes(tile: Tile, lanes: u64, color: u8, size: Int) -> Int {
  decreases size

  if size <= 0 {
    0
  } else {
    in_lanes(tile, lanes, color, size - 1) + in_lane(tile, lanes, color, size - 1)
  }
}

// The first row from `from` on that has the color in lane k, or the tile's height.
spec fn first_hit(tile: Tile, color: u8, k: Int, from: Int) -> Int {
  require 0 <= k < block_size, 0 <= from <= band_height
  decreases band_height - from
  claim from <= result <= band_height
  claim result == band_height or tile[result][k] == color
  claim every row in from..result { tile[row][k] != color }

  if from == band_height or tile[from][k] == color {
    from
  } else {
    first_hit(tile, color, k, from + 1)
  }
}

// How many of the first `rows` there are down to the last that has the color in lane k.
spec fn last_hit(tile: Tile, color: u8, k: Int, rows: Int) -> Int {
  require 0 <= k < block_size, 0 <= rows <= band_height
  decreases rows
  claim 0 <= result <= rows
  claim result == 0 or tile[result - 1][k] == color
  claim every row in result..rows { tile[row][k] != color }

  if rows == 0 or tile[rows - 1][k] == color { rows } else { last_hit(tile, color, k, rows - 1) }
}

spec fn starts_after(tile: Tile, lanes: u64, color: u8, rows: Int) -> Bool {
  0 <= rows <= band_height
    and (rows == band_height or row_has(tile[rows], lanes, color))
    and every row in 0..rows { not row_has(tile[row], lanes, color) }
}

spec fn ends_after(tile: Tile, lanes: u64, color: u8, rows: Int) -> Bool {
  0 <= rows <= band_height
    and (rows == 0 or row_has(tile[rows - 1], lanes, color))
    and every row in rows..band_height { not row_has(tile[row], lanes, color) }
}

// Whether the total has the color's cells and lanes in this tile.
spec fn is_found(total: Total, tile: Tile, lanes: u64, color: u8) -> Bool {
  total.cells == in_lanes(tile, lanes, color, block_size) and every k in 0..block_size {
    has_bit(total.lanes, k) == (in_lane(tile, lanes, color, k) > 0)
  }
}

proof fn color_is_found(total: Total, tile: Tile, lanes: u64, color: u8) {
  require is_found(total, tile, lanes, color)
  claim every row in 0..band_height {
    every k in 0..block_size {
      paint_of(tile, lanes, row, k) != color or has_bit(total.lanes, k)
    }
  } by {
    hits_are_cells(tile, color, k, band_height)
  }

  claim if any row in 0..band_height { row_has(tile[row], lanes, color) } { total.lanes != 0 }
}

proof fn flat_lanes(tile: Tile, lanes: u64, color: u8, start: Int, end: Int, size: Int) {
  require 0 <= start <= end, 0 <= size <= block_size
  require every k in 0..block_size {
    in_lane(tile, lanes, color, k) == if start <= k < end { band_height } else { 0 }
  }

  decreases size
  claim in_lanes(tile, lanes, color, size) == band_height * (min(end, size) - min(start, size))

  if size > 0 { flat_lanes(tile, lanes, color, start, end, size - 1) }
}

proof fn flat_is_found(total: Total, tile: Tile, lanes: u64, color: u8, start: Int, end: Int) {
  require 0 <= start < end <= block_size,
    total.cells == band_height * (end - start),
    total.lanes == lanes
  require every k in 0..block_size { has_bit(lanes, k) == (start <= k < end) }
  require every row in 0..band_height {
    every k in 0..block_size { not has_bit(lanes, k) or tile[row][k] == color }
  }

  claim is_found(total, tile, lanes, color) and row_has(tile[band_height - 1], lanes, color)

  flat_lanes(tile, lanes, color, start, end, block_size)
}

// What a plain scan finds in a tile

proof fn lane_is_column(
  figure: Figure,
  tile: Tile,
  lanes: u64,
  left: Int,
  top: Int,
  k: Int,
  rows: Int,
) {
  require figure.measure is :cells, 0 <= k < block_size, 0 <= rows <= band_height
  decreases rows
  claim figure.in_column(
    left + k,
    top - rows,
    top,
    (x, y) => paint_of(tile, lanes, top - 1 - y, x - left),
  ) == if has_bit(lanes, k) { hits(tile, figure.value, k, rows) } else { 0 }

  if rows > 0 {
    lane_is_column(figure, tile, lanes, left, top, k, rows - 1)
    plain.stacked_in_column(
      left + k,
      top - rows,
      top - rows + 1,
      top,
      (x, y) => paint_of(tile, lanes, top - 1 - y, x - left),
    )
  }
}

proof fn lanes_are_columns(figure: Figure, tile: Tile, lanes: u64, left: Int, top: Int, size: Int) {
  require figure.measure is :cells, 0 <= size <= block_size
  decreases size
  claim figure.in_box(
    left,
    left + size,
    top - band_height,
    top,
    (x, y) => paint_of(tile, lanes, top - 1 - y, x - left),
  ) == in_lanes(tile, lanes, figure.value, size)

  if size > 0 {
    lanes_are_columns(figure, tile, lanes, left, top, size - 1)
    lane_is_column(figure, tile, lanes, left, top, size - 1, band_height)
  }
}

spec fn fits(left: Int, top: Int) -> Bool {
  0 <= left <= max_side - block_size and band_height <= top <= max_side
}

proof fn not_in_tile(figure: Figure, tile: Tile, lanes: u64, left: Int, top: Int) {
  require every row in 0..band_height {
    every k in 0..block_size { paint_of(tile, lanes, row, k) != figure.value }
  }

  claim in_tile(figure, tile, lanes, left, top) == 0

  plain.absent(
    figure,
    left,
    left + block_size,
    top - band_height,
    top,
    (x, y) => paint_of(tile, lanes, top - 1 - y, x - left),
  )
}

proof fn furthest_in_tile(
  figure: Figure,
  tile: Tile,
  lanes: u64,
  left: Int,
  top: Int,
  far_row: Int,
  far_k: Int,
) {
  require figure.measure is not :cells,
    fits(left, top),
    paint_of(tile, lanes, far_row, far_k) == figure.value
  require every row in 0..band_height {
    every k in 0..block_size {
      paint_of(tile, lanes, row, k) != figure.value
        or figure.at(left + k, top - 1 - row) <= figure.at(left + far_k, top - 1 - far_row)
    }
  }

  claim in_tile(figure, tile, lanes, left, top) == figure.at(left + far_k, top - 1 - far_row)

  plain.furthest(
    figure,
    left,
    left + block_size,
    top - band_height,
    top,
    (x, y) => paint_of(tile, lanes, top - 1 - y, x - left),
    left + far_k,
    top - 1 - far_row,
  )
}

spec fn lane_in(row: Block, lanes: u64, color: u8, size: Int) -> Int {
  require 0 <= size <= block_size
  decreases size
  claim if any k in 0..size { has_bit(lanes, k) and row[k] == color } {
    has_bit(lanes, result) and row[result] == color
  }

  if size == 0 {
    0
  } else if has_bit(lanes, size - 1) and row[size - 1] == color {
    size - 1
  } else {
    lane_in(row, lanes, color, size - 1)
  }
}

proof fn top_in_tile(figure: Figure, tile: Tile, lanes: u64, left: Int, top: Int, rows: Int) {
  require figure.measure is :top,
    fits(left, top),
    starts_after(tile, lanes, figure.value, rows),
    rows < band_height
  claim in_tile(figure, tile, lanes, left, top) == top - rows

  furthest_in_tile(
    figure,
    tile,
    lanes,
    left,
    top,
    rows,
    lane_in(tile[rows], lanes, figure.value, block_size),
  )
}

proof fn bottom_in_tile(figure: Figure, tile: Tile, lanes: u64, left: Int, top: Int, rows: Int) {
  require figure.measure is :bottom, fits(left, top), ends_after(tile, lanes, figure.value, rows)
  claim in_tile(figure, tile, lanes, left, top)
    == if rows == 0 { 0 } else { max_side - (top - rows) }

  if rows == 0 {
    not_in_tile(figure, tile, lanes, left, top)
  } else {
    furthest_in_tile(
      figure,
      tile,
      lanes,
      left,
      top,
      rows - 1,
      lane_in(tile[rows - 1], lanes, figure.value, block_size),
    )
  }
}

// The figure of a total whose lowest row is `last_y`.
spec fn Total.figure(self, figure: Figure, left: Int, last_y: Int) -> Int {
  match figure.measure {
    :cells => @cells
    :left => max_side - (left + @lanes.trailing_zeros())
    :right => left + @lanes.bit_width()
    :bottom => max_side - last_y
    :top => @top
  }
}

proof fn found_in_tile(figure: Figure, total: Total, tile: Tile, lanes: u64, left: Int, top: Int) {
  require figure.measure is :cells | :left | :right,
    fits(left, top),
    is_found(total, tile, lanes, figure.value)
  claim in_tile(figure, tile, lanes, left, top)
    == if total.lanes == 0 { 0 } else { total.figure(figure, left, 0) }
  claim figure.measure is not :cells or in_tile(figure, tile, lanes, left, top) == total.cells

  color_is_found(total, tile, lanes, figure.value)
  if total.lanes == 0 { not_in_tile(figure, tile, lanes, left, top) }
  if figure.measure is :cells {
    lanes_are_columns(figure, tile, lanes, left, top, block_size)
  } else if total.lanes != 0 {
    plain.ends_of_mask(total.lanes)
    spec k = if figure.measure is :left {
      total.lanes.trailing_zeros()
    } else {
      total.lanes.bit_width() - 1
    }

    hits_are_cells(tile, figure.value, k, band_height)
    furthest_in_tile(figure, tile, lanes, left, top, first_hit(tile, figure.value, k, 0), k)
  }
}

// What a search knows

// How many of the first `rows` have one of the colors in lane k.
spec fn known(tile: Tile, colors: [u8], k: Int, rows: Int) -> Int {
  require 0 <= k < block_size, 0 <= rows <= band_height
  decreases rows
  claim 0 <= result <= rows
  claim colors.size > 0 or result == 0
  claim result < rows or every row in 0..rows { colors.has(tile[row][k]) }

  if rows == 0 {
    0
  } else {
    known(tile, colors, k, rows - 1) + Int(colors.has(tile[rows - 1][k]))
  }
}

spec fn Search.is_of(self, tile: Tile, lanes: u64) -> Bool {
  (every k in 0..block_size {
    not has_bit(lanes, k) or @seen[k] == known(tile, @colors, k, band_height)
  })
    and (every k in 0..block_size {
      has_bit(@unseen_in_last_row, k)
        == (has_bit(lanes, k) and not @colors.has(tile[band_height - 1][k]))
    })
    and every i in 0..64 {
      has_bit(@ended, i)
        == (i < @colors.size and not row_has(tile[band_height - 1], lanes, @colors[i]))
    }
}

proof fn compared(
  before: Search,
  after: Search,
  tile: Tile,
  lanes: u64,
  color: u8,
  in_last_row: u64,
) {
  require before.is_of(tile, lanes), before.colors.size < max_colors, not before.colors.has(color)
  require after.colors == before.colors + [color]
  require every k in 0..block_size {
    after.seen[k] == (before.seen[k] + in_lane(tile, lanes, color, k)) % 256
  }

  require every k in 0..block_size {
    has_bit(in_last_row, k) == (has_bit(lanes, k) and tile[band_height - 1][k] == color)
  }

  require after.unseen_in_last_row == before.unseen_in_last_row ^ in_last_row
  require after.ended == before.ended | (u64(in_last_row == 0) <<% before.colors.size)
  claim after.is_of(tile, lanes)

  prove every k in 0..block_size {
    not has_bit(lanes, k) or after.seen[k] == known(tile, after.colors, k, band_height)
  }
}

// What a track holds

// Where the value is among the first `size` colors, or `size` if it isn't.
spec fn position(colors: [u8; max_colors], size: Int, value: u8) -> Int {
  opaque

  require 0 <= size <= max_colors
  claim 0 <= result <= size
  claim if result < size {
    colors[result] == value
  } else {
    every i in 0..size { colors[i] != value }
  }

  colors[..size].find(value) else size
}

spec fn Track.has(self, value: u8) -> Bool { position(@colors, @size, value) < @size }

spec fn Track.figure(self, figure: Figure, last_y: Int) -> Int {
  i = position(@colors, @size, figure.value)
  if i < @size { @totals[i].figure(figure, @left, last_y) } else { 0 }
}

spec fn Track.held(self, figure: Figure, tallies: Tallies) -> Int {
  figure.join(tallies.figure(figure), @figure(figure, @bottom))
}

spec fn Track.top(self) -> Int { @bottom + band_height }
spec fn Track.fits(self) -> Bool { fits(@left, @top()) }

spec fn Track.is_on(self, band: Band) -> Bool {
  @top() == band.top and @left + block_size <= band.width
}

spec fn Track.is_from_above(self) -> Bool {
  every i in 0..@size { @totals[i].top > @top() }
}

spec fn Track.in_tile(self, figure: Figure, tile: Tile, lanes: u64) -> Int {
  in_tile(figure, tile, lanes, @left, @top())
}

// While a tile is being scanned, a color's lowest row may be in it or just above it.
spec fn Track.through(self, figure: Figure, tile: Tile, lanes: u64) -> Int {
  opaque

  if figure.measure is :bottom and @has(figure.value) {
    max(@figure(figure, @top()), @in_tile(figure, tile, lanes))
  } else {
    @figure(figure, @top())
  }
}

spec fn is_sum(total: Total, before: Total, tile: Tile, lanes: u64, color: u8) -> Bool {
  opaque

  any found: Total {
    is_found(found, tile, lanes, color)
      and total.cells == before.cells + found.cells
      and total.lanes == before.lanes | found.lanes
      and total.top == before.top
  }
}

// Whether the tile's cells have been added to the first `done` totals, and nothing else has
// changed.
spec fn Track.has_followed(self, before: Track, tile: Tile, lanes: u64, done: Int) -> Bool {
  @colors == before.colors
    and @size == before.size
    and @left == before.left
    and @bottom == before.bottom
    and every i in 0..@size {
      if i < done {
        is_sum(@totals[i], before.totals[i], tile, lanes, @colors[i])
      } else {
        @totals[i] == before.totals[i]
      }
    }
}

proof fn joined_masks(a: u64, b: u64) {
  claim (a | b).trailing_zeros() == min(a.trailing_zeros(), b.trailing_zeros()) by bits
  claim (a | b).bit_width() == max(a.bit_width(), b.bit_width()) by bits
}

proof fn summed(
  figure: Figure,
  total: Total,
  before: Total,
  tile: Tile,
  lanes: u64,
  left: Int,
  top: Int,
) {
  require is_sum(total, before, tile, lanes, figure.value), fits(left, top), before.top > top
  require figure.measure is not :bottom
  claim total.figure(figure, left, top)
    == figure.join(before.figure(figure, left, top), in_tile(figure, tile, lanes, left, top))

  if figure.measure is :top {
    plain.bounds(
      figure,
      left,
      left + block_size,
      top - band_height,
      top,
      (x, y) => paint_of(tile, lanes, top - 1 - y, x - left),
    )
  } else {
    prove every found: Total {
      if is_found(found, tile, lanes, figure.value)
          and total.cells == before.cells + found.cells
          and total.lanes == before.lanes | found.lanes {
        total.figure(figure, left, top)
          == figure.join(before.figure(figure, left, top), in_tile(figure, tile, lanes, left, top))
      }
    } by {
      found_in_tile(figure, found, tile, lanes, left, top)
      joined_masks(before.lanes, found.lanes)
    }
  }
}

proof fn followed(before: Track, after: Track, tile: Tile, lanes: u64) {
  require after.has_followed(before, tile, lanes, after.size), before.fits(), before.is_from_above()
  claim every figure: Figure {
    after.through(figure, tile, lanes) == figure.join(
      before.figure(figure, before.top()),
      if after.has(figure.value) { after.in_tile(figure, tile, lanes) } else { 0 },
    )
  } by {
    spec i = position(after.colors, after.size, figure.value)
    if i < after.size and figure.measure is not :bottom {
      summed(figure, after.totals[i], before.totals[i], tile, lanes, after.left, after.top())
    }
  }
}

// Whether the track has gained some colors, with all of their cells in the tile.
spec fn Track.has_added(self, before: Track, tile: Tile, lanes: u64) -> Bool {
  @left == before.left
    and @bottom == before.bottom
    and (every value: u8 { @has(value) or not before.has(value) })
    and every figure: Figure {
      @through(figure, tile, lanes)
        == if @has(figure.value) and not before.has(figure.value) {
          @in_tile(figure, tile, lanes)
        } else {
          before.through(figure, tile, lanes)
        }
    }
}

proof fn added(first: Track, before: Track, after: Track, tile: Tile, lanes: u64, found: Total) {
  require before.has_added(first, tile, lanes), before.fits()
  require after.size == before.size + 1, after.left == before.left, after.bottom == before.bottom
  require every i in 0..before.size {
    after.colors[i] == before.colors[i] and after.totals[i] == before.totals[i]
  }

  spec (color, total) = (after.colors[before.size], after.totals[before.size])

  require is_found(found, tile, lanes, color),
    total.cells == found.cells,
    total.lanes == found.lanes
  require starts_after(tile, lanes, color, after.top() - total.top)

  claim after.has_added(first, tile, lanes)

  prove every value: u8 { after.has(value) == (before.has(value) or value == color) }
  prove not before.has(color) and position(after.colors, after.size, color) == before.size
  prove every figure: Figure {
    after.through(figure, tile, lanes)
      == if figure.value == color {
        after.in_tile(figure, tile, lanes)
      } else {
        before.through(figure, tile, lanes)
      }
  } by {
    spec rows = after.top() - total.top
    unfold after.through(figure, tile, lanes)
    unfold before.through(figure, tile, lanes)
    if figure.value != color {
      prove not before.has(figure.value)
        or position(after.colors, after.size, figure.value)
          == position(before.colors, before.size, figure.value)
    } else if figure.measure is :top {
      top_in_tile(figure, tile, lanes, after.left, after.top(), rows)
    } else if figure.measure is :bottom {
      spec k = lane_in(tile[rows], lanes, color, block_size)
      plain.holds_cell(
        figure,
        after.left,
        after.left + block_size,
        after.bottom,
        after.top(),
        (x, y) => paint_of(tile, lanes, after.top() - 1 - y, x - after.left),
        after.left + k,
        total.top - 1,
      )
    } else {
      found_in_tile(figure, found, tile, lanes, after.left, after.top())
      prove found.lanes != 0
      prove after.through(figure, tile, lanes) == found.figure(figure, after.left, 0)
    }
  }
}

// Whether `ended` has bits only for the track's colors, and all the others are in the last row.
spec fn Track.goes_on_without(self, ended: u64, tile: Tile, lanes: u64) -> Bool {
  (every i in @size..64 { not has_bit(ended, i) }) and every i in 0..@size {
    has_bit(ended, i) or row_has(tile[band_height - 1], lanes, @colors[i])
  }
}

proof fn removed(before: Track, after: Track, i: Int, tile: Tile, lanes: u64, rows: Int) {
  require 0 <= i < before.size, before.fits(), ends_after(tile, lanes, before.colors[i], rows)
  require after.size == before.size - 1, after.left == before.left, after.bottom == before.bottom
  require every j in 0..after.size {
    after.colors[j] == before.colors[if j == i { after.size } else { j }]
      and after.totals[j] == before.totals[if j == i { after.size } else { j }]
  }

  claim every figure: Figure {
    if figure.value == before.colors[i] {
      after.through(figure, tile, lanes) == 0
        and before.through(figure, tile, lanes) == before.figure(figure, before.top() - rows)
    } else {
      after.through(figure, tile, lanes) == before.through(figure, tile, lanes)
    }
  } by {
    spec was = position(before.colors, before.size, figure.value)
    if figure.value == before.colors[i] {
      if figure.measure is :bottom {
        bottom_in_tile(figure, tile, lanes, before.left, before.top(), rows)
      }
    } else if was < before.size {
      spec now = if was == after.size { i } else { was }
      prove after.colors[now] == figure.value
    }
  }
}

proof fn none_has_ended(track: Track, tile: Tile, lanes: u64) {
  require track.fits(), track.goes_on_without(0, tile, lanes)
  claim every figure: Figure {
    track.through(figure, tile, lanes) == track.figure(figure, track.bottom)
  } by {
    if figure.measure is :bottom and track.has(figure.value) {
      bottom_in_tile(figure, tile, lanes, track.left, track.top(), band_height)
    }
  }
}

proof fn all_are_known(track: Track, tile: Tile, lanes: u64) {
  require has_only(tile, lanes, track.colors[..track.size])
  claim every figure: Figure {
    track.has(figure.value) or track.in_tile(figure, tile, lanes) == 0
  } by {
    not_in_tile(figure, tile, lanes, track.left, track.top())
  }
}

// What a scanner holds

spec fn in_tracks(figure: Figure, tracks: [Track], size: Int) -> Int {
  opaque

  require 0 <= size <= tracks.size
  decreases size
  claim result >= 0

  if size == 0 { return 0 }
  figure.join(
    in_tracks(figure, tracks, size - 1),
    tracks[size - 1].figure(figure, tracks[size - 1].bottom),
  )
}

spec fn held(figure: Figure, tracks: [Track], tallies: Tallies) -> Int {
  figure.join(tallies.figure(figure), in_tracks(figure, tracks, tracks.size))
}

proof fn new_tracks_are_empty(before: [Track], after: [Track], size: Int) {
  require 0 <= size <= after.size
  require every i in 0..size {
    if i < before.size { after[i] == before[i] } else { after[i].size == 0 }
  }

  decreases size
  claim every figure: Figure {
    in_tracks(figure, after, size) == in_tracks(figure, before, min(size, before.size))
  }

  if size > 0 { new_tracks_are_empty(before, after, size - 1) }
}

// If a track and a figure outside the tracks gain `more` between them, so does the whole.
proof fn one_track_gains(
  figure: Figure,
  before: [Track],
  after: [Track],
  i: Int,
  size: Int,
  was: Int,
  now: Int,
  more: Int,
) {
  require 0 <= i < size <= after.size, before.size == after.size, was >= 0, now >= 0
  require every j in 0..size { j == i or after[j] == before[j] }
  require figure.join(now, after[i].figure(figure, after[i].bottom))
    == figure.join(figure.join(was, before[i].figure(figure, before[i].bottom)), more)
  decreases size
  claim figure.join(now, in_tracks(figure, after, size))
    == figure.join(figure.join(was, in_tracks(figure, before, size)), more)

  if i < size - 1 {
    one_track_gains(figure, before, after, i, size - 1, was, now, more)
  }
}

proof fn one_track_changes(
  band: Band,
  stretch: Span,
  i: Int,
  before: [Track],
  tallies_before: Tallies,
  after: [Track],
  tallies: Tallies,
) {
  require 0 <= i < after.size, before.size == after.size
  require every j in 0..after.size { j == i or after[j] == before[j] }
  require every figure: Figure {
    after[i].held(figure, tallies) == figure.join(
      before[i].held(figure, tallies_before),
      band.figure(figure, stretch.start, stretch.end),
    )
  }

  claim every figure: Figure {
    held(figure, after, tallies) == figure.join(
      held(figure, before, tallies_before),
      band.figure(figure, stretch.start, stretch.end),
    )
  } by {
    one_track_gains(
      figure,
      before,
      after,
      i,
      after.size,
      tallies_before.figure(figure),
      tallies.figure(figure),
      band.figure(figure, stretch.start, stretch.end),
    )
  }
}
