// Lays the scaffold and the windows over the grid, and counts rows of it by bay.
part proofs/wall

import ./axis { Axis, Length, Side, Strip }
import ./coordinates { Position, Span }
import ./job { Job }
import ./plain { Figure, Picture }
import ./spans { Piece }
import ./tally { Tallies, block_size }
import ./tiles { Band, Scanner, band_height }
import ./windows { Course, Windows, is_window }

// A bay or a lift. Bays are numbered from the left and lifts from the ground, both starting at 1.
pub data Numbered { number: Size, strip: Strip }

// `bays` go from left to right and `lifts` from the top down. Those with no cells are left out, so
// that the work depends on the size of the grid and not on that of the scaffold.
pub type Wall {
  pub readonly job: ProofOnly<Job>,
  pub readonly across: Axis,
  pub readonly up: Axis,
  pub readonly bays: List<Numbered>,
  pub readonly lifts: List<Numbered>,
  pub readonly color_values: List<u8>,
  bay_columns: List<Span>,
  windows: Windows,
}
  claim @across.length == @job.width and @up.length == @job.height
  claim divide(@bays, @across, @job.bay_width) and divide(@lifts, @up, @job.lift_height)
  claim spans.are_in_order(@bay_columns) and @bay_columns == @bays.map(bay => bay.strip.cells)
  claim every j, lift in @lifts {
    every i in 0..j { lift.strip.cells.end <= @lifts[i].strip.cells.start }
  }
  claim @color_values == @job.colors.map(color => color.value)
  claim @windows.across == @across and @windows.are(@job.outlines, @up)

// Whether each of these is one of the axis's strips, and every cell is in one of them.
pub spec fn divide(parts: [Numbered], axis: Axis, size: Length) -> Bool {
  (every part in parts {
    axis.has_strip(size, part.number, part.strip)
      and part.strip.cells.start < part.strip.cells.end <= axis.cells
  }) and hold_every_cell(parts, axis)
}

pub spec fn hold_every_cell(parts: [Numbered], axis: Axis) -> Bool {
  opaque

  every cell in 0..axis.cells {
    any part in parts { part.strip.cells.has(cell) }
  }
}

pub fn Wall.new(job: Job, columns: Side, rows: Side) -> Wall {
  claim identical(result.job, job) and result.across.cells == columns and result.up.cells == rows

  across = Axis { length: job.width, cells: columns }
  up = Axis { length: job.height, cells: rows }
  bays = strips_with_cells(across, job.bay_width)
  Wall {
    job: proof_only(job),
    across,
    up,
    windows: Windows.new(job.outlines, across, up),
    bay_columns: bays.map(bay => bay.strip.cells),
    bays,
    lifts: strips_with_cells(up, job.lift_height).reversed(),
    color_values: job.colors.map(color => color.value),
  }
}

fn strips_with_cells(axis: Axis, size: Length) -> List<Numbered> {
  claim divide(result, axis, size)
  claim every j, part in result {
    every i in 0..j { result[i].strip.cells.end <= part.strip.cells.start }
  }

  strips = axis.strips(size)
  var numbered = List<Numbered>()
  for i, strip in strips {
    invariant every part in numbered {
      1 <= part.number <= i
        and part.strip == strips[part.number - 1]
        and part.strip.cells.start < part.strip.cells.end
    }

    invariant every cell in 0..axis.cells {
      numbered.count(part => part.strip.cells.has(cell))
        == strips[..i].count(done => done.cells.has(cell))
    }

    if strip.cells.start < strip.cells.end { numbered.push(Numbered { number: i + 1, strip }) }
  }

  numbered
}

// Puts whole rows of the grid on the wall, going down from just under `top`.
pub spec fn Wall.picture(self, cells: [u8], top: Int) -> Picture {
  Picture { outlines: @job.outlines, across: @across, up: @up, cells, top }
}

pub spec fn Wall.whole(self, design: [u8]) -> Picture { @picture(design, @up.cells) }

// Rows are counted at least this many cells at a time, to make each read worthwhile.
const least_batch_cells = 1 << 16

// A grid whose bands would be larger than this is counted a row at a time, to save memory.
const most_batch_cells = 1 << 22

// Returns how many rows it's best to count at once.
pub fn Wall.batch_rows(self) -> Side {
  band_cells = band_height * @across.cells
  if band_cells > most_batch_cells {
    1
  } else {
    band_height * least_batch_cells.ceil_div(band_cells)
  }
}

// Counts rows of the grid, with a scanner for each of the wall's bays.
pub type Counter { bays: List<Scanner> }

// What has been counted in a bay.
pub spec fn Counter.figure(self, bay: Int, figure: Figure) -> Int {
  claim result >= 0

  if @bays.get(bay) is some(scanner) { scanner.figure(figure) } else { 0 }
}

pub spec fn Counter.is_empty(self) -> Bool {
  every bay: Int {
    every figure: Figure { @figure(bay, figure) == 0 }
  }
}

// The same, for a list of each bay's tallies.
pub spec fn figure_in(tallies: [Tallies], bay: Int, figure: Figure) -> Int {
  claim result >= 0

  if tallies.get(bay) is some(found) { found.figure(figure) } else { 0 }
}

pub fn Counter.new(wall: Wall) -> Counter {
  claim result.is_empty()

  Counter { bays: wall.bay_columns.map(columns => Scanner.new(columns)) }
}

// Returns each bay's tallies, and starts again.
pub fn Counter.take_tallies(edit self) -> List<Tallies> {
  claim @is_empty()
  claim every bay: Int {
    every figure: Figure {
      figure_in(result, bay, figure) == (old self).figure(bay, figure)
    }
  }

  var tallies = List<Tallies>()
  for i in 0..@bays.size { tallies.push(@bays[i].take_tallies()) }

  tallies
}

// Adds each bay's tallies of other rows.
pub fn Counter.include(edit self, others: [Tallies]) {
  claim every bay: Int {
    every figure: Figure {
      @figure(bay, figure)
        == figure.join((old self).figure(bay, figure), figure_in(others, bay, figure))
    }
  }

  for i, other in others { @bays[i].include(other) }
}

// Whether each bay has gained what a plain scan finds in the picture's rows from `bottom` up to
// `top`.
pub spec fn Counter.has_gained(
  self,
  before: Counter,
  wall: Wall,
  picture: Picture,
  bottom: Int,
  top: Int,
) -> Bool {
  opaque

  every i, bay in wall.bays {
    every figure: Figure {
      @figure(i, figure) == figure.join(
        before.figure(i, figure),
        picture.figure(figure, bay.strip.cells, bottom, top),
      )
    }
  }
}

// Whether each bay has just that.
pub spec fn Counter.has(self, wall: Wall, picture: Picture, bottom: Int, top: Int) -> Bool {
  opaque

  every i, bay in wall.bays {
    every figure: Figure {
      @figure(i, figure) == picture.figure(figure, bay.strip.cells, bottom, top)
    }
  }
}

// The same, for a list of each bay's tallies.
pub spec fn Wall.has_tallies(self, tallies: [Tallies], picture: Picture, rows: Span) -> Bool {
  opaque

  every i, bay in @bays {
    every figure: Figure {
      figure_in(tallies, i, figure) == picture.figure(figure, bay.strip.cells, rows.start, rows.end)
    }
  }
}

// Adds whole rows of the grid, apart from their windows. The cells start with the top row's.
pub fn Counter.add(edit self, wall: Wall, cells: [u8], rows: Span) {
  require rows.start <= rows.end <= wall.up.cells
  require cells.size == (rows.end - rows.start) * wall.across.cells
  claim @has_gained(old self, wall, wall.picture(cells, rows.end), rows.start, rows.end)

  width = wall.across.cells
  var top = rows.end
  proof nothing_is_gained(self, wall, wall.picture(cells, rows.end), top)
  while top > rows.start {
    // The bays have gained just the rows above `top`.
    invariant @has_gained(old self, wall, wall.picture(cells, rows.end), top, rows.end)

    has_tiles = width >= block_size and top - rows.start >= band_height
    bottom = if has_tiles { top - band_height } else { rows.start }
    band = Band { cells: cells[(rows.end - top) * width..(rows.end - bottom) * width], width, top }
    spec before = self
    if has_tiles { @add_band(wall, band) } else { @add_rest(wall, band, bottom) }
    proof rows_are_gained(
      old self,
      before,
      self,
      wall,
      cells,
      rows.end,
      band.cells,
      bottom,
      top,
      rows.end,
    )
    top = bottom
  }
}

// Tiles take the columns that have no window in any of the band's rows. What's left of the others,
// as beside an arch, is scanned a row at a time.
fn Counter.add_band(edit self, wall: Wall, band: Band) {
  require band.top >= band_height
  proved require wall.holds(band)
  claim @has_gained(
    old self,
    wall,
    wall.picture(band.cells, band.top),
    band.top - band_height,
    band.top,
  )

  bottom = band.top - band_height
  courses = wall.courses(Span { start: bottom, end: band.top })
  broken = all_windows(courses)
  clear = spans.without([Span { start: 0, end: band.width }], broken)
  proof clear_of_windows(wall, band, courses, broken, clear)
  @add_tiles(wall, band, clear)
  spec tiled = self
  if courses.size > 1 { @add_courses(wall, band, courses, broken) }

  proof if courses.size == 1 { only_windows_are_left(self, wall, band, courses[0], broken) }
  proof both_are_gained(old self, tiled, self, wall, band, clear, broken)
}

// Adds the band's rows down to `bottom`, a row at a time.
fn Counter.add_rest(edit self, wall: Wall, band: Band, bottom: Position) {
  proved require wall.holds(band), bottom < band.top
  claim @has_gained(old self, wall, wall.picture(band.cells, band.top), bottom, band.top)

  all = [Span { start: 0, end: band.width }]
  @add_courses(wall, band, wall.courses(Span { start: bottom, end: band.top }), all)
  proof all_is_gained(old self, self, wall, band, all, bottom)
}

// Adds the band's cells that are in `columns`, which have no windows.
fn Counter.add_tiles(edit self, wall: Wall, band: Band, columns: [Span]) {
  spec bottom = band.top - band_height
  proved require wall.holds(band),
    spans.are_in_order(columns),
    wall.is_solid(columns, bottom, band.top)
  claim @has_gained_in(old self, wall, band, columns, bottom, band.top)

  pieces = spans.cut(columns, wall.bay_columns)
  for i, piece in pieces {
    invariant @has_pieces(old self, band, pieces, i, bottom, band.top)

    @bays[piece.region].add(band, piece.columns)
  }

  proof pieces_are_gained(old self, self, wall, band, pieces, columns, columns, bottom, band.top)
}

// Adds the courses' cells that are in `columns` and aren't windows.
fn Counter.add_courses(edit self, wall: Wall, band: Band, courses: [Course], columns: [Span]) {
  proved require wall.holds(band), spans.are_in_order(columns), wall.has_courses(courses, band.top)
  claim @has_gained_in(
    old self,
    wall,
    band,
    columns,
    bottom_of(courses, courses.size, band.top),
    band.top,
  )

  proof no_course_is_gained(self, wall, band, columns)
  for course in courses {
    spec before = self
    @add_course(wall, band, course, columns)
    proof course_is_gained(old self, before, self, wall, band, columns, course.rows)
  }
}

inline fn Counter.add_course(edit self, wall: Wall, band: Band, course: Course, columns: [Span]) {
  spec bottom = course.rows.start
  spec top = course.rows.end
  proved require wall.holds(band), spans.are_in_order(columns), wall.has_course(course)
  claim @has_gained_in(old self, wall, band, columns, bottom, top)

  solid = spans.without(columns, course.windows)
  pieces = spans.cut(solid, wall.bay_columns)
  for i, piece in pieces {
    invariant @has_pieces(old self, band, pieces, i, bottom, top)

    @bays[piece.region].add_rows(band, course.rows, piece.columns)
  }

  proof pieces_are_gained(old self, self, wall, band, pieces, solid, columns, bottom, top)
}

// Divides the rows into courses, from the top down.
fn Wall.courses(self, rows: Span) -> List<Course> {
  proved require rows.start <= rows.end <= @up.cells
  claim @has_courses(result, rows.end) and bottom_of(result, result.size, rows.end) == rows.start

  var courses = List<Course>(), top = rows.end
  while top > rows.start {
    invariant @has_courses(courses, rows.end) and bottom_of(courses, courses.size, rows.end) == top

    course = @windows.top_course(Span { start: rows.start, end: top })
    top = course.rows.start
    courses.push(course)
  }

  courses
}

// Returns the columns that have a window in any of the courses.
fn all_windows(courses: [Course]) -> List<Span> {
  claim spans.are_in_order(result)
  claim every x: Int {
    spans.has(result, x) == any course in courses { spans.has(course.windows, x) }
  }

  var windows = List<Span>()
  windows.reserve(courses.sum(course => course.windows.size))
  for i, course in courses {
    invariant every x: Int {
      spans.has(windows, x) == any done in courses[..i] { spans.has(done.windows, x) }
    }

    windows.extend(course.windows)
  }

  spans.union(windows)
}
