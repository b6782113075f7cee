// Lays the scaffold and the windows over the grid, and counts rows of it by bay.
import ./axis { Axis, Side, Strip }
import ./job { Job }
import ./spans
import ./tally { Position, Span, Tallies, block_size }
import ./tiles { Band, Scanner, band_height }
import ./windows { Course, Windows }

// A bay or a lift. Bays are numbered from the left and lifts from the ground, both starting at 1.
pub data Numbered { number: Size, strip: Strip }

// `bays` go from left to right and `lifts` from the top down. Those with no cells are left out, so
// that the work depends on the size of the grid and not on that of the scaffold.
pub data Wall {
  across: Axis,
  up: Axis,
  windows: Windows,
  bays: List<Numbered>,
  bay_columns: List<Span>,
  lifts: List<Numbered>,
  color_values: List<u8>,
}

pub fn Wall.new(job: Job, columns: Side, rows: Side) -> Wall {
  across = Axis { length: job.width, cells: columns }
  up = Axis { length: job.height, cells: rows }
  bays = numbered_with_cells(across.strips(job.bay_width))
  Wall {
    across,
    up,
    windows: Windows.new(job.outlines, across, up),
    bay_columns: bays.map(bay => bay.strip.cells),
    bays,
    lifts: numbered_with_cells(up.strips(job.lift_height)).reversed(),
    color_values: job.colors.map(color => color.value),
  }
}

fn numbered_with_cells(strips: [Strip]) -> List<Numbered> {
  var numbered = List<Numbered>()
  for i, strip in strips {
    if strip.cells.start < strip.cells.end { numbered.push(Numbered { number: i + 1, strip }) }
  }

  numbered
}

// Rows are counted at least this many cells at a time, to make each read worthwhile.
const least_batch_cells = 1 << 16

// A grid whose bands would be larger than this is counted a row at a time, to save memory.
const most_batch_cells = 1 << 22

// Returns how many rows it's best to count at once.
pub fn Wall.batch_rows(self) -> Side {
  band_cells = band_height * @across.cells
  if band_cells > most_batch_cells {
    1
  } else {
    band_height * least_batch_cells.ceil_div(band_cells)
  }
}

// Counts rows of the grid, with a scanner for each of the wall's bays.
pub type Counter { bays: List<Scanner> }

pub fn Counter.new(wall: Wall) -> Counter {
  Counter { bays: wall.bay_columns.map(columns => Scanner.new(columns)) }
}

// Returns each bay's tallies, and starts again.
pub fn Counter.take_tallies(edit self) -> List<Tallies> {
  var tallies = List<Tallies>()
  for edit bay in @bays { tallies.push(bay.take_tallies()) }
  tallies
}

// Adds each bay's tallies of other rows.
pub fn Counter.include(edit self, others: [Tallies]) {
  for i, other in others { @bays[i].include(other) }
}

// Adds whole rows of the grid, which go down from just under `top`, apart from their windows.
pub fn Counter.add(edit self, wall: Wall, cells: [u8], top: Position) {
  width = wall.across.cells
  bands = if width < block_size { 0 } else { cells.size / (band_height * width) }
  for i in 0..bands {
    band_cells = cells[i * band_height * width..(i + 1) * band_height * width]
    @add_band(wall, Band { cells: band_cells, width, top: top - i * band_height })
  }

  rest = Band { cells: cells[bands * band_height * width..], width, top: top - bands * band_height }
  each_course(wall, rest, course => @add_rows(wall, rest, course, [Span { start: 0, end: width }]))
}

// Tiles take the columns that have no window in any of the band's rows. What's left of the others,
// as beside an arch, is scanned a row at a time.
fn Counter.add_band(edit self, wall: Wall, band: Band) {
  var courses = List<Course>()
  each_course(wall, band, course => courses.push(course))
  broken = spans.union(courses.flat_map(course => course.windows))
  spans.each_gap(broken, wall.bay_columns, (bay, gap) => @bays[bay].add(band, gap))

  if courses.size == 1 { return }
  for course in courses { @add_rows(wall, band, course, broken) }
}

// Adds the course's cells that are in `columns` and aren't windows.
fn Counter.add_rows(edit self, wall: Wall, band: Band, course: Course, columns: [Span]) {
  var bay: Size = 0
  spans.each_gap(course.windows, columns, (_, gap) => {
    var start = gap.start
    while start < gap.end {
      while wall.bay_columns[bay].end <= start { bay += 1 }
      stretch = Span { start, end: min(wall.bay_columns[bay].end, gap.end) }
      for y in course.rows.start..course.rows.end { @bays[bay].add_row(band.row(y), y, stretch) }

      start = stretch.end
    }
  })
}

fn each_course(wall: Wall, band: Band, use: fn(Course)) {
  var rows = Span { start: band.top - band.cells.size / band.width, end: band.top }
  while rows.start < rows.end {
    course = wall.windows.top_course(rows)
    use(course)
    rows.end = course.rows.start
  }
}
