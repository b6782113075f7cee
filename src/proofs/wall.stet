// The tiles and the rows of each bay add up to a plain scan of its cells that aren't windows.
part of wall

spec fn Wall.holds(self, band: Band) -> Bool {
  band.width == @across.cells and band.top <= @up.cells
}

spec fn Wall.is_window(self, x: Int, y: Int) -> Bool {
  is_window(@job.outlines, @across, @up, x, y)
}

spec fn Wall.is_solid(self, columns: [Span], bottom: Int, top: Int) -> Bool {
  every x in 0..@across.cells {
    every y in bottom..top { not (spans.has(columns, x) and @is_window(x, y)) }
  }
}

spec fn Wall.has_course(self, course: Course) -> Bool {
  course.rows.start < course.rows.end
    and spans.are_in_order(course.windows)
    and every x in 0..@across.cells {
      every y in course.rows.start..course.rows.end {
        spans.has(course.windows, x) == @is_window(x, y)
      }
    }
}

// Where the first `size` courses end, if they start at `top`.
spec fn bottom_of(courses: [Course], size: Int, top: Int) -> Int {
  require 0 <= size <= courses.size

  if size == 0 { top } else { courses[size - 1].rows.start }
}

spec fn Wall.has_courses(self, courses: [Course], top: Int) -> Bool {
  every i, course in courses {
    @has_course(course) and course.rows.end == bottom_of(courses, i, top) and course.rows.end <= top
  }
}

// The band's paint in just these columns.
spec fn Wall.paint_in(self, band: Band, columns: [Span], x: Int, y: Int) -> u8? {
  if spans.has(columns, x) and not @is_window(x, y) { band.at(x, y) } else { none }
}

spec fn Wall.figure_in(
  self,
  figure: Figure,
  band: Band,
  columns: [Span],
  bay: Span,
  bottom: Int,
  top: Int,
) -> Int {
  figure.in_box(bay.start, bay.end, bottom, top, (x, y) => @paint_in(band, columns, x, y))
}

spec fn Counter.has_gained_in(
  self,
  before: Counter,
  wall: Wall,
  band: Band,
  columns: [Span],
  bottom: Int,
  top: Int,
) -> Bool {
  opaque

  every i, bay in wall.bays {
    every figure: Figure {
      @figure(i, figure) == figure.join(
        before.figure(i, figure),
        wall.figure_in(figure, band, columns, bay.strip.cells, bottom, top),
      )
    }
  }
}

// Pieces

spec fn in_pieces(
  figure: Figure,
  band: Band,
  pieces: [Piece],
  size: Int,
  bay: Int,
  bottom: Int,
  top: Int,
) -> Int {
  require 0 <= size <= pieces.size
  decreases size
  claim result >= 0

  if size == 0 { return 0 }
  piece = pieces[size - 1]
  figure.join(
    in_pieces(figure, band, pieces, size - 1, bay, bottom, top),
    if piece.region == bay { band.part(figure, piece.columns, bottom, top) } else { 0 },
  )
}

spec fn Counter.has_pieces(
  self,
  before: Counter,
  band: Band,
  pieces: [Piece],
  size: Int,
  bottom: Int,
  top: Int,
) -> Bool {
  0 <= size <= pieces.size and every bay: Int {
    every figure: Figure {
      @figure(bay, figure) == figure.join(
        before.figure(bay, figure),
        in_pieces(figure, band, pieces, size, bay, bottom, top),
      )
    }
  }
}

spec fn paint_among(band: Band, pieces: [Piece], size: Int, bay: Int, x: Int, y: Int) -> u8? {
  if size <= pieces.size and spans.is_among(pieces, size, bay, x) { band.at(x, y) } else { none }
}

proof fn pieces_are_layers(
  band: Band,
  pieces: [Piece],
  size: Int,
  set: [Span],
  bays: [Span],
  bay: Int,
  bottom: Int,
  top: Int,
) {
  require spans.is_cut(pieces, set, bays), 0 <= size <= pieces.size, 0 <= bay < bays.size
  decreases size

  spec (left, right) = (bays[bay].start, bays[bay].end)
  claim every figure: Figure {
    in_pieces(figure, band, pieces, size, bay, bottom, top) == figure.in_box(
      left,
      right,
      bottom,
      top,
      (x, y) => paint_among(band, pieces, size, bay, x, y),
    )
  }

  if size == 0 { return }

  spec done = size - 1
  pieces_are_layers(band, pieces, done, set, bays, bay, bottom, top)
  spec columns = pieces[size - 1].columns
  if pieces[size - 1].region == bay {
    plain.layered(
      left,
      right,
      bottom,
      top,
      (x, y) => paint_among(band, pieces, size, bay, x, y),
      (x, y) => paint_among(band, pieces, done, bay, x, y),
      (x, y) => if columns.has(x) { band.at(x, y) } else { none },
    )
    plain.trimmed(
      left,
      columns.start,
      columns.end,
      right,
      bottom,
      top,
      (x, y) => if columns.has(x) { band.at(x, y) } else { none },
      (x, y) => band.at(x, y),
    )
  } else {
    plain.same_paint(
      left,
      right,
      bottom,
      top,
      (x, y) => paint_among(band, pieces, size, bay, x, y),
      (x, y) => paint_among(band, pieces, done, bay, x, y),
    )
  }
}

proof fn pieces_are_gained(
  before: Counter,
  after: Counter,
  wall: Wall,
  band: Band,
  pieces: [Piece],
  solid: [Span],
  columns: [Span],
  bottom: Int,
  top: Int,
) {
  require spans.is_cut(pieces, solid, wall.bay_columns),
    after.has_pieces(before, band, pieces, pieces.size, bottom, top)
  require every x in 0..wall.across.cells {
    every y in bottom..top {
      spans.has(solid, x) == (spans.has(columns, x) and not wall.is_window(x, y))
    }
  }

  claim after.has_gained_in(before, wall, band, columns, bottom, top)

  spec size = pieces.size
  prove every i, bay in wall.bays {
    every figure: Figure {
      in_pieces(figure, band, pieces, pieces.size, i, bottom, top)
        == wall.figure_in(figure, band, columns, bay.strip.cells, bottom, top)
    }
  } by {
    pieces_are_layers(band, pieces, pieces.size, solid, wall.bay_columns, i, bottom, top)
    plain.same_paint(
      bay.strip.cells.start,
      bay.strip.cells.end,
      bottom,
      top,
      (x, y) => paint_among(band, pieces, size, i, x, y),
      (x, y) => wall.paint_in(band, columns, x, y),
    )
  }
}

// Courses

proof fn no_course_is_gained(counter: Counter, wall: Wall, band: Band, columns: [Span]) {
  claim counter.has_gained_in(counter, wall, band, columns, band.top, band.top)

  prove every bay in wall.bays {
    every figure: Figure {
      wall.figure_in(figure, band, columns, bay.strip.cells, band.top, band.top) == 0
    }
  } by {
    plain.no_rows(
      bay.strip.cells.start,
      bay.strip.cells.end,
      band.top,
      (x, y) => wall.paint_in(band, columns, x, y),
    )
  }
}

proof fn course_is_gained(
  first: Counter,
  before: Counter,
  after: Counter,
  wall: Wall,
  band: Band,
  columns: [Span],
  rows: Span,
) {
  require rows.start <= rows.end <= band.top
  require before.has_gained_in(first, wall, band, columns, rows.end, band.top)
  require after.has_gained_in(before, wall, band, columns, rows.start, rows.end)
  claim after.has_gained_in(first, wall, band, columns, rows.start, band.top)

  prove every i, bay in wall.bays {
    every figure: Figure {
      after.figure(i, figure) == figure.join(
        first.figure(i, figure),
        wall.figure_in(figure, band, columns, bay.strip.cells, rows.start, band.top),
      )
    }
  } by {
    plain.stacked(
      bay.strip.cells.start,
      bay.strip.cells.end,
      rows.start,
      rows.end,
      band.top,
      (x, y) => wall.paint_in(band, columns, x, y),
    )
  }
}

proof fn courses_have_rows(wall: Wall, courses: [Course], size: Int, top: Int) {
  require wall.has_courses(courses, top), 0 <= size <= courses.size
  decreases size
  claim every y in bottom_of(courses, size, top)..top {
    any course in courses { course.rows.has(y) }
  }

  if size > 0 { courses_have_rows(wall, courses, size - 1, top) }
}

// Bands

proof fn clear_of_windows(
  wall: Wall,
  band: Band,
  courses: [Course],
  broken: [Span],
  clear: [Span],
) {
  require wall.has_courses(courses, band.top)
  require every x: Int {
    spans.has(broken, x) == any course in courses { spans.has(course.windows, x) }
  }

  require every x in 0..wall.across.cells { spans.has(clear, x) != spans.has(broken, x) }
  claim wall.is_solid(clear, bottom_of(courses, courses.size, band.top), band.top)

  courses_have_rows(wall, courses, courses.size, band.top)
}

proof fn only_windows_are_left(
  counter: Counter,
  wall: Wall,
  band: Band,
  course: Course,
  broken: [Span],
) {
  spec (bottom, top) = (course.rows.start, course.rows.end)

  require wall.has_course(course),
    every x: Int { spans.has(broken, x) == spans.has(course.windows, x) }

  claim counter.has_gained_in(counter, wall, band, broken, bottom, top)

  prove every bay in wall.bays {
    every figure: Figure {
      wall.figure_in(figure, band, broken, bay.strip.cells, bottom, top) == 0
    }
  } by {
    plain.unpainted(
      bay.strip.cells.start,
      bay.strip.cells.end,
      bottom,
      top,
      (x, y) => wall.paint_in(band, broken, x, y),
    )
  }
}

proof fn both_are_gained(
  first: Counter,
  tiled: Counter,
  after: Counter,
  wall: Wall,
  band: Band,
  clear: [Span],
  broken: [Span],
) {
  spec bottom = band.top - band_height

  require wall.holds(band),
    every x in 0..wall.across.cells { spans.has(clear, x) != spans.has(broken, x) }
  require tiled.has_gained_in(first, wall, band, clear, bottom, band.top)
  require after.has_gained_in(tiled, wall, band, broken, bottom, band.top)

  claim after.has_gained(first, wall, wall.picture(band.cells, band.top), bottom, band.top)

  spec picture = wall.picture(band.cells, band.top)
  prove every i, bay in wall.bays {
    every figure: Figure {
      after.figure(i, figure) == figure.join(
        first.figure(i, figure),
        picture.figure(figure, bay.strip.cells, bottom, band.top),
      )
    }
  } by {
    plain.layered(
      bay.strip.cells.start,
      bay.strip.cells.end,
      bottom,
      band.top,
      (x, y) => picture.paint(x, y),
      (x, y) => wall.paint_in(band, clear, x, y),
      (x, y) => wall.paint_in(band, broken, x, y),
    )
  }
}

proof fn all_is_gained(
  before: Counter,
  after: Counter,
  wall: Wall,
  band: Band,
  all: [Span],
  bottom: Int,
) {
  require wall.holds(band), every x in 0..wall.across.cells { spans.has(all, x) }
  require after.has_gained_in(before, wall, band, all, bottom, band.top)

  claim after.has_gained(before, wall, wall.picture(band.cells, band.top), bottom, band.top)

  spec picture = wall.picture(band.cells, band.top)
  prove every i, bay in wall.bays {
    every figure: Figure {
      after.figure(i, figure) == figure.join(
        before.figure(i, figure),
        picture.figure(figure, bay.strip.cells, bottom, band.top),
      )
    }
  } by {
    plain.same_paint(
      bay.strip.cells.start,
      bay.strip.cells.end,
      bottom,
      band.top,
      (x, y) => picture.paint(x, y),
      (x, y) => wall.paint_in(band, all, x, y),
    )
  }
}

// Rows of a larger picture

pub proof fn nothing_is_gained(counter: Counter, wall: Wall, picture: Picture, top: Int) {
  claim counter.has_gained(counter, wall, picture, top, top)

  prove every bay in wall.bays {
    every figure: Figure { picture.figure(figure, bay.strip.cells, top, top) == 0 }
  } by {
    plain.no_rows(bay.strip.cells.start, bay.strip.cells.end, top, (x, y) => picture.paint(x, y))
  }
}

// The rows in `part` are added under those from `middle` up to `top`.
pub proof fn rows_are_gained(
  first: Counter,
  before: Counter,
  after: Counter,
  wall: Wall,
  whole: [u8],
  whole_top: Int,
  part: [u8],
  bottom: Int,
  middle: Int,
  top: Int,
) {
  spec picture = wall.picture(whole, whole_top)

  require bottom <= middle <= top <= whole_top, part.size == (middle - bottom) * wall.across.cells
  require appears_at(whole, part, (whole_top - middle) * wall.across.cells)
  require before.has_gained(first, wall, picture, middle, top)
  require after.has_gained(before, wall, wall.picture(part, middle), bottom, middle)

  claim after.has_gained(first, wall, picture, bottom, top)

  prove every i, bay in wall.bays {
    every figure: Figure {
      after.figure(i, figure) == figure.join(
        first.figure(i, figure),
        picture.figure(figure, bay.strip.cells, bottom, top),
      )
    }
  } by {
    plain.same_rows(wall.picture(part, middle), picture, bay.strip.cells, bottom)
    plain.stacked_rows(picture, bay.strip.cells, bottom, middle, top)
  }
}

pub proof fn starts_empty(counter: Counter, wall: Wall, picture: Picture, top: Int) {
  require counter.is_empty()
  claim counter.has(wall, picture, top, top)

  nothing_is_gained(counter, wall, picture, top)
}

// A counter that has the design's rows from `rows.end` up to `top` is given the next ones.
pub proof fn has_more_rows(
  before: Counter,
  after: Counter,
  wall: Wall,
  design: [u8],
  cells: [u8],
  rows: Span,
  top: Int,
) {
  spec picture = wall.picture(design, wall.up.cells)

  require rows.start <= rows.end <= top <= wall.up.cells,
    cells.size == (rows.end - rows.start) * wall.across.cells
  require appears_at(design, cells, (wall.up.cells - rows.end) * wall.across.cells)
  require before.has(wall, picture, rows.end, top)
  require after.has_gained(before, wall, wall.picture(cells, rows.end), rows.start, rows.end)

  claim after.has(wall, picture, rows.start, top)

  spec empty = Counter { bays: [] }
  rows_are_gained(
    empty, before, after, wall, design, wall.up.cells, cells, rows.start, rows.end, top,
  )
}

// The same, if they were counted elsewhere.
pub proof fn has_more_tallies(
  before: Counter,
  after: Counter,
  wall: Wall,
  picture: Picture,
  tallies: [Tallies],
  rows: Span,
  top: Int,
) {
  require rows.start <= rows.end <= top
  require before.has(wall, picture, rows.end, top), wall.has_tallies(tallies, picture, rows)
  require every bay: Int {
    every figure: Figure {
      after.figure(bay, figure)
        == figure.join(before.figure(bay, figure), figure_in(tallies, bay, figure))
    }
  }

  claim after.has(wall, picture, rows.start, top)

  prove every i, bay in wall.bays {
    every figure: Figure {
      after.figure(i, figure) == picture.figure(figure, bay.strip.cells, rows.start, top)
    }
  } by {
    plain.stacked_rows(picture, bay.strip.cells, rows.start, rows.end, top)
  }
}

// Lift i starts where the one above it stops, and the last one stands on the ground.
pub proof fn lifts_touch(wall: Wall, i: Int) {
  require 0 <= i <= wall.lifts.size

  spec above = if i == 0 { Int(wall.up.cells) } else { Int(wall.lifts[i - 1].strip.cells.start) }
  spec below = if i == wall.lifts.size { 0 } else { Int(wall.lifts[i].strip.cells.end) }
  claim above == below

  if below < above {
    prove any lift in wall.lifts { lift.strip.cells.has(below) }
  }
}
