// The sections of each lift, and then the lifts, add up to a survey of the whole design.
part of survey

// Patches

spec fn are_known(wall: Wall, tallies: Tallies) -> Bool {
  every value: u8 {
    tallies.get(value).cells == 0 or wall.color_values.has(value)
  }
}

// Whether these are the patches of the job's first `size` colors.
spec fn are_patches(patches: [Patch], wall: Wall, tallies: Tallies, size: Int) -> Bool {
  size <= wall.color_values.size
    and (every j, patch in patches {
      patch.color < size
        and patch.tally == tallies.get(wall.color_values[patch.color])
        and patch.tally.cells > 0
        and every i in 0..j { patches[i].color < patch.color }
    })
    and every color in 0..size {
      tallies.get(wall.color_values[color]).cells == 0
        or any patch in patches { patch.color == color }
    }
}

spec fn are_scanned(tallies: Tallies, picture: Picture, columns: Span, rows: Span) -> Bool {
  every figure: Figure {
    figure.of(tallies.get(figure.value)) == picture.figure(figure, columns, rows.start, rows.end)
  }
}

proof fn is_unknown(wall: Wall, tallies: [Tallies], lift: Int, i: Int, value: u8) {
  require 0 <= lift < wall.lifts.size, 0 <= i < min(wall.bays.size, tallies.size)
  require tallies[i].get(value).cells > 0, not wall.color_values.has(value)

  spec rows = wall.lifts[lift].strip.cells
  claim every design: List<u8> {
    if wall.has_tallies(tallies, wall.whole(design), rows) { has_unknown_color(wall, design) }
  } by {
    spec (picture, columns, figure) =
      (wall.whole(design), wall.bays[i].strip.cells, Figure { value, measure: :cells })
    plain.bounds(
      figure,
      columns.start,
      columns.end,
      rows.start,
      rows.end,
      (x, y) => picture.paint(x, y),
    )
  }
}

proof fn has_each_patch(
  patches: [Patch],
  wall: Wall,
  tallies: Tallies,
  picture: Picture,
  columns: Span,
  rows: Span,
) {
  require are_patches(patches, wall, tallies, wall.color_values.size), are_known(wall, tallies)
  require are_scanned(tallies, picture, columns, rows)
  claim every x in columns.start..columns.end {
    every y in rows.start..rows.end {
      if picture.paint(x, y) is some(value) { has_patch(patches, wall.job, value) }
    }
  } by {
    spec found = picture.paint(x, y) else 0
    spec figure = Figure { value: found, measure: :cells }
    plain.holds_cell(
      figure,
      columns.start,
      columns.end,
      rows.start,
      rows.end,
      (at, row) => picture.paint(at, row),
      x,
      y,
    )
  }
}

// Bays

// Whether the sections are those of a lift's first `size` bays.
spec fn lists_bays(sections: [Section], wall: Wall, design: [u8], lift: Strip, size: Int) -> Bool {
  opaque

  size <= wall.bays.size
    and are_exact(sections, wall.job, wall.whole(design))
    and (every section in sections {
      section.up == lift
        and (size == wall.bays.size
          or (size >= 0 and section.across.cells.end <= wall.bays[size].strip.cells.start))
    })
    and every i in 0..size {
      every x in wall.bays[i].strip.cells.start..wall.bays[i].strip.cells.end {
        every y in lift.cells.start..lift.cells.end {
          lists_cell(sections, wall.job, wall.whole(design), x, y)
        }
      }
    }
}

proof fn lists_next_bay(
  sections: [Section],
  section: Section,
  wall: Wall,
  tallies: [Tallies],
  lift: Int,
  i: Int,
) {
  require 0 <= lift < wall.lifts.size, 0 <= i < min(wall.bays.size, tallies.size)
  require section.bay == wall.bays[i].number, section.across == wall.bays[i].strip
  require section.lift == wall.lifts[lift].number, section.up == wall.lifts[lift].strip
  require are_patches(section.patches, wall, tallies[i], wall.color_values.size),
    are_known(wall, tallies[i])

  spec more = if section.patches.size == 0 { sections } else { sections + [section] }
  claim every design: List<u8> {
    if wall.has_tallies(tallies, wall.whole(design), section.up.cells)
        and lists_bays(sections, wall, design, section.up, i) {
      lists_bays(more, wall, design, section.up, i + 1)
    }
  } by {
    spec (picture, columns, rows) = (wall.whole(design), section.across.cells, section.up.cells)
    has_each_patch(section.patches, wall, tallies[i], picture, columns, rows)
  }
}

// Lifts

// Whether the sections are those of the rows from `bottom` up to `top`.
spec fn lists_rows(sections: [Section], wall: Wall, design: [u8], bottom: Int, top: Int) -> Bool {
  opaque

  are_exact(sections, wall.job, wall.whole(design))
    and (every section in sections {
      bottom <= section.up.cells.start and section.up.cells.end <= top
    })
    and every x in 0..wall.across.cells {
      every y in bottom..top { lists_cell(sections, wall.job, wall.whole(design), x, y) }
    }
}

// The surveyor

// Whether the lifts above the current one are listed, and the counter has its rows from `bottom`
// up.
spec fn Surveyor.has_reached(self, wall: Wall, design: [u8], bottom: Int) -> Bool {
  wall.lifts.get(@lifts_done) is some(lift)
    and bottom <= lift.strip.cells.end
    and (wall.up.cells - bottom) * wall.across.cells <= design.size
    and lists_rows(@sections, wall, design, lift.strip.cells.end, wall.up.cells)
    and @counter.has(wall, wall.whole(design), bottom, lift.strip.cells.end)
}

proof fn starts_lift(surveyor: Surveyor, wall: Wall, design: [u8]) {
  spec done = surveyor.lifts_done

  require done <= wall.lifts.size, surveyor.counter.is_empty(), surveyor.waiting.size == 0
  require surveyor.top
    == if done == 0 { wall.up.cells } else { wall.lifts[done - 1].strip.cells.start }
  require lists_rows(surveyor.sections, wall, design, surveyor.top, wall.up.cells)
  require (wall.up.cells - surveyor.top) * wall.across.cells <= design.size

  claim surveyor.is_right(wall, design)

  walls.lifts_touch(wall, done)
  walls.starts_empty(surveyor.counter, wall, wall.whole(design), surveyor.top)
}

proof fn has_rows(before: Surveyor, after: Surveyor, wall: Wall, cells: [u8], rows: Span) {
  require identical(after, Surveyor { ..before, counter: after.counter }), before.waiting.size == 0
  require rows.start <= rows.end,
    rows.end == before.top,
    cells.size == (rows.end - rows.start) * wall.across.cells
  require after.counter.has_gained(
    before.counter,
    wall,
    wall.picture(cells, rows.end),
    rows.start,
    rows.end,
  )
  claim every design: List<u8> {
    if before.is_right(wall, design)
        and appears_at(design, cells, before.position(wall))
        and before.lifts_done < wall.lifts.size {
      after.has_reached(wall, design, rows.start)
    }
  } by {
    walls.has_more_rows(
      before.counter,
      after.counter,
      wall,
      design,
      cells,
      rows,
      wall.lifts[before.lifts_done].strip.cells.end,
    )
  }
}

proof fn has_counted(before: Surveyor, after: Surveyor, wall: Wall, counted: Counted) {
  require identical(after, Surveyor { ..before, counter: after.counter })
  require every bay: Int {
    every figure: Figure {
      after.counter.figure(bay, figure) == figure.join(
        before.counter.figure(bay, figure),
        walls.figure_in(counted.tallies, bay, figure),
      )
    }
  }

  claim every design: List<u8> {
    if before.is_right(wall, design)
        and counted.is_right(wall, design)
        and before.lifts_done < wall.lifts.size
        and counted.rows.start <= counted.rows.end
        and counted.rows.end == before.top {
      after.has_reached(wall, design, counted.rows.start)
    }
  } by {
    walls.has_more_tallies(
      before.counter,
      after.counter,
      wall,
      wall.whole(design),
      counted.tallies,
      counted.rows,
      wall.lifts[before.lifts_done].strip.cells.end,
    )
  }
}

// What follows from the rule

proof fn counts_section(survey: Survey, job: Job, design: [u8], color: Int, i: Int) {
  require survey.is_of(job, design),
    job.has_distinct_values(),
    0 <= color < job.colors.size,
    0 <= i < survey.sections.size

  spec section = survey.sections[i]
  spec figure = Figure { value: job.colors[color].value, measure: :cells }
  spec cells = survey.picture(job, design)
    .figure(figure, section.across.cells, section.up.cells.start, section.up.cells.end)
  claim section.patches.sum(patch => if patch.color == color { patch.tally.cells } else { 0 })
    == cells
  claim section.across.cells.start <= section.across.cells.end <= survey.across.cells
  claim section.up.cells.start <= section.up.cells.end <= survey.up.cells

  spec (picture, columns, rows) =
    (survey.picture(job, design), section.across.cells, section.up.cells)
  unfold survey.is_of(job, design)
  if not any patch in section.patches { patch.color == color } {
    plain.absent(
      figure,
      columns.start,
      columns.end,
      rows.start,
      rows.end,
      (x, y) => picture.paint(x, y),
    )
  }
}

// The paint in the first `size` sections.
spec fn paint_in(picture: Picture, sections: [Section], size: Int, x: Int, y: Int) -> u8? {
  if size <= sections.size and any i in 0..size { sections[i].has(x, y) } {
    picture.paint(x, y)
  } else {
    none
  }
}

proof fn counts_sections(
  survey: Survey,
  job: Job,
  design: [u8],
  picture: Picture,
  sections: [Section],
  color: Int,
  size: Int,
) {
  require survey.is_of(job, design), job.has_distinct_values(), 0 <= color < job.colors.size
  require picture == survey.picture(job, design),
    sections == survey.sections,
    0 <= size <= sections.size
  decreases size

  spec figure = Figure { value: job.colors[color].value, measure: :cells }
  spec width = survey.across.cells
  spec height = survey.up.cells
  claim count_cells(sections[..size], color)
    == figure.in_box(0, width, 0, height, (x, y) => paint_in(picture, sections, size, x, y))

  if size == 0 {
    plain.absent(figure, 0, width, 0, height, (x, y) => paint_in(picture, sections, size, x, y))
    return
  }

  spec done = size - 1
  spec section = sections[done]
  counts_sections(survey, job, design, picture, sections, color, done)
  counts_section(survey, job, design, color, done)

  plain.layered(
    0,
    width,
    0,
    height,
    (x, y) => paint_in(picture, sections, size, x, y),
    (x, y) => paint_in(picture, sections, done, x, y),
    (x, y) => if section.has(x, y) { picture.paint(x, y) } else { none },
  )
  plain.framed(
    width,
    height,
    section.across.cells,
    section.up.cells,
    (x, y) => if section.has(x, y) { picture.paint(x, y) } else { none },
    (x, y) => picture.paint(x, y),
  )
}

proof fn counts_whole_wall(survey: Survey, job: Job, design: [u8], color: Int) {
  require survey.is_of(job, design), job.has_distinct_values(), 0 <= color < job.colors.size

  spec figure = Figure { value: job.colors[color].value, measure: :cells }
  claim count_cells(survey.sections, color) == survey.picture(job, design)
    .figure(figure, Span { start: 0, end: survey.across.cells }, 0, survey.up.cells)

  spec (picture, sections, size) =
    (survey.picture(job, design), survey.sections, survey.sections.size)
  counts_sections(survey, job, design, picture, sections, color, size)
  plain.same_paint(
    0,
    survey.across.cells,
    0,
    survey.up.cells,
    (x, y) => paint_in(picture, sections, size, x, y),
    (x, y) => picture.paint(x, y),
  )
}

proof fn column_is_a_plain_count(
  survey: Survey,
  job: Job,
  design: [u8],
  picture: Picture,
  color: Int,
  x: Int,
  size: Int,
) {
  require 0 <= color < job.colors.size, size >= 0, picture == survey.picture(job, design)
  decreases size

  spec width = survey.across.cells
  spec height = survey.up.cells
  claim Figure { value: job.colors[color].value, measure: :cells }.in_column(
    x,
    0,
    size,
    (at, y) => picture.paint(at, y),
  )
    == range_list(0, size).count(
      y => design.get((height - 1 - y) * width + x) == job.colors[color].value
        and not is_window(job.outlines, survey.across, survey.up, x, y)
    )

  if size > 0 {
    column_is_a_plain_count(survey, job, design, picture, color, x, size - 1)
  }
}

proof fn is_a_plain_count(survey: Survey, job: Job, design: [u8], color: Int, size: Position) {
  require 0 <= color < job.colors.size
  decreases size

  spec width = survey.across.cells
  spec height = survey.up.cells
  spec figure = Figure { value: job.colors[color].value, measure: :cells }
  claim survey.picture(job, design).figure(figure, Span { start: 0, end: size }, 0, height)
    == range_list(0, size).sum(
      x => range_list(0, height).count(
        y => design.get((height - 1 - y) * width + x) == job.colors[color].value
          and not is_window(job.outlines, survey.across, survey.up, x, y)
      )
    )

  if size > 0 {
    is_a_plain_count(survey, job, design, color, size - 1)
    column_is_a_plain_count(
      survey,
      job,
      design,
      survey.picture(job, design),
      color,
      size - 1,
      height,
    )
  }
}

proof fn has_same_paint(survey: Survey, job: Job, design: [u8], other: [u8]) {
  require survey.is_of(job, design), other.size == design.size
  require every x in 0..survey.across.cells {
    every y in 0..survey.up.cells {
      survey.picture(job, design).paint(x, y) == survey.picture(job, other).paint(x, y)
    }
  }

  claim survey.is_of(job, other)

  spec (a, b) = (survey.picture(job, design), survey.picture(job, other))
  unfold survey.is_of(job, design)
  prove every section in survey.sections { section.is_exact(job, b) } by {
    spec (columns, rows) = (section.across.cells, section.up.cells)
    plain.same_paint(
      columns.start,
      columns.end,
      rows.start,
      rows.end,
      (x, y) => a.paint(x, y),
      (x, y) => b.paint(x, y),
    )
  }
}

proof fn side_is_tight(
  picture: Picture,
  job: Job,
  section: Section,
  patch: Patch,
  box: Tally,
  figure: Figure,
) {
  require section.is_exact(job, picture), section.patches.has(patch)
  require patch.color < job.colors.size, figure.value == job.colors[patch.color].value
  claim every x in section.across.cells.start..section.across.cells.end {
    every y in section.up.cells.start..section.up.cells.end {
      picture.paint(x, y) != figure.value or figure.at(x, y) <= figure.of(patch.tally)
    }
  }

  claim if figure.measure is not :cells and holds_patch(box, picture, job, section, patch) {
    figure.of(patch.tally) <= figure.of(box)
  }

  spec (columns, rows) = (section.across.cells, section.up.cells)

  plain.bounds(
    figure,
    columns.start,
    columns.end,
    rows.start,
    rows.end,
    (x, y) => picture.paint(x, y),
  )
}

proof fn is_tight(picture: Picture, job: Job, section: Section, patch: Patch, box: Tally) {
  require section.is_exact(job, picture), section.patches.has(patch)
  claim holds_patch(patch.tally, picture, job, section, patch)
  claim if holds_patch(box, picture, job, section, patch) {
    box.columns.start <= patch.tally.columns.start
      and patch.tally.columns.end <= box.columns.end
      and box.rows.start <= patch.tally.rows.start
      and patch.tally.rows.end <= box.rows.end
  }

  spec value = job.colors[patch.color].value
  side_is_tight(picture, job, section, patch, box, Figure { value, measure: :left })
  side_is_tight(picture, job, section, patch, box, Figure { value, measure: :right })
  side_is_tight(picture, job, section, patch, box, Figure { value, measure: :bottom })
  side_is_tight(picture, job, section, patch, box, Figure { value, measure: :top })
}
