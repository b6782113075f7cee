// The sections of each lift, and then the lifts, add up to a survey of the whole design.
part of survey

// Patches

spec fn are_known(wall: Wall, tallies: Tallies) -> Bool {
  every value: u8 {
    tallies.get(value).cells == 0 or wall.color_values.has(value)
  }
}

// Whether these are the patches of the job's first `size` colors.
spec fn are_patches(patches: [Patch], wall: Wall, tallies: Tallies, size: Int) -> Bool {
  size <= wall.color_values.size
    and (every j, patch in patches {
      patch.color < size
        and patch.tally == tallies.get(wall.color_values[patch.color])
        and patch.tally.cells > 0
        and every i in 0..j { patches[i].color < patch.color }
    })
    and every color in 0..size {
      tallies.get(wall.color_values[color]).cells == 0
        or any patch in patches { patch.color == color }
    }
}

spec fn are_scanned(tallies: Tallies, picture: Picture, columns: Span, rows: Span) -> Bool {
  every figure: Figure {
    figure.of(tallies.get(figure.value)) == picture.figure(figure, columns, rows.start, rows.end)
  }
}

proof fn bay_is_scanned(wall: Wall, tallies: [Tallies], picture: Picture, rows: Span, i: Int) {
  require wall.has_tallies(tallies, picture, rows), 0 <= i < min(wall.bays.size, tallies.size)
  claim are_scanned(tallies[i], picture, wall.bays[i].strip.cells, rows)

  prove every figure: Figure {
    figure.of(tallies[i].get(figure.value)) == walls.figure_in(tallies, i, figure)
  }
}

proof fn is_unknown(wall: Wall, tallies: [Tallies], lift: Int, i: Int, value: u8) {
  require 0 <= lift < wall.lifts.size, 0 <= i < min(wall.bays.size, tallies.size)
  require tallies[i].get(value).cells > 0, not wall.color_values.has(value)

  spec rows = wall.lifts[lift].strip.cells
  claim every design: List<u8> {
    if wall.has_tallies(tallies, wall.whole(design), rows) { has_unknown_color(wall, design) }
  } by {
    spec (picture, columns, figure) =
      (wall.whole(design), wall.bays[i].strip.cells, Figure { value, measure: :cells })
    bay_is_scanned(wall, tallies, picture, rows, i)
    prove picture.figure(figure, columns, rows.start, rows.end) > 0
    plain.bounds(
      figure,
      columns.start,
      columns.end,
      rows.start,
      rows.end,
      (x, y) => picture.paint(x, y),
    )
  }
}

proof fn has_each_patch(
  patches: [Patch],
  wall: Wall,
  tallies: Tallies,
  picture: Picture,
  columns: Span,
  rows: Span,
) {
  require are_patches(patches, wall, tallies, wall.color_values.size), are_known(wall, tallies)
  require are_scanned(tallies, picture, columns, rows)
  claim every x in columns.start..columns.end {
    every y in rows.start..rows.end {
      if picture.paint(x, y) is some(value) { has_patch(patches, wall.job, value) }
    }
  } by {
    spec found = picture.paint(x, y) else 0
    spec figure = Figure { value: found, measure: :cells }
    plain.holds_cell(
      figure,
      columns.start,
      columns.end,
      rows.start,
      rows.end,
      (at, row) => picture.paint(at, row),
      x,
      y,
    )
    prove figure.of(tallies.get(found)) > 0
    prove wall.color_values.has(found)
  }
}

// Bays

// Whether the sections are those of a lift's first `size` bays.
spec fn lists_bays(sections: [Section], wall: Wall, design: [u8], lift: Strip, size: Int) -> Bool {
  opaque

  size <= wall.bays.size
    and are_exact(sections, wall.job, wall.whole(design))
    and (every section in sections {
      section.up == lift
        and (size == wall.bays.size
          or (size >= 0 and section.across.cells.end <= wall.bays[size].strip.cells.start))
    })
    and every i in 0..size {
      every x in wall.bays[i].strip.cells.start..wall.bays[i].strip.cells.end {
        every y in lift.cells.start..lift.cells.end {
          is_listed(sections, wall.job, wall.whole(design), x, y)
        }
      }
    }
}

proof fn lists_next_bay(
  sections: [Section],
  section: Section,
  wall: Wall,
  tallies: [Tallies],
  lift: Int,
  i: Int,
) {
  require 0 <= lift < wall.lifts.size, 0 <= i < min(wall.bays.size, tallies.size)
  require section.bay == wall.bays[i].number, section.across == wall.bays[i].strip
  require section.lift == wall.lifts[lift].number, section.up == wall.lifts[lift].strip
  require are_patches(section.patches, wall, tallies[i], wall.color_values.size),
    are_known(wall, tallies[i])

  spec more = if section.patches.size == 0 { sections } else { sections + [section] }
  claim every design: List<u8> {
    if wall.has_tallies(tallies, wall.whole(design), section.up.cells)
        and lists_bays(sections, wall, design, section.up, i) {
      lists_bays(more, wall, design, section.up, i + 1)
    }
  } by {
    spec (picture, columns, rows) = (wall.whole(design), section.across.cells, section.up.cells)
    bay_is_scanned(wall, tallies, picture, rows, i)
    has_each_patch(section.patches, wall, tallies[i], picture, columns, rows)
    if i + 1 < wall.bays.size { walls.bays_are_in_order(wall, i, i + 1) }
    unfold lists_bays(sections, wall, design, section.up, i)
    prove section.patches.size == 0 or section.is_exact(wall.job, picture)
    prove are_exact(more, wall.job, picture)
    prove every x in columns.start..columns.end {
      every y in rows.start..rows.end { is_listed(more, wall.job, picture, x, y) }
    }

    unfold lists_bays(more, wall, design, section.up, i + 1)
  }
}

// Lifts

// Whether the sections are those of the rows from `bottom` up to `top`.
spec fn lists_rows(sections: [Section], wall: Wall, design: [u8], bottom: Int, top: Int) -> Bool {
  opaque

  are_exact(sections, wall.job, wall.whole(design))
    and (every section in sections {
      bottom <= section.up.cells.start and section.up.cells.end <= top
    })
    and every x in 0..wall.across.cells {
      every y in bottom..top { is_listed(sections, wall.job, wall.whole(design), x, y) }
    }
}

proof fn lists_all_bays(sections: [Section], wall: Wall, lift: Strip) {
  claim every design: List<u8> {
    if lists_bays(sections, wall, design, lift, wall.bays.size) {
      lists_rows(sections, wall, design, lift.cells.start, lift.cells.end)
    }
  } by {
    unfold lists_bays(sections, wall, design, lift, wall.bays.size)
    unfold walls.covers(wall.bays, wall.across)
    unfold lists_rows(sections, wall, design, lift.cells.start, lift.cells.end)
  }
}

proof fn lists_more_rows(
  above: [Section],
  below: [Section],
  wall: Wall,
  design: [u8],
  bottom: Int,
  middle: Int,
) {
  require bottom <= middle <= wall.up.cells
  require lists_rows(above, wall, design, middle, wall.up.cells),
    lists_rows(below, wall, design, bottom, middle)
  claim lists_rows(above + below, wall, design, bottom, wall.up.cells)

  unfold lists_rows(above, wall, design, middle, wall.up.cells)
  unfold lists_rows(below, wall, design, bottom, middle)
  prove are_exact(above + below, wall.job, wall.whole(design))
  unfold lists_rows(above + below, wall, design, bottom, wall.up.cells)
}

// The surveyor

// Whether the lifts above the current one are listed, and the counter has its rows from `bottom`
// up.
spec fn Surveyor.has_reached(self, wall: Wall, design: [u8], bottom: Int) -> Bool {
  wall.lifts.get(@lifts_done) is some(lift)
    and bottom <= lift.strip.cells.end
    and (wall.up.cells - bottom) * wall.across.cells <= design.size
    and lists_rows(@sections, wall, design, lift.strip.cells.end, wall.up.cells)
    and @counter.has(wall, wall.whole(design), bottom, lift.strip.cells.end)
}

proof fn starts_lift(surveyor: Surveyor, wall: Wall, design: [u8]) {
  spec done = surveyor.lifts_done

  require done <= wall.lifts.size, surveyor.counter.is_empty(), surveyor.waiting.size == 0
  require surveyor.top
    == if done == 0 { wall.up.cells } else { wall.lifts[done - 1].strip.cells.start }
  require lists_rows(surveyor.sections, wall, design, surveyor.top, wall.up.cells)
  require (wall.up.cells - surveyor.top) * wall.across.cells <= design.size

  claim surveyor.is_right(wall, design)

  walls.lifts_touch(wall, done)
  walls.starts_empty(surveyor.counter, wall, wall.whole(design), surveyor.top)
}

// Only the cells that are waiting have changed, by gaining these.
proof fn has_waiting(before: Surveyor, after: Surveyor, wall: Wall, cells: [u8]) {
  require identical(after, Surveyor { ..before, waiting: after.waiting }),
    after.waiting == before.waiting + cells
  claim after.position(wall) == before.position(wall) + cells.size
  claim every design: List<u8> {
    after.is_right(wall, design)
      == (before.is_right(wall, design) and appears_at(design, cells, before.position(wall)))
  }

  claim every design: List<u8> {
    cells.size > 0 or after.is_right(wall, design) == before.is_right(wall, design)
  }
}

proof fn has_rows(before: Surveyor, after: Surveyor, wall: Wall, cells: [u8], rows: Span) {
  require identical(after, Surveyor { ..before, counter: after.counter }), before.waiting.size == 0
  require rows.start <= rows.end,
    rows.end == before.top,
    cells.size == (rows.end - rows.start) * wall.across.cells
  require after.counter.has_gained(
    before.counter,
    wall,
    wall.picture(cells, rows.end),
    rows.start,
    rows.end,
  )
  claim every design: List<u8> {
    if before.is_right(wall, design)
        and appears_at(design, cells, before.position(wall))
        and before.lifts_done < wall.lifts.size {
      after.has_reached(wall, design, rows.start)
    }
  } by {
    walls.has_more_rows(
      before.counter,
      after.counter,
      wall,
      design,
      cells,
      rows,
      wall.lifts[before.lifts_done].strip.cells.end,
    )
  }
}

proof fn has_counted(before: Surveyor, after: Surveyor, wall: Wall, counted: Counted) {
  require identical(after, Surveyor { ..before, counter: after.counter })
  require every bay: Int {
    every figure: Figure {
      after.counter.figure(bay, figure) == figure.join(
        before.counter.figure(bay, figure),
        walls.figure_in(counted.tallies, bay, figure),
      )
    }
  }

  claim every design: List<u8> {
    if before.is_right(wall, design)
        and counted.is_right(wall, design)
        and before.lifts_done < wall.lifts.size
        and counted.rows.start <= counted.rows.end
        and counted.rows.end == before.top {
      after.has_reached(wall, design, counted.rows.start)
    }
  } by {
    walls.has_more_tallies(
      before.counter,
      after.counter,
      wall,
      wall.whole(design),
      counted.tallies,
      counted.rows,
      wall.lifts[before.lifts_done].strip.cells.end,
    )
  }
}

// What follows from the rule

proof fn in_one_at_most(sections: [Section], job: Job, picture: Picture, x: Int, y: Int) {
  require are_exact(sections, job, picture)
  decreases sections.size
  claim sections.count(section => section.has(x, y)) <= 1

  if sections.size > 0 {
    in_one_at_most(sections[..sections.size - 1], job, picture, x, y)
  }
}

proof fn has_one_section(survey: Survey, job: Job, design: [u8], x: Int, y: Int) {
  require survey.is_of(job, design), 0 <= x < survey.across.cells, 0 <= y < survey.up.cells
  require not is_window(job.outlines, survey.across, survey.up, x, y)
  claim survey.sections.count(section => section.has(x, y)) == 1

  spec picture = survey.picture(job, design)
  unfold survey.is_of(job, design)
  prove 0 <= (survey.up.cells - 1 - y) * survey.across.cells + x < design.size
  prove picture.paint(x, y) is not none and is_listed(survey.sections, job, picture, x, y)
  in_one_at_most(survey.sections, job, picture, x, y)
}

proof fn patches_add_up(patches: [Patch], color: Int, cells: Int) {
  require every j, patch in patches {
    (patch.color != color or patch.tally.cells == cells)
      and every i in 0..j { patches[i].color < patch.color }
  }

  decreases patches.size
  claim patches.sum(patch => if patch.color == color { patch.tally.cells } else { 0 })
    == if any patch in patches { patch.color == color } { cells } else { 0 }

  if patches.size > 0 { patches_add_up(patches[..patches.size - 1], color, cells) }
}

proof fn counts_section(survey: Survey, job: Job, design: [u8], color: Int, i: Int) {
  require survey.is_of(job, design),
    job.has_distinct_values(),
    0 <= color < job.colors.size,
    0 <= i < survey.sections.size

  spec section = survey.sections[i]
  spec figure = Figure { value: job.colors[color].value, measure: :cells }
  spec cells = survey.picture(job, design)
    .figure(figure, section.across.cells, section.up.cells.start, section.up.cells.end)
  claim section.patches.sum(patch => if patch.color == color { patch.tally.cells } else { 0 })
    == cells
  claim section.across.cells.start <= section.across.cells.end <= survey.across.cells
  claim section.up.cells.start <= section.up.cells.end <= survey.up.cells

  spec (picture, columns, rows) =
    (survey.picture(job, design), section.across.cells, section.up.cells)
  unfold survey.is_of(job, design)
  unfold section.is_exact(job, picture)
  prove columns.end <= survey.across.cells and rows.end <= survey.up.cells
  prove every patch in section.patches { patch.color != color or figure.of(patch.tally) == cells }
  patches_add_up(section.patches, color, cells)
  if not any patch in section.patches { patch.color == color } {
    prove not has_patch(section.patches, job, figure.value)
    prove every x in columns.start..columns.end {
      every y in rows.start..rows.end { picture.paint(x, y) != figure.value }
    } by {
      prove is_listed(survey.sections, job, picture, x, y)
      prove every j, other in survey.sections { j == i or not other.has(x, y) }
    }

    plain.absent(
      figure,
      columns.start,
      columns.end,
      rows.start,
      rows.end,
      (x, y) => picture.paint(x, y),
    )
  }
}

// The paint in the first `size` sections.
spec fn paint_in(picture: Picture, sections: [Section], size: Int, x: Int, y: Int) -> u8? {
  if size <= sections.size and any i in 0..size { sections[i].has(x, y) } {
    picture.paint(x, y)
  } else {
    none
  }
}

proof fn counts_sections(
  survey: Survey,
  job: Job,
  design: [u8],
  picture: Picture,
  sections: [Section],
  color: Int,
  size: Int,
) {
  require survey.is_of(job, design), job.has_distinct_values(), 0 <= color < job.colors.size
  require picture == survey.picture(job, design),
    sections == survey.sections,
    0 <= size <= sections.size
  decreases size

  spec figure = Figure { value: job.colors[color].value, measure: :cells }
  spec width = survey.across.cells
  spec height = survey.up.cells
  claim cells_in(sections[..size], color)
    == figure.in_box(0, width, 0, height, (x, y) => paint_in(picture, sections, size, x, y))

  if size == 0 {
    plain.absent(figure, 0, width, 0, height, (x, y) => paint_in(picture, sections, size, x, y))
    return
  }

  spec done = size - 1
  spec section = sections[done]
  counts_sections(survey, job, design, picture, sections, color, done)
  counts_section(survey, job, design, color, done)
  prove every i in 0..done { sections[i].comes_before(section) } by {
    unfold survey.is_of(job, design)
  }

  plain.layered(
    0,
    width,
    0,
    height,
    (x, y) => paint_in(picture, sections, size, x, y),
    (x, y) => paint_in(picture, sections, done, x, y),
    (x, y) => if section.has(x, y) { picture.paint(x, y) } else { none },
  )
  plain.framed(
    width,
    height,
    section.across.cells,
    section.up.cells,
    (x, y) => if section.has(x, y) { picture.paint(x, y) } else { none },
    (x, y) => picture.paint(x, y),
  )
  prove cells_in(sections[..size], color)
    == cells_in(sections[..done], color)
      + section.patches.sum(patch => if patch.color == color { patch.tally.cells } else { 0 })
}

proof fn counts_whole_wall(survey: Survey, job: Job, design: [u8], color: Int) {
  require survey.is_of(job, design), job.has_distinct_values(), 0 <= color < job.colors.size

  spec figure = Figure { value: job.colors[color].value, measure: :cells }
  claim cells_in(survey.sections, color) == survey.picture(job, design)
    .figure(figure, Span { start: 0, end: survey.across.cells }, 0, survey.up.cells)

  spec (picture, sections, size) =
    (survey.picture(job, design), survey.sections, survey.sections.size)
  counts_sections(survey, job, design, picture, sections, color, size)
  unfold survey.is_of(job, design)
  plain.same_paint(
    0,
    survey.across.cells,
    0,
    survey.up.cells,
    (x, y) => paint_in(picture, sections, size, x, y),
    (x, y) => picture.paint(x, y),
  )
}

proof fn column_is_a_plain_count(
  survey: Survey,
  job: Job,
  design: [u8],
  picture: Picture,
  color: Int,
  x: Int,
  size: Int,
) {
  require 0 <= color < job.colors.size, size >= 0, picture == survey.picture(job, design)
  decreases size

  spec width = survey.across.cells
  spec height = survey.up.cells
  claim Figure { value: job.colors[color].value, measure: :cells }.in_column(
    x,
    0,
    size,
    (at, y) => picture.paint(at, y),
  )
    == range_list(0, size).count(
      y => design.get((height - 1 - y) * width + x) == job.colors[color].value
        and not is_window(job.outlines, survey.across, survey.up, x, y)
    )

  if size > 0 {
    column_is_a_plain_count(survey, job, design, picture, color, x, size - 1)
  }
}

proof fn is_a_plain_count(survey: Survey, job: Job, design: [u8], color: Int, size: Position) {
  require 0 <= color < job.colors.size
  decreases size

  spec width = survey.across.cells
  spec height = survey.up.cells
  spec figure = Figure { value: job.colors[color].value, measure: :cells }
  claim survey.picture(job, design).figure(figure, Span { start: 0, end: size }, 0, height)
    == range_list(0, size).sum(
      x => range_list(0, height).count(
        y => design.get((height - 1 - y) * width + x) == job.colors[color].value
          and not is_window(job.outlines, survey.across, survey.up, x, y)
      )
    )

  if size > 0 {
    is_a_plain_count(survey, job, design, color, size - 1)
    column_is_a_plain_count(
      survey,
      job,
      design,
      survey.picture(job, design),
      color,
      size - 1,
      height,
    )
  }
}

proof fn has_same_paint(survey: Survey, job: Job, design: [u8], other: [u8]) {
  require survey.is_of(job, design), other.size == design.size
  require every x in 0..survey.across.cells {
    every y in 0..survey.up.cells {
      survey.picture(job, design).paint(x, y) == survey.picture(job, other).paint(x, y)
    }
  }

  claim survey.is_of(job, other)

  spec (a, b) = (survey.picture(job, design), survey.picture(job, other))
  unfold survey.is_of(job, design)
  prove every section in survey.sections { section.is_exact(job, b) } by {
    spec (columns, rows) = (section.across.cells, section.up.cells)
    unfold section.is_exact(job, a)
    prove columns.end <= survey.across.cells and rows.end <= survey.up.cells
    plain.same_paint(
      columns.start,
      columns.end,
      rows.start,
      rows.end,
      (x, y) => a.paint(x, y),
      (x, y) => b.paint(x, y),
    )
    unfold section.is_exact(job, b)
  }

  unfold survey.is_of(job, other)
}

proof fn side_is_tight(
  picture: Picture,
  job: Job,
  section: Section,
  patch: Patch,
  box: Tally,
  figure: Figure,
) {
  require section.is_exact(job, picture), section.patches.has(patch)
  require patch.color < job.colors.size, figure.value == job.colors[patch.color].value
  claim every x in section.across.cells.start..section.across.cells.end {
    every y in section.up.cells.start..section.up.cells.end {
      picture.paint(x, y) != figure.value or figure.at(x, y) <= figure.of(patch.tally)
    }
  }

  claim if figure.measure is not :cells and holds_patch(box, picture, job, section, patch) {
    figure.of(patch.tally) <= figure.of(box)
  }

  spec (columns, rows) = (section.across.cells, section.up.cells)
  prove figure.of(patch.tally) == picture.figure(figure, columns, rows.start, rows.end) by {
    unfold section.is_exact(job, picture)
  }

  plain.bounds(
    figure,
    columns.start,
    columns.end,
    rows.start,
    rows.end,
    (x, y) => picture.paint(x, y),
  )
}

proof fn is_tight(picture: Picture, job: Job, section: Section, patch: Patch, box: Tally) {
  require section.is_exact(job, picture), section.patches.has(patch)
  claim holds_patch(patch.tally, picture, job, section, patch)
  claim if holds_patch(box, picture, job, section, patch) {
    box.columns.start <= patch.tally.columns.start
      and patch.tally.columns.end <= box.columns.end
      and box.rows.start <= patch.tally.rows.start
      and patch.tally.rows.end <= box.rows.end
  }

  prove patch.color < job.colors.size by { unfold section.is_exact(job, picture) }

  spec value = job.colors[patch.color].value
  side_is_tight(picture, job, section, patch, box, Figure { value, measure: :left })
  side_is_tight(picture, job, section, patch, box, Figure { value, measure: :right })
  side_is_tight(picture, job, section, patch, box, Figure { value, measure: :bottom })
  side_is_tight(picture, job, section, patch, box, Figure { value, measure: :top })
}
