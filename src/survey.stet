// Totals the grid's colors by scaffold section. A section is one bay wide and one lift high.
part proofs/survey

import ./axis { Axis, Strip }
import ./coordinates { Position, Span }
import ./job { Job }
import ./plain { Figure, Measure, Picture }
import ./tally { Tallies, Tally }
import ./wall as walls { Counter, Wall }
import ./windows { is_window }

// The cells of one color in a section. `color` is a position in the job's colors.
pub data Patch { color: Size, tally: Tally }

// Bays are numbered from the left and lifts from the ground, both starting at 1.
pub data Section { bay: Size, lift: Size, across: Strip, up: Strip, patches: List<Patch> }

// `sections` has those with anything to paint, in the order that they're painted: left to right
// along each lift, and from the top lift down, so that drips don't land on finished work.
pub data Survey { across: Axis, up: Axis, sections: List<Section> }

// How many cells the grid has, whether they're painted or not.
pub fn Survey.all_cells(self) -> Int { @across.cells * @up.cells }

pub fn Survey.painted_cells(self) -> Int {
  @sections.sum(section => section.patches.sum(patch => patch.tally.cells))
}

// The rule for a whole survey, where `design` has the grid's cells from the top left.
pub spec fn Survey.is_of(self, job: Job, design: [u8]) -> Bool {
  opaque

  picture = @picture(job, design)
  @across.length == job.width
    and @up.length == job.height
    and design.size == @across.cells * @up.cells
    and are_exact(@sections, job, picture)
    and every x in 0..@across.cells {
      every y in 0..@up.cells { lists_cell(@sections, job, picture, x, y) }
    }
}

spec fn Survey.picture(self, job: Job, design: [u8]) -> Picture {
  Picture { outlines: job.outlines, across: @across, up: @up, cells: design, top: @up.cells }
}

// Whether each section is exact, and they're in the order for painting, with no cell in two.
spec fn are_exact(sections: [Section], job: Job, picture: Picture) -> Bool {
  every j, section in sections {
    section.is_exact(job, picture) and every i in 0..j { sections[i].comes_before(section) }
  }
}

spec fn Section.comes_before(self, later: Section) -> Bool {
  later.up.cells.end <= @up.cells.start
    or (later.up == @up and @across.cells.end <= later.across.cells.start)
}

// Whether the section is where its numbers say, and each patch has the count and the bounds that a
// plain scan finds for its color. No color has two patches, and none has an empty one.
spec fn Section.is_exact(self, job: Job, picture: Picture) -> Bool {
  opaque

  picture.across.has_strip(job.bay_width, @bay, @across)
    and picture.up.has_strip(job.lift_height, @lift, @up)
    and @patches.size > 0
    and every j, patch in @patches {
      job.colors.get(patch.color) is some(color)
        and patch.tally.cells > 0
        and (every i in 0..j { @patches[i].color < patch.color })
        and every measure: Measure {
          figure = Figure { value: color.value, measure }
          figure.of(patch.tally)
            == picture.figure(figure, @across.cells, @up.cells.start, @up.cells.end)
        }
    }
}

// Whether the cell takes no paint, or else is in a section that has a patch of its color.
spec fn lists_cell(sections: [Section], job: Job, picture: Picture, x: Int, y: Int) -> Bool {
  value = picture.paint(x, y) else return true
  any section in sections { section.has(x, y) and has_patch(section.patches, job, value) }
}

spec fn Section.has(self, x: Int, y: Int) -> Bool { @across.cells.has(x) and @up.cells.has(y) }

spec fn has_patch(patches: [Patch], job: Job, value: u8) -> Bool {
  any patch in patches {
    job.colors.get(patch.color) is some(color) and color.value == value
  }
}

// How many cells of a color these sections have.
pub spec fn count_cells(sections: [Section], color: Int) -> Int {
  sections.sum(section => section.patches.sum(patch => if patch.color == color {
    patch.tally.cells
  } else {
    0
  }))
}

// What the rule means for the people who paint.

// No cell is left bare, or painted from two sections.
pub proof fn each_cell_has_one_section(survey: Survey, job: Job, design: [u8], x: Int, y: Int) {
  require survey.is_of(job, design), 0 <= x < survey.across.cells, 0 <= y < survey.up.cells
  require not is_window(job.outlines, survey.across, survey.up, x, y)
  claim survey.sections.count(section => section.has(x, y)) == 1
}

// Between them, the sections count each of a color's cells once, and none that's behind a window.
pub proof fn each_cell_is_counted_once(survey: Survey, job: Job, design: [u8], color: Int) {
  require survey.is_of(job, design), job.has_distinct_values(), 0 <= color < job.colors.size

  spec width = survey.across.cells
  spec height = survey.up.cells
  claim count_cells(survey.sections, color) == range_list(0, width).sum(
    x => range_list(0, height).count(
      y => design.get((height - 1 - y) * width + x) == job.colors[color].value
        and not is_window(job.outlines, survey.across, survey.up, x, y)
    )
  )

  counts_whole_wall(survey, job, design, color)
  is_a_plain_count(survey, job, design, color, width)
}

// A painter who keeps to a patch's box misses none of its cells, and no smaller box would do.
pub proof fn boxes_are_tight(
  survey: Survey,
  job: Job,
  design: [u8],
  section: Section,
  patch: Patch,
  box: Tally,
) {
  require survey.is_of(job, design), survey.sections.has(section), section.patches.has(patch)
  claim holds_patch(patch.tally, survey.picture(job, design), job, section, patch)
  claim if holds_patch(box, survey.picture(job, design), job, section, patch) {
    box.columns.start <= patch.tally.columns.start
      and patch.tally.columns.end <= box.columns.end
      and box.rows.start <= patch.tally.rows.start
      and patch.tally.rows.end <= box.rows.end
  }

  is_tight(survey.picture(job, design), job, section, patch, box)
}

// Whether the tally's box holds all of the section's cells that have the patch's color.
spec fn holds_patch(
  box: Tally,
  picture: Picture,
  job: Job,
  section: Section,
  patch: Patch,
) -> Bool {
  job.colors.get(patch.color) is some(color)
    and every x in section.across.cells.start..section.across.cells.end {
      every y in section.up.cells.start..section.up.cells.end {
        picture.paint(x, y) != color.value or (box.columns.has(x) and box.rows.has(y))
      }
    }
}

// The artist can put anything behind a window, and the survey stays the same.
pub proof fn windows_take_no_paint(survey: Survey, job: Job, design: [u8], other: [u8]) {
  spec width = survey.across.cells
  spec height = survey.up.cells

  require survey.is_of(job, design), other.size == design.size
  require every x in 0..width {
    every y in 0..height {
      is_window(job.outlines, survey.across, survey.up, x, y)
        or other.get((height - 1 - y) * width + x) == design.get((height - 1 - y) * width + x)
    }
  }

  claim survey.is_of(job, other)

  has_same_paint(survey, job, design, other)
}

// The grid has a value, outside the windows, that none of the job's colors has.
pub data UnknownColor { value: u8, bay: Size, lift: Size }

// Whether a design really has such a value.
pub spec fn has_unknown_color(wall: Wall, design: [u8]) -> Bool {
  opaque

  any x in 0..wall.across.cells {
    any y in 0..wall.up.cells {
      wall.whole(design).paint(x, y) is some(value) and not wall.color_values.has(value)
    }
  }
}

// Builds a survey from the grid's cells, which it's given in order from the top left. The `counter`
// has the rows of one lift that are above `top`, and `waiting` has the cells after those.
pub type Surveyor {
  sections: List<Section> = [],
  lifts_done: Size = 0,
  counter: Counter,
  top: Position,
  waiting: List<u8> = [],
}

// How many cells it has been given.
pub spec fn Surveyor.position(self, wall: Wall) -> Int {
  opaque

  (wall.up.cells - @top) * wall.across.cells + @waiting.size
}

// Whether all that it has found so far is true of this design.
pub spec fn Surveyor.is_right(self, wall: Wall, design: [u8]) -> Bool {
  opaque

  appears_at(design, @waiting, (wall.up.cells - @top) * wall.across.cells)
    and if wall.lifts.get(@lifts_done) is some(lift) {
      @top > lift.strip.cells.start and @has_reached(wall, design, @top)
    } else {
      @top == 0 and lists_rows(@sections, wall, design, 0, wall.up.cells)
    }
}

// What a step has to do: go on being right, or else fail for a real reason.
pub spec fn Surveyor.has_kept_up(self, wall: Wall, design: [u8], has_failed: Bool) -> Bool {
  if has_failed { has_unknown_color(wall, design) } else { @is_right(wall, design) }
}

pub fn Surveyor.new(wall: Wall) -> Surveyor {
  claim result.position(wall) == 0
  claim every design: List<u8> { result.is_right(wall, design) }

  surveyor = Surveyor { counter: Counter.new(wall), top: wall.up.cells }
  prove every design: List<u8> { surveyor.is_right(wall, design) } by {
    starts_lift(surveyor, wall, design)
  }

  surveyor
}

// Adds the next cells, which may start and end anywhere in a row.
pub fn Surveyor.add_cells(edit self, wall: Wall, cells: [u8]) {
  spec start = (old self).position(wall)
  claim if succeeds { @position(wall) == start + cells.size }
  claim every design: List<u8> {
    if (old self).is_right(wall, design) and appears_at(design, cells, start) {
      @has_kept_up(wall, design, fails)
    }
  }

  var done: Size = 0
  while done < cells.size {
    invariant done <= cells.size and @position(wall) == start + done
    invariant every design: List<u8> {
      if (old self).is_right(wall, design) and appears_at(design, cells, start) {
        @is_right(wall, design)
      }
    }

    rows = min(wall.batch_rows(), @top - wall.lifts[@lifts_done].strip.cells.start)
    batch_size = rows * wall.across.cells
    piece = cells[done..].first_items(batch_size - @waiting.size)

    done += piece.size
    if piece.size == batch_size and @waiting.is_empty() {
      @add_rows(wall, piece, rows)
    } else {
      @add_waiting(wall, piece, rows)
    }
  }
}

// Holds cells back until there are enough for these rows.
inline fn Surveyor.add_waiting(edit self, wall: Wall, cells: [u8], rows: Size) {
  spec start = (old self).position(wall)
  claim if succeeds { @position(wall) == start + cells.size }
  claim every design: List<u8> {
    if (old self).is_right(wall, design) and appears_at(design, cells, start) {
      @has_kept_up(wall, design, fails)
    }
  }

  batch_size = rows * wall.across.cells
  if @waiting.is_empty() { @waiting.reserve(batch_size) }
  @waiting.extend(cells)
  if @waiting.size < batch_size { return }

  var batch = replace(edit @waiting, [])
  @add_rows(wall, batch, rows)
  batch.clear()
  @waiting = batch
}

fn Surveyor.add_rows(edit self, wall: Wall, cells: [u8], count: Size) {
  require @waiting.is_empty()
  spec start = (old self).position(wall)
  claim if succeeds {
    @position(wall) == start + cells.size and @waiting.is_empty()
  }

  claim every design: List<u8> {
    if (old self).is_right(wall, design) and appears_at(design, cells, start) {
      @has_kept_up(wall, design, fails)
    }
  }

  rows = Span { start: @top - count, end: @top }
  @counter.add(wall, cells, rows)
  proof has_rows(old self, self, wall, cells, rows)
  @move_down(wall, rows)
}

// Some rows of one lift, and each bay's tallies of them.
pub data Counted { rows: Span, tallies: List<Tallies> }

pub spec fn Counted.is_right(self, wall: Wall, design: [u8]) -> Bool {
  opaque

  (wall.up.cells - @rows.start) * wall.across.cells <= design.size
    and wall.has_tallies(@tallies, wall.whole(design), @rows)
}

// Adds the next rows, which have been counted already.
pub fn Surveyor.add_counted(edit self, wall: Wall, counted: Counted) {
  require @waiting.is_empty()
  claim every design: List<u8> {
    if (old self).is_right(wall, design) and counted.is_right(wall, design) {
      @has_kept_up(wall, design, fails)
    }
  }

  @counter.include(counted.tallies)
  proof has_counted(old self, self, wall, counted)
  @move_down(wall, counted.rows)
}

pub fn Surveyor.finish(take self, wall: Wall) -> Survey {
  require @top == 0
  claim result.across == wall.across and result.up == wall.up
  claim every design: List<u8> {
    if @is_right(wall, design) and design.size == wall.across.cells * wall.up.cells {
      result.is_of(wall.job, design)
    }
  }

  Survey { across: wall.across, up: wall.up, sections: @sections }
}

// Moves past rows that the counter has been given. They have to be the next ones, and lie in one
// lift, so no row is left out, counted twice or counted in the wrong lift.
fn Surveyor.move_down(edit self, wall: Wall, rows: Span) {
  require @waiting.is_empty(), @lifts_done < wall.lifts.size
  require wall.lifts[@lifts_done].strip.cells.start <= rows.start <= rows.end, rows.end == @top
  claim @top == rows.start and @waiting.is_empty()
  claim every design: List<u8> {
    if (old self).has_reached(wall, design, rows.start) { @has_kept_up(wall, design, fails) }
  }

  @top = rows.start
  lift = wall.lifts[@lifts_done]
  if @top > lift.strip.cells.start { return }

  tallies = @counter.take_tallies()

  @sections.append(sections_of(wall, @lifts_done, tallies))
  @lifts_done += 1
  prove every design: List<u8> {
    if (old self).has_reached(wall, design, rows.start) { @is_right(wall, design) }
  } by {
    starts_lift(self, wall, design)
  }
}

// Lists the sections of one lift that have anything to paint.
fn sections_of(wall: Wall, lift_position: Size, tallies: [Tallies]) -> List<Section> {
  require lift_position < wall.lifts.size
  spec rows = wall.lifts[lift_position].strip.cells
  claim every design: List<u8> {
    if wall.has_tallies(tallies, wall.whole(design), rows) {
      if fails {
        has_unknown_color(wall, design)
      } else {
        lists_rows(result, wall, design, rows.start, rows.end)
      }
    }
  }

  lift = wall.lifts[lift_position]
  var sections = List<Section>()
  for i, bay in wall.bays {
    invariant every design: List<u8> {
      if wall.has_tallies(tallies, wall.whole(design), rows) {
        lists_bays(sections, wall, design, lift.strip, i)
      }
    }

    if lowest_unknown(wall, tallies[i]) is some(value) {
      proof is_unknown(wall, tallies, lift_position, i, value)
      fail UnknownColor { value, bay: bay.number, lift: lift.number }
    }

    section = Section {
      bay: bay.number,
      lift: lift.number,
      across: bay.strip,
      up: lift.strip,
      patches: patches_of(wall, tallies[i]),
    }

    proof lists_next_bay(sections, section, wall, tallies, lift_position, i)
    if not section.patches.is_empty() { sections.push(section) }
  }

  sections
}

fn lowest_unknown(wall: Wall, tallies: Tallies) -> u8? {
  claim if result is some(value) {
    tallies.get(value).cells > 0 and not wall.color_values.has(value)
  } else {
    are_known(wall, tallies)
  }

  for value in 0..256 {
    if tallies.get(u8(value)).cells > 0 and not wall.color_values.has(u8(value)) {
      return u8(value)
    }
  }

  none
}

fn patches_of(wall: Wall, tallies: Tallies) -> List<Patch> {
  claim are_patches(result, wall, tallies, wall.color_values.size)

  var patches = List<Patch>()
  patches.reserve(wall.color_values.count(value => tallies.get(value).cells > 0))
  for position, value in wall.color_values {
    tally = tallies.get(value)
    if tally.cells > 0 { patches.push(Patch { color: position, tally }) }
  }

  patches
}
