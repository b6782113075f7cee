// Totals the grid's colors by scaffold section. A section is one bay wide and one lift high.
import ./axis { Axis, Side, Strip }
import ./job { Job }
import ./spans
import ./tally { Span, Tallies, Tally }
import ./windows { Windows }

// The cells of one color in a section. `color` is a position in the job's colors.
pub data Patch { color: Size, tally: Tally }

// Bays are numbered from the left and lifts from the ground, both starting at 1.
pub data Section { bay: Size, lift: Size, across: Strip, up: Strip, patches: List<Patch> }

// `sections` has those with anything to paint, in the order that they're painted: left to right
// along each lift, and from the top lift down, so that drips don't land on finished work.
pub data Survey { across: Axis, up: Axis, sections: List<Section> }

// The grid has a value, outside the windows, that none of the job's colors has.
pub data UnknownColor { value: u8, bay: Size, lift: Size }

// Each call of `with_next_row` has to pass on one row of the grid, starting with the top one.
pub fn survey_wall<E>(
  job: Job,
  columns: Side,
  rows: Side,
  with_next_row: fn(fn([u8])) fails E,
) -> Survey {
  across = Axis { length: job.width, cells: columns }
  up = Axis { length: job.height, cells: rows }
  windows = Windows.new(job.outlines, across, up)
  bays = numbered_with_cells(across.strips(job.bay_width))
  lifts = numbered_with_cells(up.strips(job.lift_height))

  var sections = List<Section>(), bay_tallies = List.filled(bays.size, [Tally {}; 256])
  for (lift, up_strip) in reverse lifts {
    var rows_left = copy up_strip.cells
    while rows_left.start < rows_left.end {
      course = windows.top_course(rows_left)
      for y in reverse course.rows.start..course.rows.end {
        with_next_row(row => {
          for i, (_, strip) in bays {
            spans.each_gap(course.windows, strip.cells, gap => {
              tally.scan(row, y, gap, edit bay_tallies[i])
            })
          }
        })
      }

      rows_left.end = course.rows.start
    }

    for i, (bay, across_strip) in bays {
      patches = take_patches(job, edit bay_tallies[i])
      if bay_tallies[i].find_where(left => left.cells > 0) is some(value) {
        fail UnknownColor { value: u8(value), bay, lift }
      }

      if patches.is_empty() { continue }
      sections.push(Section { bay, lift, across: across_strip, up: up_strip, patches })
    }
  }

  Survey { across, up, sections }
}

// Numbers the strips from 1, and leaves out those with no cells, so that the work depends on the
// size of the grid and not on that of the scaffold.
fn numbered_with_cells(strips: [Strip]) -> List<(Size, Strip)> {
  var numbered = List<(Size, Strip)>()
  for i, strip in strips {
    if strip.cells.start < strip.cells.end { numbered.push((i + 1, strip)) }
  }

  numbered
}

// Moves the tallies of the job's colors into patches, which leaves them empty for the next lift.
fn take_patches(job: Job, edit tallies: Tallies) -> List<Patch> {
  var patches = List<Patch>()
  for position, color in job.colors {
    if tallies[color.value].cells > 0 {
      patches.push(Patch { color: position, tally: replace(edit tallies[color.value], Tally {}) })
    }
  }

  patches
}
