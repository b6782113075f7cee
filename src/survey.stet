// Totals the grid's colors by scaffold section. A section is one bay wide and one lift high.
import ./axis { Axis, Side, Strip }
import ./job { Job }
import ./tally { Tallies, Tally }
import ./wall { Counter, Wall }

// The cells of one color in a section. `color` is a position in the job's colors.
pub data Patch { color: Size, tally: Tally }

// Bays are numbered from the left and lifts from the ground, both starting at 1.
pub data Section { bay: Size, lift: Size, across: Strip, up: Strip, patches: List<Patch> }

// `sections` has those with anything to paint, in the order that they're painted: left to right
// along each lift, and from the top lift down, so that drips don't land on finished work.
pub data Survey { across: Axis, up: Axis, sections: List<Section> }

// The grid has a value, outside the windows, that none of the job's colors has.
pub data UnknownColor { value: u8, bay: Size, lift: Size }

// Each call of `with_next_rows` has to pass on that many rows of the grid, starting at the top.
pub fn survey_wall<E>(
  job: Job,
  columns: Side,
  rows: Side,
  with_next_rows: fn(Side, fn([u8])) fails E,
) -> Survey {
  wall = Wall.new(job, columns, rows)
  var sections = List<Section>(), counter = Counter.new(wall)
  for lift in wall.lifts {
    var top = lift.strip.cells.end
    while top > lift.strip.cells.start {
      batch_rows = min(wall.batch_rows(), top - lift.strip.cells.start)
      with_next_rows(batch_rows, cells => counter.add(wall, cells, top))
      top -= batch_rows
    }

    for i, bay in wall.bays {
      patches = take_patches(job, edit counter.tallies[i])
      if counter.tallies[i].find_where(left => left.cells > 0) is some(value) {
        fail UnknownColor { value: u8(value), bay: bay.number, lift: lift.number }
      }

      if patches.is_empty() { continue }
      sections.push(Section {
        bay: bay.number,
        lift: lift.number,
        across: bay.strip,
        up: lift.strip,
        patches,
      })
    }
  }

  Survey { across: wall.across, up: wall.up, sections }
}

// Moves the tallies of the job's colors into patches, which leaves them empty for the next lift.
fn take_patches(job: Job, edit tallies: Tallies) -> List<Patch> {
  var patches = List<Patch>()
  for position, color in job.colors {
    if tallies[color.value].cells > 0 {
      patches.push(Patch { color: position, tally: replace(edit tallies[color.value], Tally {}) })
    }
  }

  patches
}
