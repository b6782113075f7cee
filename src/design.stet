// Surveys the design. A large binary file is cut into pieces, which are read and counted on all
// cores. Anything else is read in order.
import cores
import ./grid { Grid, InvalidGrid, Stored }
import ./job { Job }
import ./survey { Survey, Surveyor }
import ./tally { Span }
import ./tiles { band_height }
import ./wall { Counter, Wall }

// Less than this many bytes aren't worth handing to another core.
const least_piece_bytes = 1 << 22

// Reads standard input if there's no path.
pub fn survey_design(job: Job, path: Path?, least_piece: Size = least_piece_bytes) -> Survey {
  var design = Grid.open(path), wall = Wall.new(job, design.columns, design.rows)
  if not design.is_text and design.stored() is some(stored) and stored.size > least_piece {
    return survey_binary_file(wall, stored, least_piece)
  }

  var surveyor = Surveyor.new(wall)
  design.read_cells(cells => surveyor.add_cells(wall, cells))
  surveyor.finish(wall)
}

// A mistake is reported only after the rows before it, just as if they had been read in order.
fn survey_binary_file(wall: Wall, stored: Stored, least_piece: Size) -> Survey {
  missing_rows = max(wall.up.cells - stored.size / wall.across.cells, 0)
  surveyor = cores.fold(
    pieces_of(wall, missing_rows, least_piece.ceil_div(wall.across.cells), cores.count()),
    :in_order,
    Surveyor.new(wall),
    rows => (count_piece(wall, stored, rows), rows.end - rows.start),
    (edit surveyor, take counted) => surveyor.add_counted(wall, counted.0, counted.1),
  )

  if missing_rows > 0 { fail InvalidGrid.cut_short }
  if stored.size > wall.up.cells * wall.across.cells { fail InvalidGrid.trailing_data }
  surveyor.finish(wall)
}

// Cuts the rows from the top down to `bottom` into pieces that each lie in one lift. A piece starts
// slowly, with no guesses, so they're large at first. They shrink so that the cores end together.
fn pieces_of(wall: Wall, bottom: Int, least_rows: Int, core_count: Int) -> List<Span> {
  require bottom >= 0, least_rows >= 1, core_count >= 1

  var pieces = List<Span>()
  for lift in wall.lifts {
    floor = max(lift.strip.cells.start, bottom)
    var top = lift.strip.cells.end
    while top > floor {
      rows = max((top - bottom) / (2 * core_count), least_rows).round_up(band_height)
      start = max(top - rows, floor)
      pieces.push(Span { start, end: top })
      top = start
    }
  }

  pieces
}

fn count_piece(wall: Wall, stored: Stored, rows: Span) -> Counter {
  width = wall.across.cells
  batch_rows = min(wall.batch_rows(), rows.end - rows.start)
  var counter = Counter.new(wall), buffer = List.filled(batch_rows * width, u8(0)), top = rows.end
  while top > rows.start {
    count = min(batch_rows, top - rows.start)
    stored.read((wall.up.cells - top) * width, edit buffer[..count * width])
    counter.add(wall, buffer[..count * width], top)
    top -= count
  }

  counter
}
