// Surveys the design. A large file is cut into pieces, which are read on all cores and then added
// in order. So a mistake is reported only after the cells before it, just as it is for a stream.
import cores
import ./decimals { Decoded }
import ./grid { Grid, InvalidGrid, Progress, Stored }
import ./job { Job }
import ./survey { Counted, Survey, Surveyor }
import ./tally { Span, Tallies }
import ./tiles { band_height }
import ./wall { Counter, Wall }

// Less than this many bytes of each kind of grid aren't worth handing to another core.
data PieceSizes { binary: Size = 1 << 22, text: Size = 1 << 17 }

// Reads standard input if there's no path.
pub fn survey_design(job: Job, path: Path?) -> Survey { survey_in_pieces(job, path, PieceSizes {}) }

fn survey_in_pieces(job: Job, path: Path?, sizes: PieceSizes) -> Survey {
  var design = Grid.open(path)
  wall = Wall.new(job, design.columns, design.rows)
  if design.stored() is some(stored) {
    if design.is_text and stored.size > sizes.text {
      return survey_text_file(wall, stored, sizes.text)
    }

    if not design.is_text and stored.size > sizes.binary {
      return survey_binary_file(wall, stored, sizes.binary)
    }
  }

  var surveyor = Surveyor.new(wall)
  design.read_cells(cells => surveyor.add_cells(wall, cells))
  surveyor.finish(wall)
}

fn survey_binary_file(wall: Wall, stored: Stored, least_piece: Size) -> Survey {
  missing_rows = max(wall.up.cells - stored.size / wall.across.cells, 0)
  pieces = pieces_of(wall, missing_rows, least_piece.ceil_div(wall.across.cells), cores.count())
  surveyor = with Spares = Shelf {} {
    cores.fold(
      pieces,
      :in_order,
      Surveyor.new(wall),
      rows => Counted { rows, tallies: count_piece(wall, stored, rows) },
      (edit surveyor, take counted) => surveyor.add_counted(wall, counted),
    )
  }

  if missing_rows > 0 { fail InvalidGrid.cut_short }
  if stored.size > wall.up.cells * wall.across.cells { fail InvalidGrid.trailing_data }
  surveyor.finish(wall)
}

// Cuts the rows from the top down to `bottom` into pieces that each lie in one lift. A piece starts
// slowly, with no colors to follow, so they're large at first. They shrink so that the cores end
// together.
fn pieces_of(wall: Wall, bottom: Int, least_rows: Int, core_count: Int) -> List<Span> {
  require bottom >= 0, least_rows >= 1, core_count >= 1

  var pieces = List<Span>()
  for lift in wall.lifts {
    floor = max(lift.strip.cells.start, bottom)
    var top = lift.strip.cells.end
    while top > floor {
      rows = max((top - bottom) / (2 * core_count), least_rows).round_up(band_height)
      start = max(top - rows, floor)
      pieces.push(Span { start, end: top })
      top = start
    }
  }

  pieces
}

// What a core needs to count a piece. Making one for each piece would leave freed buffers resident,
// so they're handed on.
data Workspace { counter: Counter, buffer: List<u8> }

type Shelf { spares: List<Workspace> = [] }

fn Shelf.borrow(edit self) -> Workspace? { @spares.pop() }
fn Shelf.give_back(edit self, take spare: Workspace) { @spares.push(spare) }

locked port Spares = Shelf { borrow, give_back }

fn count_piece(wall: Wall, stored: Stored, rows: Span) -> List<Tallies> {
  width = wall.across.cells
  batch_rows = min(wall.batch_rows(), wall.up.cells)
  var workspace = Spares.borrow()
    else Workspace { counter: Counter.new(wall), buffer: List.filled(batch_rows * width, 0) }
  var top = rows.end
  while top > rows.start {
    count = min(batch_rows, top - rows.start)
    edit cells = workspace.buffer[..count * width]
    stored.read((wall.up.cells - top) * width, edit cells)
    workspace.counter.add(wall, cells, Span { start: top - count, end: top })
    top -= count
  }

  tallies = workspace.counter.take_tallies()
  Spares.give_back(workspace)
  tallies
}

// A piece of a text grid, from offset `start` up to `end`. Its `head` goes up to its first space,
// and may be the end of a word. The `rest` was decoded in the hope that this space isn't in a
// comment.
data TextPiece { start: Size, end: Size, head: List<u8>, rest: Decoded }

data TextSurveyor { surveyor: Surveyor, progress: Progress }

// A number's place in the grid depends on all those before it, so only the decoding is shared out.
fn survey_text_file(wall: Wall, stored: Stored, piece_size: Size) -> Survey {
  var total = cores.fold(
    List.filled_by(stored.size.ceil_div(piece_size), i => i * piece_size),
    :in_order,
    TextSurveyor {
      surveyor: Surveyor.new(wall),
      progress: Progress.new(wall.across.cells * wall.up.cells),
    },
    start => decode_piece(stored, start, min(start + piece_size, stored.size)),
    (edit so_far, take piece) => so_far.add_piece(wall, stored, piece),
  )

  total.progress.finish(cells => total.surveyor.add_cells(wall, cells))
  total.surveyor.finish(wall)
}

fn decode_piece(stored: Stored, start: Size, end: Size) -> TextPiece {
  text = stored.bytes(start, end)
  head = text.first_items(1 + (text.find_where(byte => byte.is_space()) else text.size))
  TextPiece { start, end, head: copy head, rest: decimals.decode(:blank, text[head.size..]) }
}

fn TextSurveyor.add_piece(edit self, wall: Wall, stored: Stored, piece: TextPiece) {
  @add(wall, decimals.decode(@progress.state, piece.head))
  if @progress.state is :blank { return @add(wall, piece.rest) }

  @add(
    wall,
    decimals.decode(@progress.state, stored.bytes(piece.start + piece.head.size, piece.end)),
  )
}

fn TextSurveyor.add(edit self, wall: Wall, decoded: Decoded) {
  @progress.add_decoded(decoded, cells => @surveyor.add_cells(wall, cells))
}
