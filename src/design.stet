// Surveys the design. A large file is cut into pieces, which are read on all cores and then added
// in order. So a mistake is reported only after the cells before it, just as it is for a stream.
import cores
import io
import system
import ./coordinates { Span }
import ./decimals { Decoded }
import ./grid { Grid, InvalidGrid, Progress, Stored, body_of, cells_in, is_well_formed }
import ./job { Job }
import ./survey { Counted, Survey, Surveyor }
import ./tiles { band_height }
import ./wall as walls { Counter, Wall }

// Less than this many bytes of each kind of grid aren't worth handing to another core.
data PieceSizes { binary: Size = 1 << 22, text: Size = 1 << 17 }

// Whether the survey is what a plain scan finds in the bytes after a grid's header.
spec fn is_survey_of(survey: Survey, job: Job, body: [u8], is_text: Bool) -> Bool {
  is_well_formed(body, is_text) and survey.is_of(job, cells_in(body, is_text))
}

// Reads standard input if there's no path.
pub fn survey_design(job: Job, path: Path?) -> Survey {
  claim never uses files except [files.read]

  // The survey is exact for whatever the grid's file holds, as long as that doesn't change.
  claim every contents: List<u8> {
    if succeeds {
      any Grid.open(opened) returned design {
        opened == path
          and result.across.cells == design.columns
          and result.up.cells == design.rows
          and (not io.holds(design.name(), contents)
            or is_survey_of(result, job, body_of(contents, design.start()), design.is_text))
      }
    }
  }

  survey_in_pieces(job, Grid.open(path), PieceSizes {})
}

fn survey_in_pieces(job: Job, take design: Grid, sizes: PieceSizes) -> Survey {
  claim if succeeds {
    result.across.cells == design.columns and result.up.cells == design.rows
  }

  claim every contents: List<u8> {
    if succeeds and io.holds(design.name(), contents) {
      is_survey_of(result, job, body_of(contents, design.start()), design.is_text)
    }
  }

  wall = Wall.new(job, design.columns, design.rows)

  // A file that changed may have given part of each design, which can also look like a mistake.
  survey = survey_body(wall, edit design, sizes) catch e {
    design.fail_if_changed()
    fail e
  }

  design.fail_if_changed()
  survey
}

fn survey_body(wall: Wall, edit design: Grid, sizes: PieceSizes) -> Survey {
  spec opened = old design
  claim if succeeds { result.across == wall.across and result.up == wall.up }
  claim every contents: List<u8> {
    if succeeds and io.holds(opened.name(), contents) {
      is_survey_of(result, wall.job, body_of(contents, opened.start()), opened.is_text)
    }
  }

  is_text = design.is_text
  if design.stored() is some(stored) {
    if is_text and stored.size > sizes.text { return survey_text_file(wall, stored, sizes.text) }
    if not is_text and stored.size > sizes.binary {
      return survey_binary_file(wall, stored, sizes.binary)
    }
  }

  survey_stream(wall, edit design.body(), is_text)
}

fn survey_stream(wall: Wall, edit input: io.Reader, is_text: Bool) -> Survey {
  proved require input.end == system.no_limit
  spec start = (old input).position()
  claim input.name == old input.name and input.end == system.no_limit
  claim if succeeds { result.across == wall.across and result.up == wall.up }
  claim every contents: List<u8> {
    if succeeds and io.holds(input.name, contents) {
      is_survey_of(result, wall.job, body_of(contents, start), is_text)
    }
  }

  spec name = input.name
  var feed = Feed.new(wall, is_text)
  while input.fill(1) > 0 {
    invariant input.name == name and input.end == system.no_limit
    invariant feed.is_text == is_text and input.position() == start + feed.bytes_read
    invariant every contents: List<u8> {
      if io.holds(name, contents) { feed.is_right(wall, body_of(contents, start)) }
    }

    piece = input.buffered()
    prove every contents: List<u8> {
      if io.holds(name, contents) { appears_at(body_of(contents, start), piece, feed.bytes_read) }
    }

    feed.add_bytes(wall, piece)
    input.skip(piece.size)
  }

  feed.finish(wall)
}

fn survey_binary_file(wall: Wall, stored: Stored, least_piece: Size) -> Survey {
  claim if succeeds { result.across == wall.across and result.up == wall.up }
  claim every contents: List<u8> {
    if succeeds
        and io.holds(stored.name(), contents)
        and stored.start + stored.size == contents.size {
      result.is_of(wall.job, body_of(contents, stored.start))
    }
  }

  missing_rows = max(wall.up.cells - stored.size / wall.across.cells, 0)
  pieces = pieces_of(wall, missing_rows, least_piece.ceil_div(wall.across.cells), cores.count())
  surveyor = with Spares = Shelf {} { count_pieces(wall, stored, pieces) }
  if missing_rows > 0 { fail InvalidGrid.cut_short }
  if stored.size > wall.up.cells * wall.across.cells { fail InvalidGrid.trailing_data }
  surveyor.finish(wall)
}

fn count_pieces(wall: Wall, stored: Stored, pieces: [Span]) -> Surveyor {
  claim every contents: List<u8> {
    if succeeds and io.holds(stored.name(), contents) {
      result.is_right(wall, body_of(contents, stored.start))
    }
  }

  cores.fold(
    pieces,
    :in_order,
    Surveyor.new(wall),
    rows => count_piece(wall, stored, rows),
    (edit surveyor, take counted) => surveyor.add_counted(wall, counted),
  )
}

// Cuts the rows from the top down to `bottom` into pieces that each lie in one lift. A piece starts
// slowly, with no colors to follow, so they're large at first. They shrink so that the cores end
// together.
fn pieces_of(wall: Wall, bottom: Int, least_rows: Int, core_count: Int) -> List<Span> {
  require bottom >= 0, least_rows >= 1, core_count >= 1

  var pieces = List<Span>()
  for lift in wall.lifts {
    floor = max(lift.strip.cells.start, bottom)
    var top = lift.strip.cells.end
    while top > floor {
      rows = max((top - bottom) / (2 * core_count), least_rows).round_up(band_height)
      start = max(top - rows, floor)
      pieces.push(Span { start, end: top })
      top = start
    }
  }

  pieces
}

// What a core needs to count a piece. Making one for each piece would leave freed buffers resident,
// so they're handed on.
type Workspace { counter: Counter, buffer: List<u8> }
  // Nothing of one piece is left for the next.
  claim @counter.is_empty()

type Shelf { spares: List<Workspace> = [] }

fn Shelf.borrow(edit self) -> Workspace? { @spares.pop() }
fn Shelf.give_back(edit self, take spare: Workspace) { @spares.push(spare) }

locked port Spares = Shelf { borrow, give_back }

fn count_piece(wall: Wall, stored: Stored, rows: Span) -> Counted {
  require rows.start < rows.end <= wall.up.cells
  claim every contents: List<u8> {
    if succeeds and io.holds(stored.name(), contents) {
      result.is_right(wall, body_of(contents, stored.start))
    }
  }

  width = wall.across.cells
  batch_rows = min(wall.batch_rows(), wall.up.cells)
  var workspace = Spares.borrow()
    else Workspace { counter: Counter.new(wall), buffer: List.filled(batch_rows * width, 0) }
  var counter = take workspace.counter, buffer = take workspace.buffer, top = rows.end
  prove every design: List<u8> { counter.has(wall, wall.whole(design), top, top) } by {
    walls.starts_empty(counter, wall, wall.whole(design), top)
  }

  while top > rows.start {
    invariant rows.start <= top <= rows.end
    invariant every contents: List<u8> {
      if io.holds(stored.name(), contents) {
        counter.has(wall, wall.whole(body_of(contents, stored.start)), top, rows.end)
          and (top == rows.end
            or (wall.up.cells - top) * width <= body_of(contents, stored.start).size)
      }
    }

    batch = Span { start: max(top - batch_rows, rows.start), end: top }
    edit cells = buffer[..(batch.end - batch.start) * width]
    stored.read((wall.up.cells - top) * width, edit cells)
    spec before = counter
    counter.add(wall, cells, batch)
    prove every design: List<u8> {
      if appears_at(design, cells, (wall.up.cells - top) * width)
          and before.has(wall, wall.whole(design), top, rows.end) {
        counter.has(wall, wall.whole(design), batch.start, rows.end)
      }
    } by {
      walls.has_more_rows(before, counter, wall, design, cells, batch, rows.end)
    }

    top = batch.start
  }

  tallies = counter.take_tallies()
  Spares.give_back(Workspace { counter, buffer })
  Counted { rows, tallies }
}

// A piece of a text grid, from offset `start` up to `end`. Its `head` goes up to its first space,
// and may be the end of a word. The `rest` was decoded in the hope that this space isn't in a
// comment.
data TextPiece { start: Size, end: Size, head: List<u8>, rest: Decoded }

spec fn TextPiece.is_right(self, body: [u8]) -> Bool {
  opaque

  appears_at(body, @head, @start)
    and @start + @head.size <= @end <= body.size
    and @rest.is_of(:blank, body[@start + @head.size..@end])
}

// A number's place in the grid depends on all those before it, so only the decoding is shared out.
fn survey_text_file(wall: Wall, stored: Stored, piece_size: Size) -> Survey {
  claim if succeeds { result.across == wall.across and result.up == wall.up }
  claim every contents: List<u8> {
    if succeeds
        and io.holds(stored.name(), contents)
        and stored.start + stored.size == contents.size {
      is_survey_of(result, wall.job, body_of(contents, stored.start), true)
    }
  }

  feed = decode_pieces(wall, stored, piece_size)
  if feed.bytes_read != stored.size { panic("the pieces reach the end of the file") }
  feed.finish(wall)
}

fn decode_pieces(wall: Wall, stored: Stored, piece_size: Size) -> Feed {
  claim if succeeds { result.is_text }
  claim every contents: List<u8> {
    if succeeds and io.holds(stored.name(), contents) {
      result.is_right(wall, body_of(contents, stored.start))
    }
  }

  cores.fold(
    List.filled_by(stored.size.ceil_div(piece_size), i => i * piece_size),
    :in_order,
    Feed.new(wall, true),
    start => decode_piece(stored, start, min(start + piece_size, stored.size)),
    (edit feed, take piece) => feed.add_piece(wall, stored, piece),
  )
}

fn decode_piece(stored: Stored, start: Size, end: Size) -> TextPiece {
  require start < end
  claim every contents: List<u8> {
    if succeeds and io.holds(stored.name(), contents) {
      result.is_right(body_of(contents, stored.start))
    }
  }

  text = stored.bytes(start, end)
  head = text.first_items(1 + (text.find_where(byte => byte.is_space()) else text.size))

  TextPiece { start, end, head: copy head, rest: decimals.decode(:blank, text[head.size..]) }
}

// Passes the bytes after a grid's header on to a surveyor, in order.
data Feed { is_text: Bool, surveyor: Surveyor, progress: Progress, bytes_read: Size = 0 }

// Whether it has passed on just the cells of the body's first bytes.
spec fn Feed.is_right(self, wall: Wall, body: [u8]) -> Bool {
  opaque

  position = @surveyor.position(wall)
  @bytes_read <= body.size
    and @surveyor.is_right(wall, cells_in(body, @is_text))
    and position + @progress.cells_left == wall.across.cells * wall.up.cells
    and if @is_text {
      @progress.state == decimals.state_at(:blank, body, @bytes_read)
        and position == decimals.cells_at(:blank, body, @bytes_read).size
    } else {
      @progress.state is :blank and position == @bytes_read
    }
}

fn Feed.new(wall: Wall, is_text: Bool) -> Feed {
  claim result.is_text == is_text and result.bytes_read == 0
  claim every body: List<u8> { result.is_right(wall, body) }

  Feed {
    is_text,
    surveyor: Surveyor.new(wall),
    progress: Progress.new(wall.across.cells * wall.up.cells),
  }
}

fn Feed.add_bytes(edit self, wall: Wall, bytes: [u8]) {
  claim if succeeds {
    @is_text == old @is_text and @bytes_read == old @bytes_read + bytes.size
  }

  claim every body: List<u8> {
    if succeeds and (old self).is_right(wall, body) and appears_at(body, bytes, old @bytes_read) {
      @is_right(wall, body)
    }
  }

  if @is_text {
    decoded = decimals.decode(@progress.state, bytes)

    return @add_decoded(wall, decoded, bytes.size)
  }

  @progress.add_cells(bytes, cells => @surveyor.add_cells(wall, cells))
  @bytes_read += bytes.size
}

// Adds what the next `size` bytes of text were decoded to.
fn Feed.add_decoded(edit self, wall: Wall, decoded: Decoded, size: Size) {
  require @is_text
  spec start = old @bytes_read
  claim if succeeds { @is_text and @bytes_read == start + size }
  claim every body: List<u8> {
    if succeeds
        and (old self).is_right(wall, body)
        and start + size <= body.size
        and decoded.is_of(old @progress.state, body[start..start + size]) {
      @is_right(wall, body)
    }
  } by {
    decimals.piece_is_decoded(body, start, body[start..start + size], decoded)
  }

  @progress.add_decoded(decoded, cells => @surveyor.add_cells(wall, cells))
  @bytes_read += size
}

fn Feed.add_piece(edit self, wall: Wall, stored: Stored, piece: TextPiece) {
  require @is_text, piece.start == @bytes_read
  claim if succeeds { @is_text }
  claim every contents: List<u8> {
    body = body_of(contents, stored.start)
    if succeeds
        and io.holds(stored.name(), contents)
        and (old self).is_right(wall, body)
        and piece.is_right(body) {
      @is_right(wall, body)
    }
  }

  @add_bytes(wall, piece.head)
  if @progress.state is :blank {
    @add_decoded(wall, piece.rest, piece.end - @bytes_read)
  } else {
    @add_bytes(wall, stored.bytes(@bytes_read, piece.end))
  }
}

fn Feed.finish(take self, wall: Wall) -> Survey {
  claim if succeeds { result.across == wall.across and result.up == wall.up }
  claim every body: List<u8> {
    if succeeds and @is_right(wall, body) and @bytes_read == body.size {
      is_survey_of(result, wall.job, body, @is_text)
    }
  }

  @progress.finish(cells => @surveyor.add_cells(wall, cells))
  @surveyor.finish(wall)
}
