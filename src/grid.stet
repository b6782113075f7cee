// Reads the design, which is a PGM image whose gray levels are the values of its colors. It's read
// a piece at a time, so it can be larger than memory.
import io
import system
import ./axis { Side }
import ./coordinates { max_side }
import ./decimals { Decoded }

pub table InvalidGrid | message: LogLine {
  not_pgm             | "it isn't a PGM image, which starts with P5 or P2"
  bad_size            | "its width and height have to be from 1 to 10,000,000"
  bad_depth           | "its maximum value has to be from 1 to 255"
  bad_cell            | "each cell has to be a number from 0 to 255"
  cut_short           | "it has fewer cells than its header says"
  trailing_data       | "it has more cells than its header says"
}

// A grid whose header has been read. In a text grid (P2) the cells are decimal numbers, and in a
// binary one (P5) they're bytes.
pub unique type Grid {
  pub readonly columns: Side,
  pub readonly rows: Side,
  pub readonly is_text: Bool,
  input: io.Reader,
  file: io.File?,
  when_opened: io.Stat?,
}
  claim @input.end == system.no_limit
  claim if @file is some(file) { file.name == @input.name }

// The file's name, and where its header ends.
pub spec fn Grid.name(self) -> [u8] { @input.name }
pub spec fn Grid.start(self) -> Int { @input.position() }

// What follows the header, in a file that has these contents.
pub spec fn body_of(contents: [u8], start: Int) -> [u8] {
  contents[start.clamp(0, contents.size)..]
}

// The cells that such a body stands for.
pub spec fn cells_in(body: [u8], is_text: Bool) -> [u8] {
  claim result.size <= body.size

  if is_text { decimals.numbers_in(body) } else { body }
}

// Whether it has nothing else but a text grid's spaces and comments.
pub spec fn is_well_formed(body: [u8], is_text: Bool) -> Bool {
  not is_text or decimals.state_at(:blank, body, body.size) is not :bad
}

// The bytes after a grid's header, in a file that can be read at any offset.
pub type Stored { file: read io.File, pub readonly start: Size, pub readonly size: Size }

pub spec fn Stored.name(self) -> [u8] { @file.name }

// Reads standard input if there's no path.
pub fn Grid.open(path: Path?) -> Grid {
  file = if path is some(name) { io.open(name) } else { io.open_stdin() }
  when_opened = stat_of(file)
  var input = if file is some(opened) { opened.reader() } else { io.stdin() }
  if input.fill(2) < 2 { fail InvalidGrid.not_pgm }
  is_text = input.buffered().starts_with("P2")
  if not is_text and not input.buffered().starts_with("P5") { fail InvalidGrid.not_pgm }
  input.skip(2)
  if peek(edit input) is some(byte) and not ends_word(byte) { fail InvalidGrid.not_pgm }

  columns = read_number(edit input, 1, max_side) else fail InvalidGrid.bad_size
  rows = read_number(edit input, 1, max_side) else fail InvalidGrid.bad_size
  if read_number(edit input, 1, 255) is none { fail InvalidGrid.bad_depth }

  // Just one space ends a binary grid's header, since the first cell's value may look like another.
  if not is_text {
    separator = peek(edit input) else fail InvalidGrid.cut_short
    if not separator.is_space() { fail InvalidGrid.bad_depth }
    input.skip(1)
  }

  Grid { columns, rows, is_text, input, file, when_opened }
}

// Judges by the file's size and time. A pipe is let off, since writing it changes its time.
pub fn Grid.fail_if_changed(self) {
  before = @when_opened else return
  now = stat_of(@file)
  if before.kind is :file and (now?.size != before.size or now?.modified != before.modified) {
    fail io.Error { path: @input.name, reason: :changed }
  }
}

// `io.open_stdin` gives no file for one that's open for writing too, or that has been partly read,
// so standard input is looked up by name. If the system can't do that, it's taken to be a pipe.
fn stat_of(file: io.File?) -> io.Stat? {
  if file is some(opened) { return opened.stat() }
  io.stat("/dev/stdin") catch _ { none }
}

// Returns none for a stream, such as a pipe.
pub fn Grid.stored(self) -> Stored? {
  claim if succeeds and result is some(stored) {
    stored.name() == @name() and stored.start == @start()
  }

  claim every contents: List<u8> {
    if succeeds and result is some(stored) and io.holds(@input.name, contents) {
      stored.start + stored.size == contents.size
    }
  }

  file = try @file
  if @input.size() is none { return none }
  start = @input.position()
  Stored { file, start, size: try Size.of(file.size() - start) }
}

// Lends the reader of the bytes after the header. It only works while the grid keeps the file open.
pub inline fn Grid.body(edit self) -> edit io.Reader { @input }

// Fills `into` from offset `at`. It fails if the file has shrunk since it was opened.
pub fn Stored.read(self, at: Size, edit into: [u8]) {
  require at + into.size <= @size
  claim every contents: List<u8> {
    if succeeds and io.holds(@file.name, contents) and into.size > 0 {
      appears_at(body_of(contents, @start), into, at)
    }
  }

  if @file.read_at(@start + at, edit into) < into.size { fail @file.error(:busy) }
}

pub fn Stored.bytes(self, start: Size, end: Size) -> List<u8> {
  require start <= end <= @size
  claim if succeeds { result.size == end - start }
  claim every contents: List<u8> {
    if succeeds and io.holds(@file.name, contents) and start < end {
      appears_at(body_of(contents, @start), result, start)
    }
  }

  @file.read_exact(@start + start, end - start) else fail @file.error(:busy)
}

// How far the reading of a grid has got. Its methods pass cells on to `use`, and fail at a mistake
// only after passing on all the cells before it. The cells have to end with the input, since more
// would mean that the header is wrong.
pub type Progress { pub readonly state: decimals.State = :blank, pub readonly cells_left: Size }

pub fn Progress.new(cells: Size) -> Progress { Progress { cells_left: cells } }

pub fn Progress.add_cells<E>(edit self, cells: [u8], use: fn([u8]) fails E) {
  use(cells.first_items(@cells_left))
  if cells.size > @cells_left { fail InvalidGrid.trailing_data }
  @cells_left -= cells.size
}

pub fn Progress.add_decoded<E>(edit self, decoded: Decoded, use: fn([u8]) fails E) {
  @add_cells(decoded.cells, use)
  @state = decoded.state
  if @cells_left == 0 and @state is :number(_) | :bad { fail InvalidGrid.trailing_data }
  if @state is :bad { fail InvalidGrid.bad_cell }
}

// The end of the input ends a text grid's last number, as a space would.
pub fn Progress.finish<E>(edit self, use: fn([u8]) fails E) {
  @add_decoded(decimals.decode(@state, " "), use)
  if @cells_left > 0 { fail InvalidGrid.cut_short }
}

// Returns none if the next word isn't a number from `low` to `high`.
fn read_number(edit input: io.Reader, low: Int, high: Int) -> Int? {
  skip_blanks(edit input)
  var number = 0, has_digits = false
  while peek(edit input) is some(byte) and not ends_word(byte) {
    number = number * 10 + Int(try byte.to_digit(10))
    if number > high { return none }
    has_digits = true
    input.skip(1)
  }

  if has_digits and number >= low { number } else { none }
}

fn ends_word(byte: u8) -> Bool { byte.is_space() or byte == '#' }

// Skips spaces, and comments from # to the end of the line.
fn skip_blanks(edit input: io.Reader) {
  var is_comment = false
  while peek(edit input) is some(byte) {
    if byte == '#' { is_comment = true }
    if byte is '\n' | '\r' { is_comment = false }
    if not is_comment and not byte.is_space() { return }
    input.skip(1)
  }
}

inline fn peek(edit input: io.Reader) -> u8? {
  if input.fill(1) == 0 { none } else { input.buffered()[0] }
}
