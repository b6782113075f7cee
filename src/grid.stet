// Reads the design, which is a PGM image whose gray levels are the values of its colors. It's read
// a few rows at a time, so it can be larger than memory.
import io
import ./axis { Side }
import ./tally { max_side }

pub table InvalidGrid | message: LogLine {
  not_pgm             | "it isn't a PGM image, which starts with P5 or P2"
  bad_size            | "its width and height have to be from 1 to 10,000,000"
  bad_depth           | "its maximum value has to be from 1 to 255"
  bad_cell            | "each cell has to be a number from 0 to 255"
  cut_short           | "it has fewer cells than its header says"
  trailing_data       | "it has more cells than its header says"
}

// A grid whose header has been read. In a text grid (P2) the cells are decimal numbers, and in a
// binary one (P5) they're bytes.
pub unique type Grid {
  pub readonly columns: Side,
  pub readonly rows: Side,
  is_text: Bool,
  input: io.Reader,
}

pub fn Grid.open(take input: io.Reader) -> Grid {
  if input.fill(2) < 2 { fail InvalidGrid.not_pgm }
  is_text = input.buffered().starts_with("P2")
  if not is_text and not input.buffered().starts_with("P5") { fail InvalidGrid.not_pgm }
  input.skip(2)

  columns = read_number(edit input, 1, max_side) else fail InvalidGrid.bad_size
  rows = read_number(edit input, 1, max_side) else fail InvalidGrid.bad_size
  if read_number(edit input, 1, 255) is none { fail InvalidGrid.bad_depth }

  // Just one space ends a binary grid's header, since the first cell's value may look like another.
  if not is_text {
    separator = peek(edit input) else fail InvalidGrid.cut_short
    if not separator.is_space() { fail InvalidGrid.bad_depth }
    input.skip(1)
  }

  Grid { columns, rows, is_text, input }
}

// Passes the next rows down to `use`. The first is the top of the wall.
pub fn Grid.with_next_rows(edit self, rows: Side, use: fn([u8])) {
  size = rows * @columns
  if @is_text { return use(@read_text_cells(size)) }

  if @input.fill(size) < size { fail InvalidGrid.cut_short }
  use(@input.buffered()[..size])
  @input.skip(size)
}

fn Grid.read_text_cells(edit self, size: Size) -> List<u8> {
  var cells = List<u8>()
  for _ in 0..size {
    skip_blanks(edit @input)
    if peek(edit @input) is none { fail InvalidGrid.cut_short }
    cells.push(u8(read_number(edit @input, 0, 255) else fail InvalidGrid.bad_cell))
  }

  cells
}

// Fails unless the last row was the end of the input. More would mean that the header is wrong.
pub fn Grid.expect_end(edit self) {
  if @is_text { skip_blanks(edit @input) }
  if peek(edit @input) is not none { fail InvalidGrid.trailing_data }
}

// Returns none if the next word isn't a number from `low` to `high`.
fn read_number(edit input: io.Reader, low: Int, high: Int) -> Int? {
  skip_blanks(edit input)
  var number = 0, has_digits = false
  while peek(edit input) is some(byte) and not byte.is_space() and byte != '#' {
    number = number * 10 + Int(try byte.to_digit(10))
    if number > high { return none }
    has_digits = true
    input.skip(1)
  }

  if has_digits and number >= low { number } else { none }
}

// Skips spaces, and comments from # to the end of the line.
fn skip_blanks(edit input: io.Reader) {
  var is_comment = false
  while peek(edit input) is some(byte) {
    if byte == '#' { is_comment = true }
    if byte is '\n' | '\r' { is_comment = false }
    if not is_comment and not byte.is_space() { return }
    input.skip(1)
  }
}

inline fn peek(edit input: io.Reader) -> u8? {
  if input.fill(1) == 0 { none } else { input.buffered()[0] }
}
