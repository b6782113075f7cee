// Lays out the plan's tables. A large wall has many thousands of rows, so the cells are written
// into one buffer, and no text is made for each.
import unicode { Align }

// Text whose width in a terminal has been measured. It has no characters that are unsafe to print.
pub type Label { text: Str, width: Size }

pub fn Label.new(text: Str) -> Label { Label { text, width: unicode.display_width(text) } }

const indent = 2
const gap = 2
const usual_cell_size = 16

// The cell's bytes end at `end`, and start where the cell before it ends.
data Cell { end: Size, width: Size }

// Cells are added from left to right, and each is made of whatever was added since the one before.
pub type Table {
  alignments: List<Align>,
  widths: List<Size>,
  bytes: List<u8> = [],
  cells: List<Cell> = [],
  cell_start: Size = 0,
  column: Size = 0,
}

// Starts a table with its headings, and room for so many more rows. No line is padded at its end.
pub fn Table.new(columns: [(Str, Align)], rows: Size) -> Table {
  var table = Table {
    alignments: columns.map(column => column.1),
    widths: List.filled(columns.size, 0),
  }

  table.cells.reserve((1 + rows) * columns.size)
  table.bytes.reserve((1 + rows) * columns.size * usual_cell_size)
  for (heading, _) in columns { table.add_label(Label.new(heading)) }
  table
}

// Adds a whole cell.
pub inline fn Table.add_label(edit self, label: Label) {
  @bytes.extend(label.text)
  @close_cell(label.width)
}

// Adds a whole cell, which `write` appends to a list. It has to be ASCII, except in a last
// column that's aligned left.
pub inline fn Table.add(edit self, write: fn(edit List<u8>)) {
  write(edit @bytes)
  @close_cell(@bytes.size - @cell_start)
}

inline fn Table.close_cell(edit self, width: Size) {
  @cells.push(Cell { end: @bytes.size, width })
  @cell_start = @bytes.size
  @widths[@column] = max(@widths[@column], width)
  @column = if @column + 1 == @widths.size { 0 } else { @column + 1 }
}

pub fn Table.write(self, edit out: List<u8>) {
  require @column == 0

  last = @widths.size - 1
  padded_columns = if @alignments[last] is :right { last + 1 } else { last }
  padded_width = indent + @widths[..padded_columns].sum() + gap * last
  out.reserve(@cells.size / @widths.size * (padded_width + @widths[last] + 1))
  var start: Size = 0
  for row in @cells.chunks(@widths.size) {
    // The line starts as spaces, so only the cells have to be copied.
    var at = out.size + indent
    out.grow_by(padded_width + row[last].end - start + 1, ' ')
    for column, cell in row {
      padding = @widths[column] - cell.width
      size = cell.end - start
      to = if @alignments[column] is :right { at + padding } else { at }
      out[to..to + size].copy_from(@bytes[start..cell.end])
      at = if column == last { to + size } else { at + size + padding + gap }
      start = cell.end
    }

    out[at] = '\n'
    out.truncate(at + 1)
  }
}
