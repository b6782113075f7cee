// Totals the grid's colors by scaffold section. A section is one bay wide and one lift high.
import ./axis { Axis, Strip }
import ./tally { Position, Span, Tallies, Tally }
import ./wall { Counter, Wall }

// The cells of one color in a section. `color` is a position in the job's colors.
pub data Patch { color: Size, tally: Tally }

// Bays are numbered from the left and lifts from the ground, both starting at 1.
pub data Section { bay: Size, lift: Size, across: Strip, up: Strip, patches: List<Patch> }

// `sections` has those with anything to paint, in the order that they're painted: left to right
// along each lift, and from the top lift down, so that drips don't land on finished work.
pub data Survey { across: Axis, up: Axis, sections: List<Section> }

// The grid has a value, outside the windows, that none of the job's colors has.
pub data UnknownColor { value: u8, bay: Size, lift: Size }

// Builds a survey from the grid's cells, which it's given in order from the top left. The `counter`
// has the rows of one lift that are above `top`, and `waiting` has the cells after those.
pub type Surveyor {
  sections: List<Section> = [],
  lifts_done: Size = 0,
  counter: Counter,
  top: Position,
  waiting: List<u8> = [],
}

pub fn Surveyor.new(wall: Wall) -> Surveyor {
  Surveyor { counter: Counter.new(wall), top: wall.up.cells }
}

// Adds the next cells, which may start and end anywhere in a row.
pub fn Surveyor.add_cells(edit self, wall: Wall, cells: [u8]) {
  var rest = cells
  while not rest.is_empty() {
    rows = min(wall.batch_rows(), @top - wall.lifts[@lifts_done].strip.cells.start)
    batch_size = rows * wall.across.cells
    batch = Span { start: @top - rows, end: @top }
    piece = rest.first_items(batch_size - @waiting.size)
    rest = rest[piece.size..]
    if piece.size == batch_size {
      @counter.add(wall, piece, batch)
    } else {
      if @waiting.is_empty() { @waiting.reserve(batch_size) }
      @waiting.extend(piece)
      if @waiting.size < batch_size { return }
      @counter.add(wall, @waiting, batch)
      @waiting.clear()
    }

    @move_down(wall, rows)
  }
}

// Adds the next rows, which lie in one lift and have been counted already.
pub fn Surveyor.add_counted(edit self, wall: Wall, counted: [Tallies], rows: Size) {
  require @waiting.is_empty()

  @counter.include(counted)
  @move_down(wall, rows)
}

pub fn Surveyor.finish(take self, wall: Wall) -> Survey {
  require @top == 0

  Survey { across: wall.across, up: wall.up, sections: @sections }
}

fn Surveyor.move_down(edit self, wall: Wall, rows: Size) {
  @top -= rows
  lift = wall.lifts[@lifts_done]
  if @top > lift.strip.cells.start { return }

  for i, tallies in @counter.take_tallies() {
    bay = wall.bays[i]
    if lowest_unknown(wall, tallies) is some(value) {
      fail UnknownColor { value, bay: bay.number, lift: lift.number }
    }

    patches = patches_of(wall, tallies)
    if patches.is_empty() { continue }
    @sections.push(Section {
      bay: bay.number,
      lift: lift.number,
      across: bay.strip,
      up: lift.strip,
      patches,
    })
  }

  @lifts_done += 1
}

fn lowest_unknown(wall: Wall, tallies: Tallies) -> u8? {
  for value in 0..256 {
    if tallies.get(u8(value)).cells > 0 and not wall.color_values.has(u8(value)) {
      return u8(value)
    }
  }

  none
}

fn patches_of(wall: Wall, tallies: Tallies) -> List<Patch> {
  var patches = List<Patch>()
  patches.reserve(wall.color_values.count(value => tallies.get(value).cells > 0))
  for position, value in wall.color_values {
    tally = tallies.get(value)
    if tally.cells > 0 { patches.push(Patch { color: position, tally }) }
  }

  patches
}
