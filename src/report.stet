// Writes the plan for people to read.
import parallel
import unicode { Align }
import ./axis { Millimeters }
import ./calendar { Weekday }
import ./coordinates { Span }
import ./job { Job }
import ./mixing { Day, Supply }
import ./numbers { Area, meters, write_count, write_meters }
import ./order { Purchase }
import ./survey { Section, Survey }
import ./table { Label, Table }

// The tables are laid out on all cores, this many at a time.
const parts_at_once = 32

// A table of the plan, by the positions of its day and its section.
type Part = mixing_list(Size) | section(Size, Size)

table MixingColumn | heading: Str | align: Align {
  color            | "Mix"        | :left
  area             | "m²"         | :right
  coats            | "Coats"      | :right
  need             | "Need (ml)"  | :right
  kept             | "Kept (ml)"  | :right
  batch            | "Batch (ml)" | :right
  left             | "Left (ml)"  | :right
  pour             | "Pour"       | :left
}

// How much the plan says about its batches.
data Detail { has_totals: Bool, columns: List<MixingColumn>, has_thrown_out: Bool }

// Without `mixing` no paint is kept, so the plan only says what to mix.
fn detail_for(job: Job) -> Detail {
  if job.mixing is none {
    columns: List<MixingColumn> = [:color, :area, :coats, :batch, :pour]
    Detail { has_totals: false, columns, has_thrown_out: false }
  } else {
    Detail { has_totals: true, columns: MixingColumn.all, has_thrown_out: true }
  }
}

// What every part is written from. `names` are the colors' and `headings` are the mixing lists',
// which are worked out once since a plan can have many thousands of parts.
data Printer {
  job: read Job,
  survey: read Survey,
  days: [Day],
  detail: Detail,
  names: List<Label>,
  headings: List<(Str, Align)>,
}

// Passes the text to `add` in pieces, since a large wall's is long.
pub fn write<E>(
  job: Job,
  survey: Survey,
  days: [Day],
  purchases: [Purchase],
  add: fn([u8]) fails E,
) {
  detail = detail_for(job)
  var out = List<u8>()
  write_summary(edit out, job, survey)
  if detail.has_totals { write_mixing_totals(edit out, days) }
  write_order(edit out, job, purchases)
  add(out)

  names = job.colors.map(color => Label.new(color.name))
  headings = detail.columns.map(column => (column.heading, column.align))
  printer = Printer { job, survey, days, detail, names, headings }
  for parts in parts_of(days).chunks(parts_at_once) {
    // A short plan isn't worth starting threads for.
    if parts.size < parts_at_once {
      for part in parts { add(printer.text_of(part)) }
    } else {
      for text in parallel.map(parts, part => printer.text_of(part)) { add(text) }
    }
  }
}

fn parts_of(days: [Day]) -> List<Part> {
  var parts = List<Part>()
  for i, day in days {
    parts.push(:mixing_list(i))
    for j in 0..day.sections.size { parts.push(:section(i, j)) }
  }

  parts
}

fn Printer.text_of(self, part: Part) -> List<u8> {
  var out = List<u8>()
  match part {
    :mixing_list(day) => {
      out.extend("\nDAY {day + 1} OF {@days.size}")
      if @days[day].date is some(date) { out.extend(", {Weekday.of(date)} {date}") }
      out.push('\n')
      @write_mixing_list(edit out, @days[day])
      if @detail.has_thrown_out { write_thrown_out(edit out, @job, @days[day]) }
    }
    :section(day, section) => write_section(edit out, @survey, @names, @days[day].sections[section])
  }

  out
}

fn write_summary(edit out: List<u8>, job: Job, survey: Survey) {
  wall = "{meters(job.width)} x {meters(job.height)}"
  sections = survey.sections.size.with_noun("section", "sections")
  out.extend("Wall: {wall} m, in {survey.across.cells} x {survey.up.cells} cells\n")
  out.extend("To paint: {Area.of_cells(survey, survey.painted_cells())} m², in {sections}\n")
  out.extend("Windows: {Area.left_out(survey)} m²\n")
}

fn write_mixing_totals(edit out: List<u8>, days: [Day]) {
  var mixed = 0, batches = 0, thrown_out = 0
  for day in days {
    mixed += day.supplies.sum(supply => supply.batches * supply.batch_size())
    batches += day.supplies.sum(supply => supply.batches)
    thrown_out += day.thrown_out.sum(leftover => leftover.milliliters)
  }

  out.extend("To mix: {mixed.with_commas()} ml in {batches.with_noun("batch", "batches")}")
  out.extend(", with {thrown_out.with_commas()} ml thrown out\n")
}

fn write_order(edit out: List<u8>, job: Job, purchases: [Purchase]) {
  rows = order_rows(job, purchases)
  alignments: List<Align> = [:left, :right, :right, :right, :right]
  headings = List.filled_by(alignments.size, i => (rows[0][i][..], alignments[i]))
  var table = Table.new(headings, job.stocks.size)
  for row in rows[1..] {
    for cell in row { table.add_label(Label.new(cell)) }
  }

  out.extend("\nCANS TO BUY, with a reserve of {job.reserve_percent}%\n")
  table.write(edit out)
}

// Whether the table has this text in the row, under the heading.
spec fn shows(rows: [List<Text>], row: Int, heading: Str, text: [u8]) -> Bool {
  0 < row < rows.size and any column, title in rows[0] {
    title == heading and rows[row].get(column) is some(cell) and cell == text
  }
}

// The other tables write their numbers straight into their cells, for speed. This one is what's
// bought, and there's only one, so it's made as text by `with_commas`, which a claim can describe.
fn order_rows(job: Job, purchases: [Purchase]) -> List<List<Text>> {
  require purchases.size == job.stocks.size
  claim result.size == 1 + job.stocks.size
  claim every i, stock in job.stocks {
    shows(result, i + 1, "Stock paint", stock.name)
      and shows(result, i + 1, "Cans", decimal_with_commas(purchases[i].cans))
      and shows(result, i + 1, "Can (ml)", decimal_with_commas(stock.can_milliliters))
      and shows(result, i + 1, "To mix (ml)", decimal_with_commas(purchases[i].poured))
      and shows(result, i + 1, "With reserve (ml)", decimal_with_commas(purchases[i].with_reserve))
  }

  var rows: List<List<Text>> = [
    ["Stock paint", "Cans", "Can (ml)", "To mix (ml)", "With reserve (ml)"],
  ]
  for i, stock in job.stocks {
    purchase = purchases[i]
    rows.push([
      stock.name,
      purchase.cans.with_commas(),
      stock.can_milliliters.with_commas(),
      purchase.poured.with_commas(),
      purchase.with_reserve.with_commas(),
    ])
  }

  rows
}

fn Printer.write_mixing_list(self, edit out: List<u8>, day: Day) {
  var table = Table.new(@headings, day.supplies.size)
  for supply in day.supplies {
    for column in @detail.columns {
      match column {
        :color => table.add_label(@names[supply.color])
        :area => table.add((edit cell) => Area.of_cells(@survey, supply.cells).write(edit cell))
        :coats => table.add((edit cell) => write_count(edit cell, @job.colors[supply.color].coats))
        :need => table.add((edit cell) => write_count(edit cell, supply.need))
        :kept => table.add((edit cell) => write_count(edit cell, supply.kept))
        :batch => table.add((edit cell) => write_batches(edit cell, supply))
        :left => table.add((edit cell) => write_count(edit cell, supply.left))
        :pour => table.add((edit cell) => write_pours(edit cell, @job, supply))
      }
    }
  }

  table.write(edit out)
}

fn write_batches(edit out: List<u8>, supply: Supply) {
  if supply.batches > 1 {
    write_count(edit out, supply.batches)
    out.extend(" x ")
  }

  write_count(edit out, supply.batch_size())
}

fn write_pours(edit out: List<u8>, job: Job, supply: Supply) {
  if supply.batches == 0 { return out.extend("nothing") }
  for i, pour in supply.pours {
    if i > 0 { out.extend(" + ") }
    write_paint(edit out, pour.milliliters, job.stocks[pour.stock].name)
  }
}

fn write_thrown_out(edit out: List<u8>, job: Job, day: Day) {
  if day.thrown_out.is_empty() { return }
  out.extend("  Throw out tonight: ")
  for i, leftover in day.thrown_out {
    if i > 0 { out.extend(", ") }
    write_paint(edit out, leftover.milliliters, job.colors[leftover.color].name)
  }

  out.push('\n')
}

fn write_paint(edit out: List<u8>, milliliters: Size, name: Str) {
  write_count(edit out, milliliters)
  out.extend(" ml ")
  out.extend(name)
}

fn write_section(edit out: List<u8>, survey: Survey, names: [Label], section: Section) {
  out.extend("\nLift {section.lift}, bay {section.bay}: ")
  write_range(edit out, (section.across.start, section.across.end))
  out.extend(" m from the left, ")
  write_range(edit out, (section.up.start, section.up.end))
  out.extend(" m high\n")

  var table = Table.new(
    [
      ("Color", :left),
      ("Cells", :right),
      ("m²", :right),
      ("From left (m)", :left),
      ("Height (m)", :left),
      ("Columns", :left),
      ("Rows", :left),
    ],
    section.patches.size,
  )
  for patch in section.patches {
    tally = patch.tally

    // An image editor numbers rows from the top.
    from_top = Span {
      start: survey.up.cells - tally.rows.end,
      end: survey.up.cells - tally.rows.start,
    }

    table.add_label(names[patch.color])
    table.add((edit cell) => write_count(edit cell, tally.cells))
    table.add((edit cell) => Area.of_cells(survey, tally.cells).write(edit cell))
    table.add((edit cell) => write_range(edit cell, survey.across.extent(tally.columns)))
    table.add((edit cell) => write_range(edit cell, survey.up.extent(tally.rows)))
    table.add((edit cell) => write_first_and_last(edit cell, tally.columns))
    table.add((edit cell) => write_first_and_last(edit cell, from_top))
  }

  table.write(edit out)
}

fn write_first_and_last(edit out: List<u8>, cells: Span) {
  out.extend_number(cells.start, 10)
  out.push('-')
  out.extend_number(cells.end - 1, 10)
}

fn write_range(edit out: List<u8>, range: (Millimeters, Millimeters)) {
  write_meters(edit out, range.0)
  out.push('-')
  write_meters(edit out, range.1)
}
