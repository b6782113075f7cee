// What report.stet has to print, written the slow and obvious way. It calls none of that code.
import unicode
import ./axis { Axis, Millimeters }
import ./coordinates { Span }
import ./job { Job }
import ./job_file { Meters }
import ./mixing { Day }
import ./order { Purchase }
import ./plain_calendar
import ./survey { Section, Survey }

type SquareMeters = Decimal(2)

pub fn text(job: Job, survey: Survey, days: [Day], purchases: [Purchase]) -> Text {
  var plan = summary(job, survey)
  if job.mixing is not none { plan.add(mixing_totals(days)) }
  plan.add("\nCANS TO BUY, with a reserve of {job.reserve_percent}%\n")
  plan.add(order_table(job, purchases))
  for i, day in days {
    plan.add("\nDAY {i + 1} OF {days.size}{date_text(job, i)}\n")
    if job.mixing is none {
      plan.add(mixing_table(job, survey, day))
    } else {
      plan.add(keeping_table(job, survey, day) + thrown_out_line(job, day))
    }

    for section in day.sections { plan.add(section_text(job, survey, section)) }
  }

  plan
}

fn date_text(job: Job, day: Size) -> Text {
  calendar = job.calendar else return ""
  dates = plain_calendar.dates(calendar, day + 1) else panic("a plan has a date for each day")
  date = dates[day]
  ", {plain_calendar.weekday_name(date)} {date.year}-{date.month.zero_pad(2)}-{date.day.zero_pad(2)}"
}

fn summary(job: Job, survey: Survey) -> Text {
  painted = survey.sections.sum(section => section.patches.sum(patch => patch.tally.cells))
  windows = survey.across.cells * survey.up.cells - painted
  """
    Wall: {meters(job.width)} x {meters(job.height)} m, in {survey.across.cells} x {survey.up.cells} cells
    To paint: {area(survey, painted)} m², in {survey.sections.size.with_noun("section", "sections")}
    Windows: {area(survey, windows)} m²

    """
}

fn mixing_totals(days: [Day]) -> Text {
  supplies = days.flat_map(day => day.supplies)
  mixed = supplies.sum(supply => supply.pours.sum(pour => supply.batches * pour.milliliters))
  count = supplies.sum(supply => supply.batches)
  batches = if count == 1 { "1 batch" } else { "{count.with_commas()} batches" }
  unpainted = mixed - supplies.sum(supply => supply.need)
  "To mix: {mixed.with_commas()} ml in {batches}, with {unpainted.with_commas()} ml thrown out\n"
}

fn order_table(job: Job, purchases: [Purchase]) -> Text {
  var rows: List<List<Text>> = [
    ["Stock paint", "Cans", "Can (ml)", "To mix (ml)", "With reserve (ml)"],
  ]
  for i, stock in job.stocks {
    purchase = purchases[i]
    rows.push([
      stock.name,
      purchase.cans.with_commas(),
      stock.can_milliliters.with_commas(),
      purchase.poured.with_commas(),
      purchase.with_reserve.with_commas(),
    ])
  }

  indented_table(rows, [:left, :right, :right, :right, :right])
}

fn mixing_table(job: Job, survey: Survey, day: Day) -> Text {
  var rows: List<List<Text>> = [["Mix", "m²", "Coats", "Batch (ml)", "Pour"]]
  for supply in day.supplies {
    color = job.colors[supply.color]
    pours =
      supply.pours.map(pour => "{pour.milliliters.with_commas()} ml {job.stocks[pour.stock].name}")
    rows.push([
      color.name,
      area(survey, supply.cells),
      "{color.coats}",
      supply.pours.sum(pour => pour.milliliters).with_commas(),
      pours.join(" + "),
    ])
  }

  indented_table(rows, [:left, :right, :right, :right])
}

fn keeping_table(job: Job, survey: Survey, day: Day) -> Text {
  var rows: List<List<Text>> = [
    ["Mix", "m²", "Coats", "Need (ml)", "Kept (ml)", "Batch (ml)", "Left (ml)", "Pour"],
  ]
  for supply in day.supplies {
    color = job.colors[supply.color]
    size = supply.pours.sum(pour => pour.milliliters).with_commas()
    pours =
      supply.pours.map(pour => "{pour.milliliters.with_commas()} ml {job.stocks[pour.stock].name}")
    rows.push([
      color.name,
      area(survey, supply.cells),
      "{color.coats}",
      supply.need.with_commas(),
      supply.kept.with_commas(),
      match supply.batches {
        0 => "0"
        1 => size
        else => "{supply.batches.with_commas()} x {size}"
      },
      supply.left.with_commas(),
      if supply.batches == 0 { "nothing" } else { pours.join(" + ") },
    ])
  }

  indented_table(rows, [:left, :right, :right, :right, :right, :right, :right])
}

fn thrown_out_line(job: Job, day: Day) -> Text {
  leftovers = day.thrown_out.map(leftover => {
    "{leftover.milliliters.with_commas()} ml {job.colors[leftover.color].name}"
  })

  if leftovers.is_empty() { "" } else { "  Throw out tonight: {leftovers.join(", ")}\n" }
}

fn section_text(job: Job, survey: Survey, section: Section) -> Text {
  var rows: List<List<Text>> = [
    ["Color", "Cells", "m²", "From left (m)", "Height (m)", "Columns", "Rows"],
  ]
  for patch in section.patches {
    tally = patch.tally

    // An image editor numbers rows from the top.
    from_top = Span {
      start: survey.up.cells - tally.rows.end,
      end: survey.up.cells - tally.rows.start,
    }

    rows.push([
      job.colors[patch.color].name,
      tally.cells.with_commas(),
      area(survey, tally.cells),
      extent(survey.across, tally.columns),
      extent(survey.up, tally.rows),
      first_and_last(tally.columns),
      first_and_last(from_top),
    ])
  }

  across = range(section.across.start, section.across.end)
  up = range(section.up.start, section.up.end)
  "\nLift {section.lift}, bay {section.bay}: {across} m from the left, {up} m high\n"
    + indented_table(rows, [:left, :right, :right])
}

fn indented_table(rows: [List<Text>], alignments: [unicode.Align]) -> Text {
  unicode.format_table(rows, alignments).lines().map(line => "  {line}\n").join("")
}

fn first_and_last(cells: Span) -> Text { "{cells.start}-{cells.end - 1}" }

fn extent(axis: Axis, cells: Span) -> Text {
  (start, end) = axis.extent(cells)
  range(start, end)
}

fn range(start: Millimeters, end: Millimeters) -> Text { "{meters(start)}-{meters(end)}" }

fn meters(length: Millimeters) -> Text { Meters.units(length).text().without_trailing_zeros() }

fn area(survey: Survey, cells: Int) -> Text {
  wall_square_millimeters = survey.across.length * survey.up.length
  all_cells = survey.across.cells * survey.up.cells
  hundredths = cells.mul_div(wall_square_millimeters, all_cells * 10_000, :half_up)
    else panic("an area is no larger than the wall")
  SquareMeters.units(hundredths).text().with_commas()
}
