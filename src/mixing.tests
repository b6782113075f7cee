import json
import random
import ./axis { Axis, Strip }
import ./calendar { Calendar, OutOfDates }
import ./coordinates { Span }
import ./job { Mixing }
import ./job_file
import ./job_text { example, with_field }
import ./model
import ./plain_calendar
import ./plain_mixing { Entry }
import ./survey { Patch }
import ./tally { Tally }

const sky = 0
const sun = 1

// Puts the example's wall of 8 by 4 m on a grid whose cells are 1 cm square. Each section is a list
// of colors and their numbers of cells.
fn survey_with(sections: [List<(Int, Int)>]) -> Survey {
  strip = Strip { start: 0, end: 0, cells: Span { start: 0, end: 0 } }
  Survey {
    across: Axis { length: 8000, cells: 800 },
    up: Axis { length: 4000, cells: 400 },
    sections: List.filled_by(sections.size, i => {
      patches = sections[i].map(((color, cells)) => Patch { color, tally: Tally { cells } })
      Section { bay: i + 1, lift: 1, across: strip, up: strip, patches }
    }),
  }
}

fn amounts(supply: Supply) -> List<Int> { supply.pours.map(pour => pour.milliliters) }

test "a batch allows for coats and roughness" {
  // At 8 m² a liter and 25% more for roughness, a coat of 6.4 m² takes one liter.
  survey = survey_with([[(sky, 64_000), (sun, 64_000)]])
  days = schedule(job_file.parse(example), survey)
  expect days[0].supplies.map(amounts) == [[1600, 400], [2700, 300]]
}

test "one cell more takes a milliliter more of each part" {
  days = schedule(job_file.parse(example), survey_with([[(sky, 64_001)]]))
  expect days[0].supplies.map(amounts) == [[1604, 401]]
}

test "the smallest batch still has the recipe's proportions" {
  days = schedule(job_file.parse(example), survey_with([[(sun, 1)]]))
  expect days[0].supplies.map(amounts) == [[9, 1]]
}

test "a batch is poured in whole steps, and isn't under the smallest size" {
  job = Job { ..job_file.parse(example), mixing: Mixing { step_ml: 10, smallest_ml: 501 } }
  days = schedule(job, survey_with([[(sky, 64_001), (sun, 1)]]))
  expect days[0].supplies.map(amounts) == [[1640, 410], [540, 60]]
  expect days[0].thrown_out
    == [Leftover { color: sky, milliliters: 49 }, Leftover { color: sun, milliliters: 599 }]
}

test "a need that's too much for the bucket is split into the fewest equal batches" {
  // The largest batch of sky in this bucket is 1,000 ml.
  job = Job { ..job_file.parse(example), mixing: Mixing { step_ml: 10, bucket_ml: 1049 } }
  (cells, batches, pours) = each((64_000, 2, [800, 200]), (64_001, 3, [560, 140]))
  supply = schedule(job, survey_with([[(sky, cells)]]))[0].supplies[0]
  expect supply.batches == batches and amounts(supply) == pours
}

test "a day has one batch for each color of its sections" {
  survey = survey_with([[(sun, 5)], [(sky, 7), (sun, 1)], [(sky, 2)], [(sun, 4)]])
  days = schedule(job_file.parse(example), survey)
  expect days.map(day => day.sections.map(section => section.bay)) == [[1, 2, 3], [4]]
  expect days.map(day => day.supplies.map(supply => (Int(supply.color), Int(supply.cells))))
    == [[(sky, 9), (sun, 6)], [(sun, 4)]]
}

test "a batch covers days without its color, but stops at the first that doesn't fit" {
  // 3,200 cells of sky take 100 ml.
  mixing = Mixing { bucket_ml: 350, keeps_days: 9 }
  job = Job { ..job_file.parse(example), sections_per_day: 1, mixing }
  survey = survey_with([[(sky, 3200)], [(sun, 1)], [(sky, 3200)], [(sky, 6400)], [(sky, 3200)]])
  expect schedule(job, survey).map(day => day.supplies[0].batch_size()) == [200, 10, 0, 300, 0]
}

test "paint ages on days off, and is thrown out on the crew's last night before it goes bad" {
  // The days are a Saturday, a Sunday and the next Saturday and Sunday, and each takes 100 ml.
  calendar = Calendar {
    start: Date { year: 2027, month: 5, day: 1 },
    weekdays: Set.of([:saturday, :sunday]),
    closed: Set(),
  }

  (keeps_days, mixed, thrown_out) = each(
    (0, [250, 250, 250, 250], [150, 150, 150, 150]),
    (1, [250, 0, 250, 0], [0, 50, 0, 50]),
    (6, [250, 0, 250, 0], [0, 50, 0, 50]),
    (7, [300, 0, 0, 250], [0, 0, 0, 150]),
    (8, [400, 0, 0, 0], [0, 0, 0, 0]),
  )
  mixing = Mixing { smallest_ml: 250, keeps_days }
  job = Job { ..job_file.parse(example), sections_per_day: 1, mixing, calendar }
  days = schedule(job, survey_with(List.filled(4, [(sky, 3200)])))
  expect days.map(day => day.supplies[0].batch_size()) == mixed
  expect days.map(day => day.thrown_out.sum(leftover => leftover.milliliters)) == thrown_out
}

test "a wall with nothing to paint takes no days" {
  expect schedule(job_file.parse(example), survey_with([])).is_empty()
}

// Makes up to 30 sections, in which some colors are rare. Round numbers of cells often use up
// what's kept, or fill the bucket, exactly.
fn any_sections(edit rng: random.Rng, color_count: Size) -> List<List<(Int, Int)>> {
  step = [1, 1600][rng.below(2)]
  var sections = List<List<(Int, Int)>>()
  for _ in 0..rng.below(31) {
    var patches = List<(Int, Int)>()
    for color in 0..color_count {
      if rng.below(1 + color) == 0 { patches.push((color, (1 + rng.below(8000)).round_up(step))) }
    }

    sections.push(patches)
  }

  sections
}

// Returns the example's job with these settings, as it would be written.
fn example_with(mixing: Mixing) -> Text { with_field(example, "mixing", json.encode(mixing)) }

test "each color is mixed, kept and thrown out as the plain rules say" (seed: u32) {
  var rng = random.new(seed)
  mixing = model.any_mixing(edit rng)
  colors = job_file.parse(example).colors
  if colors.any(color => plain_mixing.least_size(mixing, color.recipe, 1, 1) is none) {
    expect job_file.parse(example_with(mixing)) fails job_file.InvalidJob { .. }
    return
  }

  job = Job { ..job_file.parse(example_with(mixing)), sections_per_day: 1 + rng.below(3) }
  sections = any_sections(edit rng, job.colors.size)
  expect_plain_schedule(job, mixing, sections)

  calendar = model.any_calendar(edit rng)
  if plain_calendar.dates(calendar, sections.size.ceil_div(job.sections_per_day)) is none {
    expect schedule(Job { ..job, calendar }, survey_with(sections)) fails OutOfDates {}
  } else {
    expect_plain_schedule(Job { ..job, calendar }, mixing, sections)
  }
}

fn expect_plain_schedule(job: Job, mixing: Mixing, sections: [List<(Int, Int)>]) {
  days = schedule(job, survey_with(sections))
  for position, color in job.colors {
    // A coat of 64 cells takes a milliliter.
    needs = sections.chunks(job.sections_per_day).map(day => {
      cells = day.flatten().sum(((painted, count)) => if painted == position { count } else { 0 })
      (cells * color.coats).ceil_div(64)
    })

    entries = if job.calendar is some(calendar) {
      plain_mixing.dated_entries(mixing, color.recipe, needs, calendar)
    } else {
      plain_mixing.entries(mixing, color.recipe, needs)
    }

    for i, entry in entries { expect_day(days[i], position, entry) }
  }
}

fn expect_day(day: Day, color: Size, entry: Entry) {
  supplies = day.supplies.filter(supply => supply.color == color).map(supply => Entry {
    need: supply.need,
    kept: supply.kept,
    batches: supply.batches,
    size: supply.batch_size(),
    left: supply.left,
    thrown_out: entry.thrown_out,
  })

  expect supplies == [entry].filter(it => it.need > 0)
  expect day.thrown_out.filter(leftover => leftover.color == color)
    == [Leftover { color, milliliters: entry.thrown_out }].filter(it => it.milliliters > 0)
}
