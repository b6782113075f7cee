import random
import time { Date }
import ./axis { Axis }
import ./calendar { OutOfDates }
import ./job { Color, Mixing }
import ./mixing
import ./model
import ./order
import ./plain_calendar
import ./plain_report
import ./survey { Surveyor }
import ./wall { Wall }

// It's also compared with the plain version's.
fn printed_plan(job: Job, grid: [List<u8>]) -> Text {
  wall = Wall.new(job, grid[0].size, grid.size)
  var surveyor = Surveyor.new(wall), printed = List<u8>()
  surveyor.add_cells(wall, grid.flatten())
  survey = surveyor.finish(wall)
  days = mixing.schedule(job, survey)
  purchases = order.order_paint(job, days)
  write(job, survey, days, purchases, piece => printed.extend(piece))
  expect printed == plain_report.text(job, survey, days, purchases).bytes
  printed.into_text() else panic("a plan is text")
}

fn number(word: Str) -> Int {
  word.replace(",", "").to_int() else panic("expected a number")
}

// Counts each value's cells outside the windows, without regard to sections or days.
fn painted_cells(job: Job, grid: [List<u8>]) -> [Int; 256] {
  across = Axis { length: job.width, cells: grid[0].size }
  up = Axis { length: job.height, cells: grid.size }
  var cells = [0; 256]
  for y, row in grid.reversed() {
    for x, value in row {
      if not model.is_window(job.outlines, across, up, x, y) { cells[value] += 1 }
    }
  }

  cells
}

// The claims end where printing starts, so this reads the plan back as a volunteer would.
test "following the printed plan paints the whole wall and leaves the reserve" (seed: u32) {
  var rng = random.new(seed)
  job = model.any_job(edit rng)
  grid = model.any_grid(edit rng, job)

  var bought = Map<Text, Int>(), poured = Map<Text, Int>()
  var mixed = Map<Text, Int>(), placed = Map<Text, Int>()
  plan = printed_plan(job, grid)
  for line in plan.lines() {
    words = line.words().list()
    name = words.first() else continue
    if name.starts_with("stock") {
      bought[name] = number(words[1]) * number(words[2])
    } else if name.starts_with("color") and line.contains(" ml ") {
      for at in 4..words.size by 4 {
        poured.get_or_insert(words[at + 2], 0) += number(words[at])
        mixed.get_or_insert(name, 0) += number(words[at])
      }
    } else if name.starts_with("color") {
      placed.get_or_insert(name, 0) += number(words[1])
    }
  }

  cells = painted_cells(job, grid)
  cell_square_meters = F64(job.width * job.height) / 1e6 / F64(grid.size * grid[0].size)
  days = plan.lines().count(line => line.starts_with("DAY"))
  for color in job.colors {
    expect (placed.get(color.name) else 0) == cells[color.value]

    // Each day's batch may be rounded up by a milliliter for each part. The 1e-6 is for the floats.
    coated = F64(cells[color.value] * color.coats) * cell_square_meters
    liters = coated * (1.0 + F64(job.roughness_percent) / 100.0) / F64(job.square_meters_per_liter)
    extra = F64(mixed.get(color.name) else 0) - 1000.0 * liters
    expect -1e-6 <= extra <= F64(days * color.recipe.sum(ingredient => ingredient.parts))
  }

  for stock in job.stocks {
    hundredths_needed = (poured.get(stock.name) else 0) * (100 + job.reserve_percent)
    spare = 100 * (bought.get(stock.name) else panic("each stock is listed")) - hundredths_needed
    expect 0 <= spare < 100 * stock.can_milliliters
  }
}

test "a calendar only adds dates to a plan without `mixing`, or the job is refused" (seed: u32) {
  var rng = random.new(seed)
  job = model.any_job(edit rng)
  grid = model.any_grid(edit rng, job)
  calendar = model.any_calendar(edit rng)
  undated = printed_plan(job, grid)
  if plain_calendar.dates(calendar, undated.count("\nDAY ")) is none {
    expect printed_plan(Job { ..job, calendar }, grid) fails OutOfDates {}
    return
  }

  dated = printed_plan(Job { ..job, calendar }, grid)
  expect dated.lines().map(line => if line.starts_with("DAY") { line.cut(',').0 } else { line })
    == undated.lines()
}

// Makes settings with a bucket that's large enough for each of the job's recipes.
fn any_mixing_for(edit rng: random.Rng, job: Job) -> Mixing {
  var settings = model.any_mixing(edit rng)
  if edit settings.bucket_ml is some(bucket) {
    for color in job.colors {
      step = settings.step_ml * color.recipe.sum(ingredient => ingredient.parts)
      bucket = max(bucket, settings.smallest_ml.round_up(step))
    }
  }

  settings
}

data Tin { color: Text, milliliters: Int, mixed_on: Int }

// A crew that does what the plan's words say. It has its tins from the oldest to the newest. If the
// headings have dates, it goes by those.
data Crew { today: Int = 0, tins: List<Tin> = [], poured: Map<Text, Int> = Map() }

fn Crew.has(self, color: Str) -> Int {
  @tins.sum(tin => if tin.color == color { tin.milliliters } else { 0 })
}

// Follows a row of a mixing list, from its "Need" on.
fn Crew.mix_and_paint(edit self, job: Job, settings: Mixing, color: Color, words: [Str]) {
  (need, kept) = (number(words[0]), number(words[1]))
  (batches, rest) = if words[3] == "x" { (number(words[2]), words[4..]) } else { (1, words[2..]) }
  (size, left, pours) = (number(rest[0]), number(rest[1]), rest[2..])
  expect kept == @has(color.name) and (size == 0) == (kept >= need)
  if size > 0 {
    expect settings.smallest_ml <= size <= (settings.bucket_ml else size)
    expect pours.size == 4 * color.recipe.size - 1
    all_parts = color.recipe.sum(ingredient => ingredient.parts)
    for i, ingredient in color.recipe {
      (pour, stock) = (number(pours[4 * i]), pours[4 * i + 2])
      expect stock == job.stocks[ingredient.stock].name
      expect pour % settings.step_ml == 0 and pour * all_parts == size * ingredient.parts
      @poured.get_or_insert(stock, 0) += batches * pour
    }

    @tins.push(Tin { color: color.name, milliliters: batches * size, mixed_on: @today })
  }

  var unpainted = need
  for edit tin in @tins {
    if tin.color != color.name { continue }
    used = min(tin.milliliters, unpainted)
    tin.milliliters -= used
    unpainted -= used
  }

  @tins.retain(tin => tin.milliliters > 0)
  expect unpainted == 0 and left == @has(color.name)
}

test "a crew that follows the plan never runs out, or keeps paint for too long" (seed: u32) {
  var rng = random.new(seed), job = model.any_job(edit rng)
  settings = any_mixing_for(edit rng, job)
  job.mixing = settings
  grid = model.any_grid(edit rng, job)
  follow_plan(job, settings, grid)

  calendar = model.any_calendar(edit rng)
  if plain_calendar.dates(calendar, printed_plan(job, grid).count("\nDAY ")) is not none {
    follow_plan(Job { ..job, calendar }, settings, grid)
  }
}

fn follow_plan(job: Job, settings: Mixing, grid: [List<u8>]) {
  var crew = Crew {}, bought = Map<Text, Int>()
  for line in printed_plan(job, grid).lines() {
    words = line.words().list()
    first = words.first() else continue
    if first.starts_with("stock") {
      bought[first] = number(words[1]) * number(words[2])
    } else if first == "DAY" {
      crew.today = Date.parse(words[words.size - 1])?.day_number() else (crew.today + 1)
      expect crew.tins.all(tin => crew.today <= tin.mixed_on + settings.keeps_days)
    } else if first == "Throw" {
      for at in 3..words.size by 3 {
        name = words[at + 2].trim_suffix(",")
        expect number(words[at]) == crew.has(name)
        crew.tins.retain(tin => tin.color != name)
      }
    } else if line.contains(" ml ") or line.ends_with("nothing") {
      color = job.colors.first_where(color => color.name == first) else continue
      crew.mix_and_paint(job, settings, color, words[3..])
    }
  }

  expect crew.tins.is_empty()
  for stock in job.stocks {
    hundredths_needed = (crew.poured.get(stock.name) else 0) * (100 + job.reserve_percent)
    spare = 100 * (bought.get(stock.name) else panic("each stock is listed")) - hundredths_needed
    expect 0 <= spare < 100 * stock.can_milliliters
  }
}

test "names of any width line up, and so do large numbers" (seed: u32) {
  var rng = random.new(seed), job = model.any_job(edit rng)
  names = ["a", " b ", "crème", "e\u{301}", "青い空", "👩‍🎨", "\u{200b}", "long ".repeat(20)]
  for edit color in job.colors { color.name = names[rng.below(names.size)] }
  for edit stock in job.stocks { stock.name = names[rng.below(names.size)] }

  scale = [1, 10, 2000][rng.below(3)]
  (job.width, job.bay_width) = (job.width * scale, job.bay_width * scale)
  (job.height, job.lift_height) = (job.height * scale, job.lift_height * scale)
  grid = model.any_grid(edit rng, job)
  expect printed_plan(job, grid).starts_with("Wall: ")

  job.mixing = any_mixing_for(edit rng, job)
  expect printed_plan(job, grid).starts_with("Wall: ")
}

test "a plan with more tables than are laid out at once keeps them in order" {
  var rng = random.new(1)
  job = Job {
    ..model.any_job(edit rng),
    width: 2000,
    height: 400,
    bay_width: 100,
    lift_height: 100,
    outlines: [],
  }

  plan = printed_plan(job, List.filled(4, List.filled(20, job.colors[0].value)))
  expect plan.count("\nLift ") == 80 and 80 > 2 * parts_at_once
}
