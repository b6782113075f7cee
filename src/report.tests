import random
import ./axis { Axis }
import ./mixing
import ./model
import ./order
import ./plain_report
import ./survey { Surveyor }
import ./wall { Wall }

// It's also compared with the plain version's.
fn printed_plan(job: Job, grid: [List<u8>]) -> Text {
  wall = Wall.new(job, grid[0].size, grid.size)
  var surveyor = Surveyor.new(wall), printed = List<u8>()
  surveyor.add_cells(wall, grid.flatten())
  survey = surveyor.finish(wall)
  days = mixing.schedule(job, survey)
  purchases = order.order_paint(job, days)
  write(job, survey, days, purchases, piece => printed.extend(piece))
  expect printed == plain_report.text(job, survey, days, purchases).bytes
  printed.into_text() else panic("a plan is text")
}

fn number(word: Str) -> Int {
  word.replace(",", "").to_int() else panic("expected a number")
}

// Counts each value's cells outside the windows, without regard to sections or days.
fn painted_cells(job: Job, grid: [List<u8>]) -> [Int; 256] {
  across = Axis { length: job.width, cells: grid[0].size }
  up = Axis { length: job.height, cells: grid.size }
  var cells = [0; 256]
  for y, row in grid.reversed() {
    for x, value in row {
      if not model.is_window(job.outlines, across, up, x, y) { cells[value] += 1 }
    }
  }

  cells
}

// The claims end where printing starts, so this reads the plan back as a volunteer would.
test "following the printed plan paints the whole wall and leaves the reserve" (seed: u32) {
  var rng = random.new(seed)
  job = model.any_job(edit rng)
  grid = model.any_grid(edit rng, job)

  var bought = Map<Text, Int>(), poured = Map<Text, Int>()
  var mixed = Map<Text, Int>(), placed = Map<Text, Int>()
  plan = printed_plan(job, grid)
  for line in plan.lines() {
    words = line.words().list()
    name = words.first() else continue
    if name.starts_with("stock") {
      bought[name] = number(words[1]) * number(words[2])
    } else if name.starts_with("color") and line.contains(" ml ") {
      for at in 4..words.size by 4 {
        poured.get_or_insert(words[at + 2], 0) += number(words[at])
        mixed.get_or_insert(name, 0) += number(words[at])
      }
    } else if name.starts_with("color") {
      placed.get_or_insert(name, 0) += number(words[1])
    }
  }

  cells = painted_cells(job, grid)
  cell_square_meters = F64(job.width * job.height) / 1e6 / F64(grid.size * grid[0].size)
  days = plan.lines().count(line => line.starts_with("DAY"))
  for color in job.colors {
    expect (placed.get(color.name) else 0) == cells[color.value]

    // Each day's batch may be rounded up by a milliliter for each part. The 1e-6 is for the floats.
    coated = F64(cells[color.value] * color.coats) * cell_square_meters
    liters = coated * (1.0 + F64(job.roughness_percent) / 100.0) / F64(job.square_meters_per_liter)
    extra = F64(mixed.get(color.name) else 0) - 1000.0 * liters
    expect -1e-6 <= extra <= F64(days * color.recipe.sum(ingredient => ingredient.parts))
  }

  for stock in job.stocks {
    hundredths_needed = (poured.get(stock.name) else 0) * (100 + job.reserve_percent)
    spare = 100 * (bought.get(stock.name) else panic("each stock is listed")) - hundredths_needed
    expect 0 <= spare < 100 * stock.can_milliliters
  }
}

test "names of any width line up, and so do large numbers" (seed: u32) {
  var rng = random.new(seed), job = model.any_job(edit rng)
  names = ["a", " b ", "crème", "e\u{301}", "青い空", "👩‍🎨", "\u{200b}", "long ".repeat(20)]
  for edit color in job.colors { color.name = names[rng.below(names.size)] }
  for edit stock in job.stocks { stock.name = names[rng.below(names.size)] }

  scale = [1, 10, 2000][rng.below(3)]
  (job.width, job.bay_width) = (job.width * scale, job.bay_width * scale)
  (job.height, job.lift_height) = (job.height * scale, job.lift_height * scale)
  expect printed_plan(job, model.any_grid(edit rng, job)).starts_with("Wall: ")
}

test "a plan with more tables than are laid out at once keeps them in order" {
  var rng = random.new(1)
  job = Job {
    ..model.any_job(edit rng),
    width: 2000,
    height: 400,
    bay_width: 100,
    lift_height: 100,
    outlines: [],
  }

  plan = printed_plan(job, List.filled(4, List.filled(20, job.colors[0].value)))
  expect plan.count("\nLift ") == 80 and 80 > 2 * parts_at_once
}
