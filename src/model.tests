// Slow and obvious versions of the program's rules, which call none of its code, and random inputs
// to compare them on.
import random
import time { Date }
import ./axis { Axis }
import ./calendar { Calendar, Weekday }
import ./job { Color, Coverage, Ingredient, Job, Mixing, Stock }
import ./windows { Point }

// Whether the cell's center is inside an outline: a ray from it to the right crosses an odd number
// of that outline's edges. All lengths are scaled to make the center's whole.
pub fn is_window(outlines: [List<Point>], across: Axis, up: Axis, x: Int, y: Int) -> Bool {
  center_x = i128(2 * x + 1) * across.length
  center_y = i128(2 * y + 1) * up.length
  outlines.any(corners => {
    var is_inside = false, previous = corners[corners.size - 1]
    for corner in corners {
      (x0, y0) = (i128(previous.x) * 2 * across.cells, i128(previous.y) * 2 * up.cells)
      (x1, y1) = (i128(corner.x) * 2 * across.cells, i128(corner.y) * 2 * up.cells)
      turn = (x1 - x0) * (center_y - y0) - (y1 - y0) * (center_x - x0)
      if (y0 <= center_y < y1 and turn > 0) or (y1 <= center_y < y0 and turn < 0) {
        is_inside = not is_inside
      }

      previous = corner
    }

    is_inside
  })
}

// Whether two edges meet at a single point that's an end of neither. For each pair, it solves for
// how far along each edge their lines meet, as a fraction of `whole`.
pub fn crosses_itself(corners: [Point]) -> Bool {
  for i, a in corners {
    for j, c in corners {
      (b, d) = (corners[(i + 1) % corners.size], corners[(j + 1) % corners.size])
      whole = (b.x - a.x) * (d.y - c.y) - (b.y - a.y) * (d.x - c.x)
      along_first = (c.x - a.x) * (d.y - c.y) - (c.y - a.y) * (d.x - c.x)
      along_second = (c.x - a.x) * (b.y - a.y) - (c.y - a.y) * (b.x - a.x)
      if 0 < along_first < whole and 0 < along_second < whole { return true }
    }
  }

  false
}

// Twice the outline's area, from the trapezoid between each edge and the ground.
pub fn doubled_area(corners: [Point]) -> Int {
  var total = 0, previous = corners[corners.size - 1]
  for corner in corners {
    total += (corner.x - previous.x) * (corner.y + previous.y)
    previous = corner
  }

  total.abs()
}

pub fn outline(corners: [(Int, Int)]) -> List<Point> { corners.map(((x, y)) => Point { x, y }) }

// Makes an outline on a small lattice, so that it often touches itself, repeats a corner or runs
// back along an edge. Only its last corner may make it cross itself, so a crossing is easy to miss.
pub fn any_tangled_outline(edit rng: random.Rng, width: Int, height: Int) -> List<Point> {
  steps = 2 + rng.below(7)
  var corners = List<Point>()
  for tries_left in reverse 0..3 + rng.below(60) {
    corner = Point {
      x: rng.below(steps + 1) * (width / steps),
      y: rng.below(steps + 1) * (height / steps),
    }

    corners.push(corner)
    if tries_left > 0 and crosses_itself(corners) { _ = corners.pop() }
  }

  corners
}

// Makes up to three outlines, which may overlap or cross themselves. Many of their sides are
// upright.
pub fn any_outlines(edit rng: random.Rng, width: Int, height: Int) -> List<List<Point>> {
  var outlines = List<List<Point>>()
  for _ in 0..rng.below(4) {
    var corners = List<Point>()
    for _ in 0..3 + rng.below(4) {
      x = if corners.last() is some(last) and rng.below(2) == 0 {
        last.x
      } else {
        rng.below(width + 1)
      }

      corners.push(Point { x, y: rng.below(height + 1) })
    }

    outlines.push(corners)
  }

  outlines
}

// Makes a job of up to 5 bays and 4 lifts, whose colors have values that are far apart.
pub fn any_job(edit rng: random.Rng) -> Job {
  var stocks = List<Stock>(), colors = List<Color>()
  for i in 0..1 + rng.below(4) {
    stocks.push(Stock { name: "stock{i}", can_milliliters: 1 + rng.below(4000) })
  }

  for i in 0..1 + rng.below(12) {
    var recipe = List<Ingredient>()
    for stock in rng.below(stocks.size)..stocks.size {
      recipe.push(Ingredient { stock, parts: 1 + rng.below(20) })
    }

    colors.push(Color {
      value: u8(255 - 23 * i),
      name: "color{i}",
      coats: 1 + rng.below(3),
      recipe,
    })
  }

  // With round lengths, centers often fall on the lines between sections.
  step = if rng.below(2) == 0 { 500 } else { 1 }
  width = (1 + rng.below(5000)).round_up(step)
  height = (1 + rng.below(4000)).round_up(step)
  Job {
    width,
    height,
    roughness_percent: rng.below(60),
    bay_width: (1000 + rng.below(2000)).round_up(step),
    lift_height: (1000 + rng.below(2000)).round_up(step),
    sections_per_day: 1 + rng.below(5),
    square_meters_per_liter: Coverage.units(1 + rng.below(1500)),
    reserve_percent: rng.below(30),
    outlines: any_outlines(edit rng, width, height),
    stocks,
    colors,
    mixing: none,
    calendar: none,
  }
}

// Makes settings whose bucket, if they have one, may be too small for some recipes.
pub fn any_mixing(edit rng: random.Rng) -> Mixing {
  Mixing {
    step_ml: [1, 2, 5, 6, 10, 25][rng.below(6)],
    smallest_ml: if rng.below(2) == 0 { 1 } else { 1 + rng.below(400) },
    bucket_ml: if rng.below(4) == 0 { none } else { 50 * (1 + rng.below(16)) - rng.below(2) },
    keeps_days: [0, 1, 2, 3, 7, 365][rng.below(6)],
  }
}

// Makes a calendar whose closed dates are near its start, on either side. One in eight starts in
// the last week of 9999, so its dates may run out.
pub fn any_calendar(edit rng: random.Rng) -> Calendar {
  year = [2000, 2027, 2028, 2099, 2100, 2400, 2000 + rng.below(7999), 9999][rng.below(8)]
  start = if year == 9999 {
    Date { year, month: 12, day: 31 - rng.below(7) }
  } else {
    Date { year, month: 1 + rng.below(12), day: 1 + rng.below(28) }
  }

  var weekdays = Set<Weekday>(), closed = Set<Date>()
  for _ in 0..1 + rng.below(12) { weekdays.add(Weekday.all[rng.below(7)]) }
  for _ in 0..rng.below(20) {
    if start.plus_days(rng.below(40) - 5) is some(date) and date.year >= 2000 { closed.add(date) }
  }

  Calendar { start, weekdays, closed }
}

// Makes the rows of a grid, from the top down, out of runs of the job's colors.
pub fn any_grid(edit rng: random.Rng, job: Job) -> List<List<u8>> {
  columns = 1 + rng.below(if rng.below(2) == 0 { 6 } else { 200 })
  longest_run = 1 + rng.below(2) * 50
  var grid = List<List<u8>>()
  for _ in 0..1 + rng.below(10) {
    var row = List<u8>()
    while row.size < columns {
      row.grow_by(1 + rng.below(longest_run), job.colors[rng.below(job.colors.size)].value)
    }

    row.truncate(columns)
    grid.push(row)
  }

  grid
}

// Makes a grid that's large enough for tiles. Each row is the one above, with a stretch repainted
// in one color or dithered.
pub fn any_tall_grid(edit rng: random.Rng, job: Job) -> List<List<u8>> {
  var grid = List<List<u8>>(), row = List.filled(60 + rng.below(100), job.colors[0].value)
  for _ in 0..16 + rng.below(80) {
    start = rng.below(row.size)
    first_color = rng.below(job.colors.size)
    colors = 1 + rng.below(2) * 3
    for x in start..start + rng.below(row.size - start + 1) {
      row[x] = job.colors[(first_color + rng.below(colors)) % job.colors.size].value
    }

    grid.push(row)
  }

  grid
}
