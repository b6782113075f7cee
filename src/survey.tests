import random
import ./coordinates { Span }
import ./job { Color, Job }
import ./job_file
import ./job_text { example }
import ./model

fn survey_of(job: Job, grid: [List<u8>], piece_size: Size = 1000) -> Survey {
  wall = Wall.new(job, grid[0].size, grid.size)
  var surveyor = Surveyor.new(wall)
  for cells in grid.flatten().chunks(piece_size) { surveyor.add_cells(wall, cells) }
  surveyor.finish(wall)
}

// Lists the x and y of each cell that gets paint, under its lift, bay and value.
fn plain_cells(job: Job, grid: [List<u8>]) -> Map<(Int, Int, u8), List<(Int, Int)>> {
  across = Axis { length: job.width, cells: grid[0].size }
  up = Axis { length: job.height, cells: grid.size }
  var cells = Map<(Int, Int, u8), List<(Int, Int)>>()
  for from_top, row in grid {
    y = grid.size - 1 - from_top
    for x, value in row {
      if model.is_window(job.outlines, across, up, x, y) { continue }
      bay = 1 + (2 * x + 1) * job.width / (2 * row.size * job.bay_width)
      lift = 1 + (2 * y + 1) * job.height / (2 * grid.size * job.lift_height)
      cells.get_or_insert((lift, bay, value), []).push((x, y))
    }
  }

  cells
}

fn span_of(positions: [Int]) -> Span {
  in_order = positions.sorted()
  Span { start: in_order[0], end: in_order[in_order.size - 1] + 1 }
}

fn expect_plain_survey(job: Job, grid: [List<u8>], piece_size: Size) {
  sections = survey_of(job, grid, piece_size).sections
  var unclaimed = plain_cells(job, grid)
  for section in sections {
    expect not section.patches.is_empty()
    for patch in section.patches {
      key = (Int(section.lift), Int(section.bay), job.colors[patch.color].value)
      cells = unclaimed.swap_remove(key) else panic("a patch is made up, or listed twice")
      columns = span_of(cells.map(cell => cell.0))
      rows = span_of(cells.map(cell => cell.1))
      expect patch.tally == Tally { cells: cells.size, columns, rows }
    }
  }

  expect unclaimed.is_empty()
  order = sections.map(section => (-section.lift, Int(section.bay)))
  expect order.is_sorted() and Set.of(order).size == order.size
}

test "any wall's survey matches a plain scan of its cells" (seed: u32, is_tall: Bool) {
  var rng = random.new(seed)
  job = model.any_job(edit rng)
  grid = if is_tall { model.any_tall_grid(edit rng, job) } else { model.any_grid(edit rng, job) }
  expect_plain_survey(job, grid, 1 + rng.below(5000))
}

test "a section can have all 256 colors" {
  plain_job = job_file.parse(example)
  colors = List.filled_by(256, i => Color { ..plain_job.colors[0], value: u8(255 - i) })
  job = Job { ..plain_job, bay_width: 8000, lift_height: 4000, colors }
  grid = List.filled_by(30, y => List.filled_by(130, x => u8((x + 7 * y) % 256)))
  expect survey_of(job, grid).sections[0].patches.size == 256
  expect_plain_survey(job, grid, 1000)
}

test "a value that no color has is refused, unless it's behind a window" {
  job = job_file.parse(example)
  var grid = List.filled(4, List.filled(8, u8(0)))
  grid[3][1] = 9  // The door is here.
  expect survey_of(job, grid).sections.size == 6

  grid[3][7] = 9
  expect survey_of(job, grid) fails UnknownColor { value: 9, bay: 3, lift: 1 }
}

test "a scaffold with far more sections than the grid has cells" {
  side = 10_000_000
  job = Job {
    ..job_file.parse(example),
    width: side,
    height: side,
    bay_width: 100,
    lift_height: 100,
  }

  sections = survey_of(job, List.filled(1000, List.filled(1, u8(0)))).sections
  expect sections.size == 1000
  expect (sections[0].lift, sections[0].bay) == (99_951, 50_001)
}
