// Runs the command on jobs that get a warning, or just miss one.
import random
import server/scenarios { CommandResult, run_command, start_command, write_file }
import ../axis { Axis }
import ../job_text {
  JobText, Number, cloud, example_gable, example_with_windows, outlines_text, sky,
}
import ../main { refused, run_job, with_example }
import ../model
import ../windows { Point }
import ./walls { cloudy_grid, door, plan_wall }

fn coarse(cells: Str) -> Text {
  "mural: warning: the grid is coarse, so the areas around windows may be wrong; use at least {cells} cells\n"
}

test "a coarse grid gets its plan, and a warning" with scenarios {
  plan = """
    Wall: 8 x 4 m, in 2 x 1 cells
    To paint: 16.00 m², in 1 section
    Windows: 16.00 m²

    CANS TO BUY, with a reserve of 10%
      Stock paint  Cans  Can (ml)  To mix (ml)  With reserve (ml)
      white           2     3,785        5,000              5,500
      blue            0       946            0                  0

    DAY 1 OF 1
      Mix       m²  Coats  Batch (ml)  Pour
      cloud  16.00      2       5,000  5,000 ml white

    Lift 2, bay 3: 6-8 m from the left, 2-4 m high
      Color  Cells     m²  From left (m)  Height (m)  Columns  Rows
      cloud      1  16.00  4-8            0-4         1-1      0-0

    """
  with_example(() => {
    vent = "[[1.9, 1.9], [2.1, 1.9], [2.1, 2.1], [1.9, 2.1]]"
    expect plan_wall(8, 4, vent, "P2 2 1 255 0 1")
      == CommandResult { stdout: plan, stderr: coarse("32 x 16") + short_order("16.00", "0.04") }
  })
}

test "a grid is coarse if there's an outline, and a cell is just over 0.25 m" with scenarios {
  plan = """
    Wall: 2.001 x 1 m, in 8 x 4 cells
    To paint: 1.63 m², in 1 section
    Windows: 0.38 m²

    CANS TO BUY, with a reserve of 10%
      Stock paint  Cans  Can (ml)  To mix (ml)  With reserve (ml)
      white           1     3,785          441                486
      blue            1       946           71                 79

    DAY 1 OF 1
      Mix      m²  Coats  Batch (ml)  Pour
      sky    1.13      2         355  284 ml white + 71 ml blue
      cloud  0.50      2         157  157 ml white

    Lift 1, bay 1: 0-2.001 m from the left, 0-1 m high
      Color  Cells    m²  From left (m)  Height (m)  Columns  Rows
      sky       18  1.13  0-2.001        0-1         0-7      0-3
      cloud      8  0.50  1-2.001        0.5-1       4-7      0-1

    """
  with_example(() => {
    grid = cloudy_grid(8, 4)
    expect plan_wall(2.001, 1, door, grid)
      == CommandResult { stdout: plan, stderr: coarse("9 x 4") }
    expect plan_wall(2, 1.001, door, grid).stderr == coarse("8 x 5")
    expect plan_wall(2, 1, door, grid).stderr == ""
    expect plan_wall(2000, 1000, "", grid).stderr == ""
    expect plan_wall(2000, 1000, door, grid).stderr == coarse("8000 x 4000") + no_cell(0)
  })
}

test "a run that fails gives no warning" with scenarios {
  with_example(() => {
    expect plan_wall(8, 2, door, "P2 2 1 255 0 7")
      == refused(1, "bad grid: no color has the value 7, in lift 1, bay 3")

    write_file("design.pgm", "P2 1 1 255 0")
    process = start_command("job.json design.pgm")
    process.close_output()
    expect process.wait_for_exit(1m) == 141 and process.stderr() == ""
  })
}

fn stretched(cells: Str, wall: Str) -> Text {
  "mural: warning: the design is stretched, from {cells} cells to {wall} m; is it on its side?\n"
}

test "a design on its side gets its plan, and a warning" with scenarios {
  plan = """
    Wall: 2 x 1 m, in 4 x 8 cells
    To paint: 2.00 m², in 1 section
    Windows: 0.00 m²

    CANS TO BUY, with a reserve of 10%
      Stock paint  Cans  Can (ml)  To mix (ml)  With reserve (ml)
      white           1     3,785          533                587
      blue            1       946           94                104

    DAY 1 OF 1
      Mix      m²  Coats  Batch (ml)  Pour
      sky    1.50      2         470  376 ml white + 94 ml blue
      cloud  0.50      2         157  157 ml white

    Lift 1, bay 1: 0-2 m from the left, 0-1 m high
      Color  Cells    m²  From left (m)  Height (m)  Columns  Rows
      sky       24  1.50  0-2            0-1         0-3      0-7
      cloud      8  0.50  1-2            0.5-1       2-3      0-3

    """
  with_example(() => {
    expect plan_wall(2, 1, "", cloudy_grid(4, 8))
      == CommandResult { stdout: plan, stderr: stretched("4 x 8", "2 x 1") }
  })
}

test "a design is stretched if a cell is just over 1.1 to 1, either way" with scenarios {
  plan = """
    Wall: 2.201 x 1 m, in 4 x 2 cells
    To paint: 2.20 m², in 1 section
    Windows: 0.00 m²

    CANS TO BUY, with a reserve of 10%
      Stock paint  Cans  Can (ml)  To mix (ml)  With reserve (ml)
      white           1     3,785          588                647
      blue            1       946          104                115

    DAY 1 OF 1
      Mix      m²  Coats  Batch (ml)  Pour
      sky    1.65      2         520  416 ml white + 104 ml blue
      cloud  0.55      2         172  172 ml white

    Lift 1, bay 1: 0-2.201 m from the left, 0-1 m high
      Color  Cells    m²  From left (m)  Height (m)  Columns  Rows
      sky        6  1.65  0-2.201        0-1         0-3      0-1
      cloud      2  0.55  1.1-2.201      0.5-1       2-3      0-0

    """
  with_example(() => {
    grid = cloudy_grid(4, 2)
    expect plan_wall(2.201, 1, "", grid)
      == CommandResult { stdout: plan, stderr: stretched("4 x 2", "2.201 x 1") }
    expect plan_wall(2.2, 1, "", grid).stderr == ""
    expect plan_wall(2, 1.1, "", grid).stderr == ""
    expect plan_wall(2, 1.101, "", grid).stderr == stretched("4 x 2", "2 x 1.101")
    expect plan_wall(1200.5, 0.05, "", cloudy_grid(1000, 2)).stderr
      == stretched("1000 x 2", "1200.5 x 0.05")
  })
}

test "a grid that's coarse and stretched gets both warnings, in that order" with scenarios {
  with_example(() => {
    result = run_command("job.json -", input: cloudy_grid(16, 32))
    expect result.exit_code == 0
    expect result.stderr == coarse("32 x 16") + stretched("16 x 32", "8 x 4")
  })
}

fn short_order(left_out: Str, windows: Str) -> Text {
  "mural: warning: the grid leaves out {left_out} m² for windows of {windows} m², so the order may be short; use a finer grid\n"
}

// Plans the example's design. `windows` is the inside of the job's list of outlines.
fn plan_example_with(windows: Str) -> CommandResult {
  write_file("windows.json", example_with_windows(windows))
  run_command("windows.json design.pgm")
}

test "windows that the grid makes too large get their plan, and a warning" with scenarios {
  var windows = List<Text>()
  for (left, right) in [(0.6, 1.4), (2.1, 2.9), (3.6, 4.4), (5.1, 5.9), (6.6, 7.4)] {
    for (sill, top) in [(0.35, 1.65), (2.35, 3.65)] {
      windows.push("[[{left}, {sill}], [{right}, {sill}], [{right}, {top}], [{left}, {top}]]")
    }
  }

  plan = """
    Wall: 8 x 4 m, in 32 x 16 cells
    To paint: 17.00 m², in 6 sections
    Windows: 15.00 m²

    CANS TO BUY, with a reserve of 10%
      Stock paint  Cans  Can (ml)  To mix (ml)  With reserve (ml)
      white           1     3,785        3,382              3,721
      blue            2       946        1,187              1,306
      yellow          1       946          798                878
      red             1       473           18                 20

    DAY 1 OF 2
      Mix      m²  Coats  Batch (ml)  Pour
      sky    7.75      2       2,425  1,940 ml white + 485 ml blue
      sun    0.38      3         180  162 ml yellow + 18 ml red
      cloud  0.38      2         118  118 ml white

    Lift 2, bay 1: 0-3 m from the left, 2-4 m high
      Color  Cells    m²  From left (m)  Height (m)  Columns  Rows
      sky       42  2.63  0-3            2-4         0-11     0-7
      cloud      6  0.38  1.5-2          2.75-3.5    6-7      2-4

    Lift 2, bay 2: 3-6 m from the left, 2-4 m high
      Color  Cells    m²  From left (m)  Height (m)  Columns  Rows
      sky       48  3.00  3-6            2-4         12-23    0-7

    Lift 2, bay 3: 6-8 m from the left, 2-4 m high
      Color  Cells    m²  From left (m)  Height (m)  Columns  Rows
      sky       34  2.13  6-8            2-4         24-31    0-7
      sun        6  0.38  6-6.5          2.5-3.5     24-25    2-5

    DAY 2 OF 2
      Mix     m²  Coats  Batch (ml)  Pour
      sky   4.44      2       1,390  1,112 ml white + 278 ml blue
      hill  4.06      2       1,272  636 ml yellow + 424 ml blue + 212 ml white

    Lift 1, bay 1: 0-3 m from the left, 0-2 m high
      Color  Cells    m²  From left (m)  Height (m)  Columns  Rows
      sky       30  1.88  0-3            0.5-2       0-11     8-13
      hill      18  1.13  0-3            0-0.75      0-11     13-15

    Lift 1, bay 2: 3-6 m from the left, 0-2 m high
      Color  Cells    m²  From left (m)  Height (m)  Columns  Rows
      sky       18  1.13  3-6            1.25-2      12-23    8-10
      hill      30  1.88  3-6            0-1.5       12-23    10-15

    Lift 1, bay 3: 6-8 m from the left, 0-2 m high
      Color  Cells    m²  From left (m)  Height (m)  Columns  Rows
      sky       23  1.44  6-8            0.5-2       24-31    8-13
      hill      17  1.06  6-8            0-1.25      24-31    11-15

    """
  with_example(() => {
    expect plan_example_with(windows.join(", "))
      == CommandResult { stdout: plan, stderr: short_order("15.00", "10.40") }
  })
}

test "an order may be short if the excess is just over 1% of what's painted" with scenarios {
  (top, warning) = each(("1.449", short_order("1.00", "0.95")), ("1.45", ""))
  windows = "[[[1, 0.5], [1, {top}], [2, {top}], [2, 0.5]]]"
  wall = JobText { width: 3, height: 2, bay_width: 3, lift_height: 2, windows }
  plan = """
    Wall: 3 x 2 m, in 12 x 8 cells
    To paint: 5.00 m², in 1 section
    Windows: 1.00 m²

    CANS TO BUY, with a reserve of 10%
      Stock paint  Cans  Can (ml)  To mix (ml)  With reserve (ml)
      white           1     1,000          800                880
      blue            1       500          200                220

    DAY 1 OF 1
      Mix    m²  Coats  Batch (ml)  Pour
      sky  5.00      2       1,000  800 ml white + 200 ml blue

    Lift 1, bay 1: 0-3 m from the left, 0-2 m high
      Color  Cells    m²  From left (m)  Height (m)  Columns  Rows
      sky       80  5.00  0-3            0-2         0-11     0-7

    """
  with_example(() => {
    expect run_job(wall, "P2 12 8 255 {"0 ".repeat(96)}")
      == CommandResult { stdout: plan, stderr: warning }
  })
}

fn no_cell(outline: Int) -> Text {
  "mural: warning: \"windows[{outline}]\" leaves out no cell; check its corners, or use a finer grid\n"
}

test "a door that's pasted twice or is only a line gets paint, and a warning" with scenarios {
  outline = each(
    "[[1, 0], [2, 0], [2, 2], [1, 2], [1, 0], [2, 0], [2, 2], [1, 2]]",
    "[[1, 0], [1.5, 1], [2, 2]]",
  )
  plan = """
    Wall: 8 x 4 m, in 32 x 16 cells
    To paint: 31.00 m², in 6 sections
    Windows: 1.00 m²

    CANS TO BUY, with a reserve of 10%
      Stock paint  Cans  Can (ml)  To mix (ml)  With reserve (ml)
      white           2     3,785        5,909              6,500
      blue            3       946        2,084              2,293
      yellow          3       946        1,872              2,060
      red             1       473           71                 79

    DAY 1 OF 2
      Mix       m²  Coats  Batch (ml)  Pour
      sky    12.06      2       3,770  3,016 ml white + 754 ml blue
      sun     1.50      3         710  639 ml yellow + 71 ml red
      cloud   1.44      2         450  450 ml white

    Lift 2, bay 1: 0-3 m from the left, 2-4 m high
      Color  Cells    m²  From left (m)  Height (m)  Columns  Rows
      sky       73  4.56  0-3            2-4         0-11     0-7
      cloud     23  1.44  0.5-2.75       2.75-3.5    2-10     2-4

    Lift 2, bay 2: 3-6 m from the left, 2-4 m high
      Color  Cells    m²  From left (m)  Height (m)  Columns  Rows
      sky       80  5.00  3-6            2-4         12-23    0-7

    Lift 2, bay 3: 6-8 m from the left, 2-4 m high
      Color  Cells    m²  From left (m)  Height (m)  Columns  Rows
      sky       40  2.50  6-8            2-4         24-31    0-7
      sun       24  1.50  6-7.5          2.25-3.75   24-29    1-6

    DAY 2 OF 2
      Mix     m²  Coats  Batch (ml)  Pour
      sky   8.13      2       2,540  2,032 ml white + 508 ml blue
      hill  7.88      2       2,466  1,233 ml yellow + 822 ml blue + 411 ml white

    Lift 1, bay 1: 0-3 m from the left, 0-2 m high
      Color  Cells    m²  From left (m)  Height (m)  Columns  Rows
      sky       63  3.94  0-3            0.5-2       0-11     8-13
      hill      33  2.06  0-3            0-1         0-11     12-15

    Lift 1, bay 2: 3-6 m from the left, 0-2 m high
      Color  Cells    m²  From left (m)  Height (m)  Columns  Rows
      sky       29  1.81  3-6            1.25-2      12-23    8-10
      hill      67  4.19  3-6            0-1.5       12-23    10-15

    Lift 1, bay 3: 6-8 m from the left, 0-2 m high
      Color  Cells    m²  From left (m)  Height (m)  Columns  Rows
      sky       38  2.38  6-8            0.5-2       24-31    8-13
      hill      26  1.63  6-8            0-1.25      24-31    11-15

    """
  with_example(() => {
    expect plan_example_with("{outline}, {example_gable}")
      == CommandResult { stdout: plan, stderr: no_cell(0) }
  })
}

test "each outline is taken alone, and only the first with no cell is named" with scenarios {
  between_centers = "[[1.4, 0.4], [1.6, 0.4], [1.6, 0.6], [1.4, 0.6]]"
  from_a_center = "[[1.375, 0.375], [1.6, 0.375], [1.6, 0.6], [1.375, 0.6]]"
  up_to_a_center = "[[1.4, 0.4], [1.625, 0.4], [1.625, 0.625], [1.4, 0.625]]"
  (windows, warning) = each(
    ("{door}, {door}, {from_a_center}", ""),
    ("{door}, {between_centers}, {between_centers}", no_cell(1)),
    ("{door}, [[1, 0], [2, 0], [2, 1], [1, 1]], {up_to_a_center}", no_cell(2)),
  )
  with_example(() => {
    expect plan_wall(2, 1, windows, cloudy_grid(8, 4)).stderr == warning
  })
}

test "all four warnings come in order, and the plan is still printed" with scenarios {
  vent = "[[1.9, 0.9], [2.1, 0.9], [2.1, 1.1], [1.9, 1.1]]"
  wall = JobText {
    width: 8,
    height: 2,
    bay_width: 4,
    lift_height: 2,
    sections_per_day: 2,
    colors: [sky(0), cloud(1)],
    windows: "[{vent}, {door}]",
  }

  plan = """
    Wall: 8 x 2 m, in 2 x 1 cells
    To paint: 8.00 m², in 1 section
    Windows: 8.00 m²

    CANS TO BUY, with a reserve of 10%
      Stock paint  Cans  Can (ml)  To mix (ml)  With reserve (ml)
      white           2     1,000        1,600              1,760
      blue            0       500            0                  0

    DAY 1 OF 1
      Mix      m²  Coats  Batch (ml)  Pour
      cloud  8.00      2       1,600  1,600 ml white

    Lift 1, bay 2: 4-8 m from the left, 0-2 m high
      Color  Cells    m²  From left (m)  Height (m)  Columns  Rows
      cloud      1  8.00  4-8            0-2         1-1      0-0

    """
  warnings =
    coarse("32 x 8") + stretched("2 x 1", "8 x 2") + short_order("8.00", "0.42") + no_cell(1)
  with_example(() => {
    expect run_job(wall, "P2 2 1 255 0 1") == CommandResult { stdout: plan, stderr: warnings }

    result = plan_wall(8, 2, "{vent}, {door}", "P2 2 1 255 0 1")
    expect result.exit_code == 0 and result.stderr == warnings
  })
}

data Facade { across: Axis, up: Axis, outlines: List<List<Point>> }

// On a short wall, many centers fall exactly on an edge or a corner.
fn any_facade(seed: u32) -> Facade {
  var rng = random.new(seed)
  longest = [12, 5000, 10_000_000][rng.below(3)]
  across = Axis { length: 1 + rng.below(longest), cells: 1 + rng.below(30) }
  up = Axis { length: 1 + rng.below(longest), cells: 1 + rng.below(12) }
  var outlines = model.any_outlines(edit rng, across.length, up.length)
  outlines.push(model.any_tangled_outline(edit rng, across.length, up.length))
  Facade { across, up, outlines: outlines.filter(corners => not model.crosses_itself(corners)) }
}

fn Facade.cells_inside(self, outlines: [List<Point>]) -> Int {
  var cells = 0
  for x in 0..@across.cells {
    for y in 0..@up.cells { cells += Int(model.is_window(outlines, @across, @up, x, y)) }
  }

  cells
}

// Plans it, and returns the warnings that have these words.
fn Facade.warnings_with(self, words: Str) -> Text {
  cells = List.filled_by(@across.cells * @up.cells, i => "{i % 2}")
  image = "P2 {@across.cells} {@up.cells} 1 {cells.join(" ")}"
  (width, height) = (Number.units(@across.length), Number.units(@up.length))
  result = plan_wall(width, height, outlines_text(@outlines), image)
  expect result.exit_code == 0
  result.stderr.lines().filter(line => line.contains(words)).map(line => "{line}\n").join("")
}

// Takes a fraction of square millimeters.
fn in_square_meters(numerator: i128, denominator: Int) -> Text {
  hundredths = Int((numerator + 5000 * denominator) / (10_000 * denominator))
  "{(hundredths / 100).with_commas()}.{(hundredths % 100).zero_pad(2)}"
}

test "a wall with over 1% more to paint than its plan has gets a warning" (seed: u32)
    with scenarios {
  facade = any_facade(seed)
  (across, up) = (facade.across, facade.up)
  hidden = facade.cells_inside(facade.outlines)
  (wall, cells) = (i128(across.length * up.length), across.cells * up.cells)
  glass = facade.outlines.sum(corners => model.doubled_area(corners))
  is_short = 100 * (2 * wall - glass) * cells > 101 * 2 * wall * (cells - hidden)
  warning = short_order(in_square_meters(wall * hidden, cells), in_square_meters(glass, 2))
  with_example(() => {
    expect facade.warnings_with("short") == if is_short { warning } else { "" }
  })
}

test "the first outline that has no cell's center gets a warning" (seed: u32) with scenarios {
  facade = any_facade(seed)
  first = facade.outlines.find_where(corners => facade.cells_inside([corners]) == 0)
  with_example(() => {
    expect facade.warnings_with("no cell")
      == if first is some(outline) { no_cell(outline) } else { "" }
  })
}
