// These tests run the real main on a simulated machine. Those on one subject are in command/.
import server/scenarios { CommandResult, run_command, start_command, write_file }
import ./job_text {
  JobText, cloud, color, example, example_gable, example_with_windows, sky, with_field,
}

const example_design: Str = embed "../example/design.pgm"
const example_plan: Str = embed "../example/plan.txt"

pub fn with_example(scene: fn()) {
  files: List<(Str, [u8])> = [("job.json", example), ("design.pgm", example_design)]
  scenarios.run(main, autostart: false, files: files, scene)
}

// Runs the job, with the design on standard input.
pub fn run_job(job: JobText, design: [u8]) -> CommandResult {
  write_file("other.json", job.json())
  run_command("other.json -", input: design)
}

pub fn refused(exit_code: u8, message: Str) -> CommandResult {
  CommandResult { exit_code, stderr: "mural: {message}\n" }
}

test "plans the example, from a file or from standard input" with scenarios {
  with_example(() => {
    planned = CommandResult { stdout: example_plan }
    expect run_command("job.json design.pgm") == planned
    expect run_command("job.json -", input: example_design) == planned
  })
}

test "a binary grid gives the same plan" with scenarios {
  numbers = example_design.lines()[4..].join(" ")
  cells = numbers.words().map(word => u8(word.to_int() else panic("a cell is a number")))
  with_example(() => {
    expect run_command("job.json -", input: concat(["P5 32 16 255\n", cells]))
      == CommandResult { stdout: example_plan }
  })
}

test "a mistake in either input is explained, and no plan is printed" with scenarios {
  with_example(() => {
    write_file("bad.json", example.replace(`"red": 1`, `"rose": 1`))
    expect run_command("bad.json design.pgm")
      == refused(1, `bad job: the recipe for "sun" has "rose", which isn't a stock paint`)
    expect run_command("job.json -", input: "P2 2 1 9 0 7")
      == refused(1, "bad grid: no color has the value 7, in lift 2, bay 3")
    expect run_command("job.json -", input: example_design + "0")
      == refused(1, "bad grid: it has more cells than its header says")
    expect run_command("job.json -", input: example_design[..example_design.size - 2])
      == refused(1, "bad grid: it has fewer cells than its header says")
  })
}

test "a missing file or argument exits with 2" with scenarios {
  with_example(() => {
    expect run_command("job.json x") == refused(2, `"x": no such file or folder`)
    expect run_command("job.json").exit_code == 2
    expect run_command("--help").stdout.starts_with("usage: mural JOB GRID")
  })
}

test "a closed pipe ends the command quietly" with scenarios {
  with_example(() => {
    process = start_command("job.json design.pgm")
    process.close_output()
    expect process.wait_for_exit(1m) == 141
  })
}

test "the largest numbers that a job allows don't overflow" with scenarios {
  largest = JobText {
    width: 10_000,
    height: 10_000,
    roughness_percent: 1000,
    bay_width: 0.1,
    lift_height: 10_000,
    sections_per_day: Int.max_value(),
    square_meters_per_liter: 0.01,
    coats: 100,
    reserve_percent: 1000,
    stocks: [("white", 0.001)],
    colors: [color(0, "snow", `{ "white": 10000 }`)],
  }

  with_example(() => {
    plan = run_job(largest, "P2 1 1 1 0").stdout
    expect plan.contains("  white        121,000,000,000,000,000  ")

    in_drops = run_job(JobText { ..largest, mixing: `{ "bucket_ml": 1 }` }, "P2 1 1 1 0").stdout
    expect in_drops.contains("  white        121,000,000,000,000,000  ")
    expect in_drops.contains(" ml in 11,000,000,000,000,000 batches, with 0 ml thrown out\n")
    expect in_drops.contains("  11,000,000,000,000,000 x 1  ")
  })
}

pub fn all_window_job() -> Text {
  example_with_windows("[[0, 0], [8, 0], [8, 4], [0, 4]], {example_gable}")
}

test "a wall that's all window takes no paint and no days" with scenarios {
  with_example(() => {
    write_file("glass.json", all_window_job())
    expect run_command("glass.json design.pgm").stdout == """
      Wall: 8 x 4 m, in 32 x 16 cells
      To paint: 0.00 m², in 0 sections
      Windows: 32.00 m²

      CANS TO BUY, with a reserve of 10%
        Stock paint  Cans  Can (ml)  To mix (ml)  With reserve (ml)
        white           0     3,785            0                  0
        blue            0       946            0                  0
        yellow          0       946            0                  0
        red             0       473            0                  0

      """
  })
}

// Plans four sections of one cell each. `calendar` and `mixing` are JSON.
fn plan_dated(
  calendar: Str,
  sections_per_day: Int = 1,
  mixing: Str = "null",
  cells: Str = "0 0 2 0",
) -> CommandResult {
  colors = [sky(0), cloud(2)]
  wall = JobText { width: 4, height: 1, sections_per_day, colors, mixing, calendar }
  run_job(wall, "P2 4 1 255  {cells}")
}

test "a weekend crew's days skip the week and a closed Sunday" with scenarios {
  calendar = `{ "start": "2027-05-01", "weekdays": ["Sat", "Sun"], "closed": ["2027-05-09"] }`
  plan = """
    Wall: 4 x 1 m, in 4 x 1 cells
    To paint: 4.00 m², in 4 sections
    Windows: 0.00 m²

    CANS TO BUY, with a reserve of 10%
      Stock paint  Cans  Can (ml)  To mix (ml)  With reserve (ml)
      white           1     1,000          680                748
      blue            1       500          120                132

    DAY 1 OF 4, Sat 2027-05-01
      Mix    m²  Coats  Batch (ml)  Pour
      sky  1.00      2         200  160 ml white + 40 ml blue

    Lift 1, bay 1: 0-1 m from the left, 0-1 m high
      Color  Cells    m²  From left (m)  Height (m)  Columns  Rows
      sky        1  1.00  0-1            0-1         0-0      0-0

    DAY 2 OF 4, Sun 2027-05-02
      Mix    m²  Coats  Batch (ml)  Pour
      sky  1.00      2         200  160 ml white + 40 ml blue

    Lift 1, bay 2: 1-2 m from the left, 0-1 m high
      Color  Cells    m²  From left (m)  Height (m)  Columns  Rows
      sky        1  1.00  1-2            0-1         1-1      0-0

    DAY 3 OF 4, Sat 2027-05-08
      Mix      m²  Coats  Batch (ml)  Pour
      cloud  1.00      2         200  200 ml white

    Lift 1, bay 3: 2-3 m from the left, 0-1 m high
      Color  Cells    m²  From left (m)  Height (m)  Columns  Rows
      cloud      1  1.00  2-3            0-1         2-2      0-0

    DAY 4 OF 4, Sat 2027-05-15
      Mix    m²  Coats  Batch (ml)  Pour
      sky  1.00      2         200  160 ml white + 40 ml blue

    Lift 1, bay 4: 3-4 m from the left, 0-1 m high
      Color  Cells    m²  From left (m)  Height (m)  Columns  Rows
      sky        1  1.00  3-4            0-1         3-3      0-0

    """
  with_example(() => {
    expect plan_dated(calendar) == CommandResult { stdout: plan }
  })
}

test "a crew with no weekdays listed comes every day, even a leap day" with scenarios {
  calendar = `{ "start": "2028-02-27" }`
  plan = """
    Wall: 4 x 1 m, in 4 x 1 cells
    To paint: 4.00 m², in 4 sections
    Windows: 0.00 m²

    CANS TO BUY, with a reserve of 10%
      Stock paint  Cans  Can (ml)  To mix (ml)  With reserve (ml)
      white           1     1,000          680                748
      blue            1       500          120                132

    DAY 1 OF 4, Sun 2028-02-27
      Mix    m²  Coats  Batch (ml)  Pour
      sky  1.00      2         200  160 ml white + 40 ml blue

    Lift 1, bay 1: 0-1 m from the left, 0-1 m high
      Color  Cells    m²  From left (m)  Height (m)  Columns  Rows
      sky        1  1.00  0-1            0-1         0-0      0-0

    DAY 2 OF 4, Mon 2028-02-28
      Mix    m²  Coats  Batch (ml)  Pour
      sky  1.00      2         200  160 ml white + 40 ml blue

    Lift 1, bay 2: 1-2 m from the left, 0-1 m high
      Color  Cells    m²  From left (m)  Height (m)  Columns  Rows
      sky        1  1.00  1-2            0-1         1-1      0-0

    DAY 3 OF 4, Tue 2028-02-29
      Mix      m²  Coats  Batch (ml)  Pour
      cloud  1.00      2         200  200 ml white

    Lift 1, bay 3: 2-3 m from the left, 0-1 m high
      Color  Cells    m²  From left (m)  Height (m)  Columns  Rows
      cloud      1  1.00  2-3            0-1         2-2      0-0

    DAY 4 OF 4, Wed 2028-03-01
      Mix    m²  Coats  Batch (ml)  Pour
      sky  1.00      2         200  160 ml white + 40 ml blue

    Lift 1, bay 4: 3-4 m from the left, 0-1 m high
      Color  Cells    m²  From left (m)  Height (m)  Columns  Rows
      sky        1  1.00  3-4            0-1         3-3      0-0

    """
  with_example(() => {
    expect plan_dated(calendar) == CommandResult { stdout: plan }
  })
}

test "closed dates may repeat, be in any order or be days off anyway" with scenarios {
  calendar = """
    \{
      "start": "2027-12-28", "weekdays": ["Fri", "Mon", "Fri"],
      "closed": ["2028-01-07", "2027-12-31", "2027-01-04", "2028-01-05", "2027-12-31"]
    }
    """
  plan = """
    Wall: 4 x 1 m, in 4 x 1 cells
    To paint: 4.00 m², in 4 sections
    Windows: 0.00 m²

    CANS TO BUY, with a reserve of 10%
      Stock paint  Cans  Can (ml)  To mix (ml)  With reserve (ml)
      white           1     1,000          680                748
      blue            1       500          120                132

    DAY 1 OF 2, Mon 2028-01-03
      Mix      m²  Coats  Batch (ml)  Pour
      sky    2.00      2         400  320 ml white + 80 ml blue
      cloud  1.00      2         200  200 ml white

    Lift 1, bay 1: 0-1 m from the left, 0-1 m high
      Color  Cells    m²  From left (m)  Height (m)  Columns  Rows
      sky        1  1.00  0-1            0-1         0-0      0-0

    Lift 1, bay 2: 1-2 m from the left, 0-1 m high
      Color  Cells    m²  From left (m)  Height (m)  Columns  Rows
      sky        1  1.00  1-2            0-1         1-1      0-0

    Lift 1, bay 3: 2-3 m from the left, 0-1 m high
      Color  Cells    m²  From left (m)  Height (m)  Columns  Rows
      cloud      1  1.00  2-3            0-1         2-2      0-0

    DAY 2 OF 2, Mon 2028-01-10
      Mix    m²  Coats  Batch (ml)  Pour
      sky  1.00      2         200  160 ml white + 40 ml blue

    Lift 1, bay 4: 3-4 m from the left, 0-1 m high
      Color  Cells    m²  From left (m)  Height (m)  Columns  Rows
      sky        1  1.00  3-4            0-1         3-3      0-0

    """
  with_example(() => {
    expect plan_dated(calendar, sections_per_day: 3) == CommandResult { stdout: plan }
  })
}

test "paint is kept as before when the dates follow one another" with scenarios {
  calendar = `{ "start": "2100-02-27", "closed": [] }`
  mixing = `{ "step_ml": 10, "smallest_ml": 250, "keeps_days": 1 }`
  plan = """
    Wall: 4 x 1 m, in 4 x 1 cells
    To paint: 4.00 m², in 4 sections
    Windows: 0.00 m²
    To mix: 900 ml in 3 batches, with 100 ml thrown out

    CANS TO BUY, with a reserve of 10%
      Stock paint  Cans  Can (ml)  To mix (ml)  With reserve (ml)
      white           1     1,000          770                847
      blue            1       500          130                143

    DAY 1 OF 4, Sat 2100-02-27
      Mix    m²  Coats  Need (ml)  Kept (ml)  Batch (ml)  Left (ml)  Pour
      sky  1.00      2        200          0         400        200  320 ml white + 80 ml blue

    Lift 1, bay 1: 0-1 m from the left, 0-1 m high
      Color  Cells    m²  From left (m)  Height (m)  Columns  Rows
      sky        1  1.00  0-1            0-1         0-0      0-0

    DAY 2 OF 4, Sun 2100-02-28
      Mix    m²  Coats  Need (ml)  Kept (ml)  Batch (ml)  Left (ml)  Pour
      sky  1.00      2        200        200           0          0  nothing

    Lift 1, bay 2: 1-2 m from the left, 0-1 m high
      Color  Cells    m²  From left (m)  Height (m)  Columns  Rows
      sky        1  1.00  1-2            0-1         1-1      0-0

    DAY 3 OF 4, Mon 2100-03-01
      Mix      m²  Coats  Need (ml)  Kept (ml)  Batch (ml)  Left (ml)  Pour
      cloud  1.00      2        200          0         250         50  250 ml white

    Lift 1, bay 3: 2-3 m from the left, 0-1 m high
      Color  Cells    m²  From left (m)  Height (m)  Columns  Rows
      cloud      1  1.00  2-3            0-1         2-2      0-0

    DAY 4 OF 4, Tue 2100-03-02
      Mix    m²  Coats  Need (ml)  Kept (ml)  Batch (ml)  Left (ml)  Pour
      sky  1.00      2        200          0         250         50  200 ml white + 50 ml blue
      Throw out tonight: 50 ml sky, 50 ml cloud

    Lift 1, bay 4: 3-4 m from the left, 0-1 m high
      Color  Cells    m²  From left (m)  Height (m)  Columns  Rows
      sky        1  1.00  3-4            0-1         3-3      0-0

    """
  with_example(() => {
    expect plan_dated(calendar, mixing: mixing) == CommandResult { stdout: plan }
  })
}

test "paint ages on days off" with scenarios {
  calendar = `{ "start": "2027-05-02", "weekdays": ["Sat", "Sun"] }`
  mixing = `{ "step_ml": 10, "smallest_ml": 500, "keeps_days": 2 }`
  plan = """
    Wall: 4 x 1 m, in 4 x 1 cells
    To paint: 4.00 m², in 4 sections
    Windows: 0.00 m²
    To mix: 1,500 ml in 3 batches, with 700 ml thrown out

    CANS TO BUY, with a reserve of 10%
      Stock paint  Cans  Can (ml)  To mix (ml)  With reserve (ml)
      white           2     1,000        1,200              1,320
      blue            1       500          300                330

    DAY 1 OF 4, Sun 2027-05-02
      Mix    m²  Coats  Need (ml)  Kept (ml)  Batch (ml)  Left (ml)  Pour
      sky  1.00      2        200          0         500        300  400 ml white + 100 ml blue
      Throw out tonight: 300 ml sky

    Lift 1, bay 1: 0-1 m from the left, 0-1 m high
      Color  Cells    m²  From left (m)  Height (m)  Columns  Rows
      sky        1  1.00  0-1            0-1         0-0      0-0

    DAY 2 OF 4, Sat 2027-05-08
      Mix    m²  Coats  Need (ml)  Kept (ml)  Batch (ml)  Left (ml)  Pour
      sky  1.00      2        200          0         500        300  400 ml white + 100 ml blue

    Lift 1, bay 2: 1-2 m from the left, 0-1 m high
      Color  Cells    m²  From left (m)  Height (m)  Columns  Rows
      sky        1  1.00  1-2            0-1         1-1      0-0

    DAY 3 OF 4, Sun 2027-05-09
      Mix    m²  Coats  Need (ml)  Kept (ml)  Batch (ml)  Left (ml)  Pour
      sky  1.00      2        200        300           0        100  nothing
      Throw out tonight: 100 ml sky

    Lift 1, bay 3: 2-3 m from the left, 0-1 m high
      Color  Cells    m²  From left (m)  Height (m)  Columns  Rows
      sky        1  1.00  2-3            0-1         2-2      0-0

    DAY 4 OF 4, Sat 2027-05-15
      Mix    m²  Coats  Need (ml)  Kept (ml)  Batch (ml)  Left (ml)  Pour
      sky  1.00      2        200          0         500        300  400 ml white + 100 ml blue
      Throw out tonight: 300 ml sky

    Lift 1, bay 4: 3-4 m from the left, 0-1 m high
      Color  Cells    m²  From left (m)  Height (m)  Columns  Rows
      sky        1  1.00  3-4            0-1         3-3      0-0

    """
  with_example(() => {
    expect plan_dated(calendar, mixing: mixing, cells: "0 0 0 0") == CommandResult { stdout: plan }
  })
}

test "the last day may be 9999-12-31, and no later" with scenarios {
  calendar = `{ "start": "9999-12-30" }`
  plan = """
    Wall: 4 x 1 m, in 4 x 1 cells
    To paint: 4.00 m², in 4 sections
    Windows: 0.00 m²

    CANS TO BUY, with a reserve of 10%
      Stock paint  Cans  Can (ml)  To mix (ml)  With reserve (ml)
      white           1     1,000          680                748
      blue            1       500          120                132

    DAY 1 OF 2, Thu 9999-12-30
      Mix    m²  Coats  Batch (ml)  Pour
      sky  2.00      2         400  320 ml white + 80 ml blue

    Lift 1, bay 1: 0-1 m from the left, 0-1 m high
      Color  Cells    m²  From left (m)  Height (m)  Columns  Rows
      sky        1  1.00  0-1            0-1         0-0      0-0

    Lift 1, bay 2: 1-2 m from the left, 0-1 m high
      Color  Cells    m²  From left (m)  Height (m)  Columns  Rows
      sky        1  1.00  1-2            0-1         1-1      0-0

    DAY 2 OF 2, Fri 9999-12-31
      Mix      m²  Coats  Batch (ml)  Pour
      sky    1.00      2         200  160 ml white + 40 ml blue
      cloud  1.00      2         200  200 ml white

    Lift 1, bay 3: 2-3 m from the left, 0-1 m high
      Color  Cells    m²  From left (m)  Height (m)  Columns  Rows
      cloud      1  1.00  2-3            0-1         2-2      0-0

    Lift 1, bay 4: 3-4 m from the left, 0-1 m high
      Color  Cells    m²  From left (m)  Height (m)  Columns  Rows
      sky        1  1.00  3-4            0-1         3-3      0-0

    """
  with_example(() => {
    expect plan_dated(calendar, sections_per_day: 2) == CommandResult { stdout: plan }
    expect plan_dated(calendar) == refused(1, "bad job: the last day falls after 9999-12-31")
  })
}

test "a mistake in the calendar is refused, naming the field" with scenarios {
  with_example(() => {
    expect plan_dated(`{ "start": "2027-02-29" }`)
      == refused(1, `bad job: "calendar.start": must be a date, such as 2026-01-02`)
    expect plan_dated(`{ "start": "2027-05-01", "weekdays": [] }`)
      == refused(1, `bad job: "calendar.weekdays": needs at least one weekday`)
  })
}

test "a wall that's all window needs no dates, even if there are none to be had" with scenarios {
  calendar = `{ "start": "9999-12-31", "closed": ["9999-12-31"] }`
  with_example(() => {
    write_file("glass.json", all_window_job())
    write_file("dated.json", with_field(all_window_job(), "calendar", calendar))
    expect run_command("dated.json design.pgm")
      == CommandResult { stdout: run_command("glass.json design.pgm").stdout }
  })
}
