// These tests run the real main on a simulated machine. Those on one subject are in command/.
import server/scenarios { CommandResult, run_command, start_command, write_file }
import ./job_text { JobText, cloud, color, example, example_gable, example_with_windows, sea, sky }

const example_design: Str = embed "../example/design.pgm"
const example_plan: Str = embed "../example/plan.txt"

pub fn with_example(scene: fn()) {
  files: List<(Str, [u8])> = [("job.json", example), ("design.pgm", example_design)]
  scenarios.run(main, autostart: false, files: files, scene)
}

// Runs the job, with the design on standard input.
pub fn run_job(job: JobText, design: [u8]) -> CommandResult {
  write_file("other.json", job.json())
  run_command("other.json -", input: design)
}

pub fn refused(exit_code: u8, message: Str) -> CommandResult {
  CommandResult { exit_code, stderr: "mural: {message}\n" }
}

test "plans the example, from a file or from standard input" with scenarios {
  with_example(() => {
    planned = CommandResult { stdout: example_plan }
    expect run_command("job.json design.pgm") == planned
    expect run_command("job.json -", input: example_design) == planned
  })
}

test "a binary grid gives the same plan as a text one" with scenarios {
  numbers = example_design.lines()[4..].join(" ")
  cells = numbers.words().map(word => u8(word.to_int() else panic("a cell is a number")))
  with_example(() => {
    expect run_command("job.json -", input: concat(["P5 32 16 255\n", cells]))
      == CommandResult { stdout: example_plan }
  })
}

test "a binary grid's cells may be the bytes of a newline, a space or a #" with scenarios {
  wall = JobText { width: 2, height: 1, bay_width: 2, colors: [cloud('#'), sky('\n'), sea(' ')] }
  plan = """
    Wall: 2 x 1 m, in 4 x 2 cells
    To paint: 2.00 m², in 1 section
    Windows: 0.00 m²

    CANS TO BUY, with a reserve of 10%
      Stock paint  Cans  Can (ml)  To mix (ml)  With reserve (ml)
      white           1     1,000          270                297
      blue            1       500          130                143

    DAY 1 OF 1
      Mix      m²  Coats  Batch (ml)  Pour
      cloud  0.25      2          50  50 ml white
      sky    1.00      2         200  160 ml white + 40 ml blue
      sea    0.75      2         150  90 ml blue + 60 ml white

    Lift 1, bay 1: 0-2 m from the left, 0-1 m high
      Color  Cells    m²  From left (m)  Height (m)  Columns  Rows
      cloud      1  0.25  1-1.5          0.5-1       2-2      0-0
      sky        4  1.00  0-2            0-1         0-3      0-1
      sea        3  0.75  0-1            0-1         0-1      0-1

    """
  with_example(() => {
    expect run_job(wall, "P5\n# a sketch\n4 2\n255\n\n #\n  \n\n") == CommandResult { stdout: plan }
  })
}

test "a mistake in either input is explained, and no plan is printed" with scenarios {
  with_example(() => {
    write_file("bad.json", example.replace(`"red": 1`, `"rose": 1`))
    expect run_command("bad.json design.pgm")
      == refused(1, `bad job: the recipe for "sun" has "rose", which isn't a stock paint`)
    expect run_command("job.json -", input: "P2 2 1 9 0 7")
      == refused(1, "bad grid: no color has the value 7, in lift 2, bay 3")
    expect run_command("job.json -", input: example_design + "0")
      == refused(1, "bad grid: it has more cells than its header says")
    expect run_command("job.json -", input: example_design[..example_design.size - 2])
      == refused(1, "bad grid: it has fewer cells than its header says")
  })
}

test "a missing file or argument exits with 2" with scenarios {
  with_example(() => {
    expect run_command("job.json x") == refused(2, `"x": no such file or folder`)
    expect run_command("job.json").exit_code == 2
    expect run_command("--help").stdout.starts_with("usage: mural JOB GRID")
  })
}

test "a mistake in the job is reported before a grid that's missing" with scenarios {
  wall = JobText { width: 2, height: 1, bay_width: 2 }

  // The bucket is too small for sky, which comes before the crossed outline.
  mistaken = JobText {
    ..wall,
    colors: [cloud(1), sky(0)],
    windows: "[[[0.5, 0], [1, 0], [0.5, 0.75], [1, 0.75]]]",
    mixing: `{ "step_ml": 250, "bucket_ml": 1000 }`,
  }

  with_example(() => {
    write_file("job.json", mistaken.json())
    expect run_command("job.json missing.pgm")
      == refused(1, `bad job: the least batch of "sky" is 1,250 ml, which doesn't fit the bucket`)

    write_file("job.json", wall.json())
    expect run_command("job.json missing.pgm")
      == refused(2, `"missing.pgm": no such file or folder`)
  })
}

test "a closed pipe ends the command quietly" with scenarios {
  with_example(() => {
    process = start_command("job.json design.pgm")
    process.close_output()
    expect process.wait_for_exit(1m) == 141
  })
}

test "the largest numbers that a job allows don't overflow" with scenarios {
  largest = JobText {
    width: 10_000,
    height: 10_000,
    roughness_percent: 1000,
    bay_width: 0.1,
    lift_height: 10_000,
    sections_per_day: Int.max_value(),
    square_meters_per_liter: 0.01,
    coats: 100,
    reserve_percent: 1000,
    stocks: [("white", 0.001)],
    colors: [color(0, "snow", `{ "white": 10000 }`)],
  }

  with_example(() => {
    plan = run_job(largest, "P2 1 1 1 0").stdout
    expect plan.contains("  white        121,000,000,000,000,000  ")

    in_drops = run_job(JobText { ..largest, mixing: `{ "bucket_ml": 1 }` }, "P2 1 1 1 0").stdout
    expect in_drops.contains("  white        121,000,000,000,000,000  ")
    expect in_drops.contains(" ml in 11,000,000,000,000,000 batches, with 0 ml thrown out\n")
    expect in_drops.contains("  11,000,000,000,000,000 x 1  ")
  })
}

pub fn all_window_job() -> Text {
  example_with_windows("[[0, 0], [8, 0], [8, 4], [0, 4]], {example_gable}")
}

test "a wall that's all window takes no paint and no days" with scenarios {
  with_example(() => {
    write_file("glass.json", all_window_job())
    expect run_command("glass.json design.pgm").stdout == """
      Wall: 8 x 4 m, in 32 x 16 cells
      To paint: 0.00 m², in 0 sections
      Windows: 32.00 m²

      CANS TO BUY, with a reserve of 10%
        Stock paint  Cans  Can (ml)  To mix (ml)  With reserve (ml)
        white           0     3,785            0                  0
        blue            0       946            0                  0
        yellow          0       946            0                  0
        red             0       473            0                  0

      """
  })
}

test "the last bay and the top lift are smaller, and a door hides a whole section" with scenarios {
  wall = JobText {
    width: 1.5,
    height: 0.75,
    bay_width: 0.625,
    lift_height: 0.5,
    sections_per_day: 2,
    stocks: [("white", 1), ("red", 0.25), ("blue", 0.5)],
    colors: [sky(0), cloud(1)],
    windows: "[[[0, 0], [0.5, 0], [0.5, 0.5], [0, 0.5]]]",
  }

  plan = """
    Wall: 1.5 x 0.75 m, in 6 x 3 cells
    To paint: 0.88 m², in 5 sections
    Windows: 0.25 m²

    CANS TO BUY, with a reserve of 10%
      Stock paint  Cans  Can (ml)  To mix (ml)  With reserve (ml)
      white           1     1,000          150                165
      red             0       250            0                  0
      blue            1       500           28                 31

    DAY 1 OF 3
      Mix      m²  Coats  Batch (ml)  Pour
      sky    0.19      2          40  32 ml white + 8 ml blue
      cloud  0.13      2          25  25 ml white

    Lift 2, bay 1: 0-0.625 m from the left, 0.5-0.75 m high
      Color  Cells    m²  From left (m)  Height (m)  Columns  Rows
      sky        1  0.06  0-0.25         0.5-0.75    0-0      0-0
      cloud      1  0.06  0.25-0.5       0.5-0.75    1-1      0-0

    Lift 2, bay 2: 0.625-1.25 m from the left, 0.5-0.75 m high
      Color  Cells    m²  From left (m)  Height (m)  Columns  Rows
      sky        2  0.13  0.75-1.25      0.5-0.75    3-4      0-0
      cloud      1  0.06  0.5-0.75       0.5-0.75    2-2      0-0

    DAY 2 OF 3
      Mix      m²  Coats  Batch (ml)  Pour
      sky    0.38      2          75  60 ml white + 15 ml blue
      cloud  0.06      2          13  13 ml white

    Lift 2, bay 3: 1.25-1.5 m from the left, 0.5-0.75 m high
      Color  Cells    m²  From left (m)  Height (m)  Columns  Rows
      sky        1  0.06  1.25-1.5       0.5-0.75    5-5      0-0

    Lift 1, bay 2: 0.625-1.25 m from the left, 0-0.5 m high
      Color  Cells    m²  From left (m)  Height (m)  Columns  Rows
      sky        5  0.31  0.5-1.25       0-0.5       2-4      1-2
      cloud      1  0.06  1-1.25         0.25-0.5    4-4      1-1

    DAY 3 OF 3
      Mix    m²  Coats  Batch (ml)  Pour
      sky  0.13      2          25  20 ml white + 5 ml blue

    Lift 1, bay 3: 1.25-1.5 m from the left, 0-0.5 m high
      Color  Cells    m²  From left (m)  Height (m)  Columns  Rows
      sky        2  0.13  1.25-1.5       0-0.5       5-5      1-2

    """
  with_example(() => {
    write_file("job.json", wall.json())
    write_file("design.pgm", "P2\n6 3\n255\n0 1 1 0 0 0\n9 9 0 0 1 0\n9 200 0 0 0 0\n")
    expect run_command("job.json design.pgm") == CommandResult { stdout: plan }
  })
}

test "wide names, combining accents and large numbers line up" with scenarios {
  wall = JobText {
    width: 200,
    height: 100,
    bay_width: 100,
    lift_height: 100,
    sections_per_day: 2,
    stocks: [("チタニウムホワイト", 3.785), ("bleu fonce\u{301}", 18.927)],
    colors: [
      color(0, "青い空", `{ "チタニウムホワイト": 4, "bleu fonce\u0301": 1 }`),
      color(1, "cre\u{300}me", `{ "チタニウムホワイト": 1 }`, coats: 3),
    ],
  }

  plan = """
    Wall: 200 x 100 m, in 4 x 2 cells
    To paint: 20,000.00 m², in 2 sections
    Windows: 0.00 m²

    CANS TO BUY, with a reserve of 10%
      Stock paint          Cans  Can (ml)  To mix (ml)  With reserve (ml)
      チタニウムホワイト  1,236     3,785    4,250,000          4,675,000
      bleu fonce\u{301}             30    18,927      500,000            550,000

    DAY 1 OF 1
      Mix            m²  Coats  Batch (ml)  Pour
      青い空  12,500.00      2   2,500,000  2,000,000 ml チタニウムホワイト + 500,000 ml bleu fonce\u{301}
      cre\u{300}me    7,500.00      3   2,250,000  2,250,000 ml チタニウムホワイト

    Lift 1, bay 1: 0-100 m from the left, 0-100 m high
      Color   Cells         m²  From left (m)  Height (m)  Columns  Rows
      青い空      4  10,000.00  0-100          0-100       0-1      0-1

    Lift 1, bay 2: 100-200 m from the left, 0-100 m high
      Color   Cells        m²  From left (m)  Height (m)  Columns  Rows
      青い空      1  2,500.00  100-150        0-50        2-2      1-1
      cre\u{300}me       3  7,500.00  100-200        0-100       2-3      0-1

    """
  with_example(() => {
    expect run_job(wall, "P2 4 2 255  0 0 1 1  0 0 0 1") == CommandResult { stdout: plan }
  })
}
