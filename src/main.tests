// These tests run the real main on a simulated machine. Those on one subject are in command/.
import server/scenarios { CommandResult, run_command, start_command, write_file }
import ./job_text { JobText, color, example, example_gable, example_with_windows }

const example_design: Str = embed "../example/design.pgm"
const example_plan: Str = embed "../example/plan.txt"

pub fn with_example(scene: fn()) {
  files: List<(Str, [u8])> = [("job.json", example), ("design.pgm", example_design)]
  scenarios.run(main, autostart: false, files: files, scene)
}

// Runs the job, with the design on standard input.
pub fn run_job(job: JobText, design: [u8]) -> CommandResult {
  write_file("other.json", job.json())
  run_command("other.json -", input: design)
}

pub fn refused(exit_code: u8, message: Str) -> CommandResult {
  CommandResult { exit_code, stderr: "mural: {message}\n" }
}

test "plans the example, from a file or from standard input" with scenarios {
  with_example(() => {
    planned = CommandResult { stdout: example_plan }
    expect run_command("job.json design.pgm") == planned
    expect run_command("job.json -", input: example_design) == planned
  })
}

test "a binary grid gives the same plan as a text one" with scenarios {
  numbers = example_design.lines()[4..].join(" ")
  cells = numbers.words().map(word => u8(word.to_int() else panic("a cell is a number")))
  with_example(() => {
    expect run_command("job.json -", input: concat(["P5 32 16 255\n", cells]))
      == CommandResult { stdout: example_plan }
  })
}

test "a mistake in either input is explained, and no plan is printed" with scenarios {
  with_example(() => {
    write_file("bad.json", example.replace(`"red": 1`, `"rose": 1`))
    expect run_command("bad.json design.pgm")
      == refused(1, `bad job: the recipe for "sun" has "rose", which isn't a stock paint`)
    expect run_command("job.json -", input: "P2 2 1 9 0 7")
      == refused(1, "bad grid: no color has the value 7, in lift 2, bay 3")
    expect run_command("job.json -", input: example_design + "0")
      == refused(1, "bad grid: it has more cells than its header says")
    expect run_command("job.json -", input: example_design[..example_design.size - 2])
      == refused(1, "bad grid: it has fewer cells than its header says")
  })
}

test "a missing file or argument exits with 2" with scenarios {
  with_example(() => {
    expect run_command("job.json x") == refused(2, `"x": no such file or folder`)
    expect run_command("job.json").exit_code == 2
    expect run_command("--help").stdout.starts_with("usage: mural JOB GRID")
  })
}

test "a closed pipe ends the command quietly" with scenarios {
  with_example(() => {
    process = start_command("job.json design.pgm")
    process.close_output()
    expect process.wait_for_exit(1m) == 141
  })
}

test "the largest numbers that a job allows don't overflow" with scenarios {
  largest = JobText {
    width: 10_000,
    height: 10_000,
    roughness_percent: 1000,
    bay_width: 0.1,
    lift_height: 10_000,
    sections_per_day: Int.max_value(),
    square_meters_per_liter: 0.01,
    coats: 100,
    reserve_percent: 1000,
    stocks: [("white", 0.001)],
    colors: [color(0, "snow", `{ "white": 10000 }`)],
  }

  with_example(() => {
    plan = run_job(largest, "P2 1 1 1 0").stdout
    expect plan.contains("  white        121,000,000,000,000,000  ")

    in_drops = run_job(JobText { ..largest, mixing: `{ "bucket_ml": 1 }` }, "P2 1 1 1 0").stdout
    expect in_drops.contains("  white        121,000,000,000,000,000  ")
    expect in_drops.contains(" ml in 11,000,000,000,000,000 batches, with 0 ml thrown out\n")
    expect in_drops.contains("  11,000,000,000,000,000 x 1  ")
  })
}

pub fn all_window_job() -> Text {
  example_with_windows("[[0, 0], [8, 0], [8, 4], [0, 4]], {example_gable}")
}

test "a wall that's all window takes no paint and no days" with scenarios {
  with_example(() => {
    write_file("glass.json", all_window_job())
    expect run_command("glass.json design.pgm").stdout == """
      Wall: 8 x 4 m, in 32 x 16 cells
      To paint: 0.00 m², in 0 sections
      Windows: 32.00 m²

      CANS TO BUY, with a reserve of 10%
        Stock paint  Cans  Can (ml)  To mix (ml)  With reserve (ml)
        white           0     3,785            0                  0
        blue            0       946            0                  0
        yellow          0       946            0                  0
        red             0       473            0                  0

      """
  })
}
