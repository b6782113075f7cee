// These tests run the real main on a simulated machine.
import sim
import tasks
import server/scenarios { CommandResult, run_command, start_command, write_file }

const example_job: Str = embed "../example/job.json"
const example_design: Str = embed "../example/design.pgm"
const example_plan: Str = embed "../example/plan.txt"

fn with_example(scene: fn()) {
  files: List<(Str, [u8])> = [("job.json", example_job), ("design.pgm", example_design)]
  scenarios.run(main, autostart: false, files: files, scene)
}

fn refused(exit_code: u8, message: Str) -> CommandResult {
  CommandResult { exit_code, stderr: "mural: {message}\n" }
}

test "plans the example, from a file or from standard input" with scenarios {
  with_example(() => {
    planned = CommandResult { stdout: example_plan }
    expect run_command("job.json design.pgm") == planned
    expect run_command("job.json -", input: example_design) == planned
  })
}

test "a binary grid gives the same plan" with scenarios {
  numbers = example_design.lines()[4..].join(" ")
  cells = numbers.words().map(word => u8(word.to_int() else panic("a cell is a number")))
  with_example(() => {
    expect run_command("job.json -", input: concat(["P5 32 16 255\n", cells]))
      == CommandResult { stdout: example_plan }
  })
}

test "a mistake in either input is explained, and no plan is printed" with scenarios {
  with_example(() => {
    write_file("bad.json", example_job.replace(`"red": 1`, `"rose": 1`))
    expect run_command("bad.json design.pgm")
      == refused(1, `bad job: the recipe for "sun" has "rose", which isn't a stock paint`)
    expect run_command("job.json -", input: "P2 2 1 9 0 7")
      == refused(1, "bad grid: no color has the value 7, in lift 2, bay 3")
    expect run_command("job.json -", input: example_design + "0")
      == refused(1, "bad grid: it has more cells than its header says")
    expect run_command("job.json -", input: example_design[..example_design.size - 2])
      == refused(1, "bad grid: it has fewer cells than its header says")
  })
}

test "a missing file or argument exits with 2" with scenarios {
  with_example(() => {
    expect run_command("job.json x") == refused(2, `"x": no such file or folder`)
    expect run_command("job.json").exit_code == 2
    expect run_command("--help").stdout.starts_with("usage: mural JOB GRID")
  })
}

test "a closed pipe ends the command quietly" with scenarios {
  with_example(() => {
    process = start_command("job.json design.pgm")
    process.close_output()
    expect process.wait_for_exit(1m) == 141
  })
}

test "the largest numbers that a job allows don't overflow" with scenarios {
  largest = """
    \{
      "wall": \{ "width": 10000, "height": 10000, "roughness_percent": 1000 },
      "scaffold": \{ "bay_width": 0.1, "lift_height": 10000, "sections_per_day": 9223372036854775807 },
      "paint": \{ "square_meters_per_liter": 0.01, "coats": 100, "reserve_percent": 1000 },
      "stocks": [\{ "name": "white", "can_liters": 0.001 }],
      "colors": [\{ "value": 0, "name": "snow", "recipe": \{ "white": 10000 } }]
    }
    """
  with_example(() => {
    write_file("largest.json", largest)
    plan = run_command("largest.json -", input: "P2 1 1 1 0").stdout
    expect plan.contains("  white        121,000,000,000,000,000  ")
  })
}

test "a wall that's all window takes no paint and no days" with scenarios {
  with_example(() => {
    write_file(
      "glass.json",
      example_job.replace("[1, 0], [2, 0], [2, 2], [1, 2]", "[0, 0], [8, 0], [8, 4], [0, 4]"),
    )
    expect run_command("glass.json design.pgm").stdout == """
      Wall: 8 x 4 m, in 32 x 16 cells
      To paint: 0.00 m², in 0 sections
      Windows: 32.00 m²

      CANS TO BUY, with a reserve of 10%
        Stock paint  Cans  Can (ml)  To mix (ml)  With reserve (ml)
        white           0     3,785            0                  0
        blue            0       946            0                  0
        yellow          0       946            0                  0
        red             0       473            0                  0

      """
  })
}

// Saves a second grid over the first, before each of a run's file operations in turn. The run has
// to answer for one of them, or else say that the file didn't stay as it was.
fn expect_no_mixture(first: [u8], second: [u8]) {
  with_example(() => {
    answers = [first, second].map(grid => run_command("job.json -", input: grid))
    var operation = 0
    loop {
      operation += 1
      write_file("design.pgm", first)
      (result, saved) = sim.pause_at_file_operation(
        operation,
        1m,
        () => run_command("job.json design.pgm"),
        _ => {
          _ = tasks.sleep(1s)
          write_file("design.pgm", second)
        },
      )

      if saved is none {
        expect operation > 1 and result == answers[0]
        break
      }

      expect answers.has(result)
        or result == refused(2, `"design.pgm": it has changed since it was read`)
        or (second.size < first.size and result == refused(2, `"design.pgm": it's busy`))
    }
  })
}

fn flat_grid(is_text: Bool, rows: Size, value: u8) -> List<u8> {
  if is_text {
    return concat(["P2 128 {rows} 255\n", "{value} ".repeat(128 * rows)])
  }

  concat(["P5 128 {rows} 255\n", List.filled(128 * rows, value)])
}

test "a grid that's saved again during a run doesn't give a plan for part of each" with scenarios {
  // The last is large enough to be shared out among the cores.
  (is_text, rows) = each((false, 128), (true, 64), (true, 520))
  expect_no_mixture(flat_grid(is_text, rows, 0), flat_grid(is_text, rows + each(0, -1, 1), 1))
}

test "a grid that's saved again during a run isn't blamed for a mistake" with scenarios {
  is_text = each(false, true)
  expect_no_mixture(flat_grid(is_text, 64, 0), flat_grid(not is_text, 128, 1))
}
