// Runs the command while its grid's file is saved again.
import sim
import tasks
import server/scenarios { run_command, write_file }
import ../main { refused, with_example }

// Saves a second grid over the first, before each of a run's file operations in turn. The run has
// to answer for one of them, or else say that the file didn't stay as it was.
fn expect_no_mixture(first: [u8], second: [u8]) {
  with_example(() => {
    answers = [first, second].map(grid => run_command("job.json -", input: grid))
    var operation = 0
    loop {
      operation += 1
      write_file("design.pgm", first)
      (result, saved) = sim.pause_at_file_operation(
        operation,
        1m,
        () => run_command("job.json design.pgm"),
        _ => {
          _ = tasks.sleep(1s)
          write_file("design.pgm", second)
        },
      )

      if saved is none {
        expect operation > 1 and result == answers[0]
        break
      }

      expect answers.has(result)
        or result == refused(2, `"design.pgm": it has changed since it was read`)
        or (second.size < first.size and result == refused(2, `"design.pgm": it's busy`))
    }
  })
}

fn flat_grid(is_text: Bool, rows: Size, value: u8) -> List<u8> {
  if is_text {
    return concat(["P2 128 {rows} 255\n", "{value} ".repeat(128 * rows)])
  }

  concat(["P5 128 {rows} 255\n", List.filled(128 * rows, value)])
}

test "a grid that's saved again during a run doesn't give a plan for part of each" with scenarios {
  // The last is large enough to be shared out among the cores.
  (is_text, rows) = each((false, 128), (true, 64), (true, 520))
  expect_no_mixture(flat_grid(is_text, rows, 0), flat_grid(is_text, rows + each(0, -1, 1), 1))
}

test "a grid that's saved again during a run isn't blamed for a mistake" with scenarios {
  is_text = each(false, true)
  expect_no_mixture(flat_grid(is_text, 64, 0), flat_grid(not is_text, 128, 1))
}
