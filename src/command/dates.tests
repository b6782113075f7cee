// Runs the command on jobs with `calendar`.
import server/scenarios { CommandResult, run_command, write_file }
import ../job_text { JobText, cloud, sky, with_field }
import ../main { all_window_job, refused, run_job, with_example }

// Plans four sections of one cell each. `calendar` and `mixing` are JSON.
fn plan_dated(
  calendar: Str,
  sections_per_day: Int = 1,
  mixing: Str = "null",
  cells: Str = "0 0 2 0",
) -> CommandResult {
  colors = [sky(0), cloud(2)]
  wall = JobText { width: 4, height: 1, sections_per_day, colors, mixing, calendar }
  run_job(wall, "P2 4 1 255  {cells}")
}

test "a weekend crew's days skip the week and a closed Sunday" with scenarios {
  calendar = `{ "start": "2027-05-01", "weekdays": ["Sat", "Sun"], "closed": ["2027-05-09"] }`
  plan = """
    Wall: 4 x 1 m, in 4 x 1 cells
    To paint: 4.00 m², in 4 sections
    Windows: 0.00 m²

    CANS TO BUY, with a reserve of 10%
      Stock paint  Cans  Can (ml)  To mix (ml)  With reserve (ml)
      white           1     1,000          680                748
      blue            1       500          120                132

    DAY 1 OF 4, Sat 2027-05-01
      Mix    m²  Coats  Batch (ml)  Pour
      sky  1.00      2         200  160 ml white + 40 ml blue

    Lift 1, bay 1: 0-1 m from the left, 0-1 m high
      Color  Cells    m²  From left (m)  Height (m)  Columns  Rows
      sky        1  1.00  0-1            0-1         0-0      0-0

    DAY 2 OF 4, Sun 2027-05-02
      Mix    m²  Coats  Batch (ml)  Pour
      sky  1.00      2         200  160 ml white + 40 ml blue

    Lift 1, bay 2: 1-2 m from the left, 0-1 m high
      Color  Cells    m²  From left (m)  Height (m)  Columns  Rows
      sky        1  1.00  1-2            0-1         1-1      0-0

    DAY 3 OF 4, Sat 2027-05-08
      Mix      m²  Coats  Batch (ml)  Pour
      cloud  1.00      2         200  200 ml white

    Lift 1, bay 3: 2-3 m from the left, 0-1 m high
      Color  Cells    m²  From left (m)  Height (m)  Columns  Rows
      cloud      1  1.00  2-3            0-1         2-2      0-0

    DAY 4 OF 4, Sat 2027-05-15
      Mix    m²  Coats  Batch (ml)  Pour
      sky  1.00      2         200  160 ml white + 40 ml blue

    Lift 1, bay 4: 3-4 m from the left, 0-1 m high
      Color  Cells    m²  From left (m)  Height (m)  Columns  Rows
      sky        1  1.00  3-4            0-1         3-3      0-0

    """
  with_example(() => {
    expect plan_dated(calendar) == CommandResult { stdout: plan }
  })
}

test "a crew with no weekdays listed comes every day, even a leap day" with scenarios {
  calendar = `{ "start": "2028-02-27" }`
  plan = """
    Wall: 4 x 1 m, in 4 x 1 cells
    To paint: 4.00 m², in 4 sections
    Windows: 0.00 m²

    CANS TO BUY, with a reserve of 10%
      Stock paint  Cans  Can (ml)  To mix (ml)  With reserve (ml)
      white           1     1,000          680                748
      blue            1       500          120                132

    DAY 1 OF 4, Sun 2028-02-27
      Mix    m²  Coats  Batch (ml)  Pour
      sky  1.00      2         200  160 ml white + 40 ml blue

    Lift 1, bay 1: 0-1 m from the left, 0-1 m high
      Color  Cells    m²  From left (m)  Height (m)  Columns  Rows
      sky        1  1.00  0-1            0-1         0-0      0-0

    DAY 2 OF 4, Mon 2028-02-28
      Mix    m²  Coats  Batch (ml)  Pour
      sky  1.00      2         200  160 ml white + 40 ml blue

    Lift 1, bay 2: 1-2 m from the left, 0-1 m high
      Color  Cells    m²  From left (m)  Height (m)  Columns  Rows
      sky        1  1.00  1-2            0-1         1-1      0-0

    DAY 3 OF 4, Tue 2028-02-29
      Mix      m²  Coats  Batch (ml)  Pour
      cloud  1.00      2         200  200 ml white

    Lift 1, bay 3: 2-3 m from the left, 0-1 m high
      Color  Cells    m²  From left (m)  Height (m)  Columns  Rows
      cloud      1  1.00  2-3            0-1         2-2      0-0

    DAY 4 OF 4, Wed 2028-03-01
      Mix    m²  Coats  Batch (ml)  Pour
      sky  1.00      2         200  160 ml white + 40 ml blue

    Lift 1, bay 4: 3-4 m from the left, 0-1 m high
      Color  Cells    m²  From left (m)  Height (m)  Columns  Rows
      sky        1  1.00  3-4            0-1         3-3      0-0

    """
  with_example(() => {
    expect plan_dated(calendar) == CommandResult { stdout: plan }
  })
}

test "closed dates may repeat, be in any order or be days off anyway" with scenarios {
  calendar = """
    \{
      "start": "2027-12-28", "weekdays": ["Fri", "Mon", "Fri"],
      "closed": ["2028-01-07", "2027-12-31", "2027-01-04", "2028-01-05", "2027-12-31"]
    }
    """
  plan = """
    Wall: 4 x 1 m, in 4 x 1 cells
    To paint: 4.00 m², in 4 sections
    Windows: 0.00 m²

    CANS TO BUY, with a reserve of 10%
      Stock paint  Cans  Can (ml)  To mix (ml)  With reserve (ml)
      white           1     1,000          680                748
      blue            1       500          120                132

    DAY 1 OF 2, Mon 2028-01-03
      Mix      m²  Coats  Batch (ml)  Pour
      sky    2.00      2         400  320 ml white + 80 ml blue
      cloud  1.00      2         200  200 ml white

    Lift 1, bay 1: 0-1 m from the left, 0-1 m high
      Color  Cells    m²  From left (m)  Height (m)  Columns  Rows
      sky        1  1.00  0-1            0-1         0-0      0-0

    Lift 1, bay 2: 1-2 m from the left, 0-1 m high
      Color  Cells    m²  From left (m)  Height (m)  Columns  Rows
      sky        1  1.00  1-2            0-1         1-1      0-0

    Lift 1, bay 3: 2-3 m from the left, 0-1 m high
      Color  Cells    m²  From left (m)  Height (m)  Columns  Rows
      cloud      1  1.00  2-3            0-1         2-2      0-0

    DAY 2 OF 2, Mon 2028-01-10
      Mix    m²  Coats  Batch (ml)  Pour
      sky  1.00      2         200  160 ml white + 40 ml blue

    Lift 1, bay 4: 3-4 m from the left, 0-1 m high
      Color  Cells    m²  From left (m)  Height (m)  Columns  Rows
      sky        1  1.00  3-4            0-1         3-3      0-0

    """
  with_example(() => {
    expect plan_dated(calendar, sections_per_day: 3) == CommandResult { stdout: plan }
  })
}

test "paint keeps for the next day when no day off comes between" with scenarios {
  calendar = `{ "start": "2100-02-27", "closed": [] }`
  mixing = `{ "step_ml": 10, "smallest_ml": 250, "keeps_days": 1 }`
  plan = """
    Wall: 4 x 1 m, in 4 x 1 cells
    To paint: 4.00 m², in 4 sections
    Windows: 0.00 m²
    To mix: 900 ml in 3 batches, with 100 ml thrown out

    CANS TO BUY, with a reserve of 10%
      Stock paint  Cans  Can (ml)  To mix (ml)  With reserve (ml)
      white           1     1,000          770                847
      blue            1       500          130                143

    DAY 1 OF 4, Sat 2100-02-27
      Mix    m²  Coats  Need (ml)  Kept (ml)  Batch (ml)  Left (ml)  Pour
      sky  1.00      2        200          0         400        200  320 ml white + 80 ml blue

    Lift 1, bay 1: 0-1 m from the left, 0-1 m high
      Color  Cells    m²  From left (m)  Height (m)  Columns  Rows
      sky        1  1.00  0-1            0-1         0-0      0-0

    DAY 2 OF 4, Sun 2100-02-28
      Mix    m²  Coats  Need (ml)  Kept (ml)  Batch (ml)  Left (ml)  Pour
      sky  1.00      2        200        200           0          0  nothing

    Lift 1, bay 2: 1-2 m from the left, 0-1 m high
      Color  Cells    m²  From left (m)  Height (m)  Columns  Rows
      sky        1  1.00  1-2            0-1         1-1      0-0

    DAY 3 OF 4, Mon 2100-03-01
      Mix      m²  Coats  Need (ml)  Kept (ml)  Batch (ml)  Left (ml)  Pour
      cloud  1.00      2        200          0         250         50  250 ml white

    Lift 1, bay 3: 2-3 m from the left, 0-1 m high
      Color  Cells    m²  From left (m)  Height (m)  Columns  Rows
      cloud      1  1.00  2-3            0-1         2-2      0-0

    DAY 4 OF 4, Tue 2100-03-02
      Mix    m²  Coats  Need (ml)  Kept (ml)  Batch (ml)  Left (ml)  Pour
      sky  1.00      2        200          0         250         50  200 ml white + 50 ml blue
      Throw out tonight: 50 ml sky, 50 ml cloud

    Lift 1, bay 4: 3-4 m from the left, 0-1 m high
      Color  Cells    m²  From left (m)  Height (m)  Columns  Rows
      sky        1  1.00  3-4            0-1         3-3      0-0

    """
  with_example(() => {
    expect plan_dated(calendar, mixing: mixing) == CommandResult { stdout: plan }
  })
}

test "paint ages on days off" with scenarios {
  calendar = `{ "start": "2027-05-02", "weekdays": ["Sat", "Sun"] }`
  mixing = `{ "step_ml": 10, "smallest_ml": 500, "keeps_days": 2 }`
  plan = """
    Wall: 4 x 1 m, in 4 x 1 cells
    To paint: 4.00 m², in 4 sections
    Windows: 0.00 m²
    To mix: 1,500 ml in 3 batches, with 700 ml thrown out

    CANS TO BUY, with a reserve of 10%
      Stock paint  Cans  Can (ml)  To mix (ml)  With reserve (ml)
      white           2     1,000        1,200              1,320
      blue            1       500          300                330

    DAY 1 OF 4, Sun 2027-05-02
      Mix    m²  Coats  Need (ml)  Kept (ml)  Batch (ml)  Left (ml)  Pour
      sky  1.00      2        200          0         500        300  400 ml white + 100 ml blue
      Throw out tonight: 300 ml sky

    Lift 1, bay 1: 0-1 m from the left, 0-1 m high
      Color  Cells    m²  From left (m)  Height (m)  Columns  Rows
      sky        1  1.00  0-1            0-1         0-0      0-0

    DAY 2 OF 4, Sat 2027-05-08
      Mix    m²  Coats  Need (ml)  Kept (ml)  Batch (ml)  Left (ml)  Pour
      sky  1.00      2        200          0         500        300  400 ml white + 100 ml blue

    Lift 1, bay 2: 1-2 m from the left, 0-1 m high
      Color  Cells    m²  From left (m)  Height (m)  Columns  Rows
      sky        1  1.00  1-2            0-1         1-1      0-0

    DAY 3 OF 4, Sun 2027-05-09
      Mix    m²  Coats  Need (ml)  Kept (ml)  Batch (ml)  Left (ml)  Pour
      sky  1.00      2        200        300           0        100  nothing
      Throw out tonight: 100 ml sky

    Lift 1, bay 3: 2-3 m from the left, 0-1 m high
      Color  Cells    m²  From left (m)  Height (m)  Columns  Rows
      sky        1  1.00  2-3            0-1         2-2      0-0

    DAY 4 OF 4, Sat 2027-05-15
      Mix    m²  Coats  Need (ml)  Kept (ml)  Batch (ml)  Left (ml)  Pour
      sky  1.00      2        200          0         500        300  400 ml white + 100 ml blue
      Throw out tonight: 300 ml sky

    Lift 1, bay 4: 3-4 m from the left, 0-1 m high
      Color  Cells    m²  From left (m)  Height (m)  Columns  Rows
      sky        1  1.00  3-4            0-1         3-3      0-0

    """
  with_example(() => {
    expect plan_dated(calendar, mixing: mixing, cells: "0 0 0 0") == CommandResult { stdout: plan }
  })
}

test "a closed date counts toward how long paint keeps" with scenarios {
  wall = JobText {
    width: 4,
    height: 1,
    mixing: `{ "step_ml": 10, "smallest_ml": 500, "keeps_days": 2 }`,
    calendar: `{ "start": "2027-06-07", "closed": ["2027-06-08", "2027-06-11"] }`,
  }

  plan = """
    Wall: 4 x 1 m, in 4 x 1 cells
    To paint: 4.00 m², in 4 sections
    Windows: 0.00 m²
    To mix: 1,000 ml in 2 batches, with 200 ml thrown out

    CANS TO BUY, with a reserve of 10%
      Stock paint  Cans  Can (ml)  To mix (ml)  With reserve (ml)
      white           1     1,000          800                880
      blue            1       500          200                220

    DAY 1 OF 4, Mon 2027-06-07
      Mix    m²  Coats  Need (ml)  Kept (ml)  Batch (ml)  Left (ml)  Pour
      sky  1.00      2        200          0         500        300  400 ml white + 100 ml blue

    Lift 1, bay 1: 0-1 m from the left, 0-1 m high
      Color  Cells    m²  From left (m)  Height (m)  Columns  Rows
      sky        1  1.00  0-1            0-1         0-0      0-0

    DAY 2 OF 4, Wed 2027-06-09
      Mix    m²  Coats  Need (ml)  Kept (ml)  Batch (ml)  Left (ml)  Pour
      sky  1.00      2        200        300           0        100  nothing
      Throw out tonight: 100 ml sky

    Lift 1, bay 2: 1-2 m from the left, 0-1 m high
      Color  Cells    m²  From left (m)  Height (m)  Columns  Rows
      sky        1  1.00  1-2            0-1         1-1      0-0

    DAY 3 OF 4, Thu 2027-06-10
      Mix    m²  Coats  Need (ml)  Kept (ml)  Batch (ml)  Left (ml)  Pour
      sky  1.00      2        200          0         500        300  400 ml white + 100 ml blue

    Lift 1, bay 3: 2-3 m from the left, 0-1 m high
      Color  Cells    m²  From left (m)  Height (m)  Columns  Rows
      sky        1  1.00  2-3            0-1         2-2      0-0

    DAY 4 OF 4, Sat 2027-06-12
      Mix    m²  Coats  Need (ml)  Kept (ml)  Batch (ml)  Left (ml)  Pour
      sky  1.00      2        200        300           0        100  nothing
      Throw out tonight: 100 ml sky

    Lift 1, bay 4: 3-4 m from the left, 0-1 m high
      Color  Cells    m²  From left (m)  Height (m)  Columns  Rows
      sky        1  1.00  3-4            0-1         3-3      0-0

    """
  with_example(() => {
    expect run_job(wall, "P2 4 1 255  0 0 0 0") == CommandResult { stdout: plan }
  })
}

test "the last day may be 9999-12-31, and no later" with scenarios {
  calendar = `{ "start": "9999-12-30" }`
  plan = """
    Wall: 4 x 1 m, in 4 x 1 cells
    To paint: 4.00 m², in 4 sections
    Windows: 0.00 m²

    CANS TO BUY, with a reserve of 10%
      Stock paint  Cans  Can (ml)  To mix (ml)  With reserve (ml)
      white           1     1,000          680                748
      blue            1       500          120                132

    DAY 1 OF 2, Thu 9999-12-30
      Mix    m²  Coats  Batch (ml)  Pour
      sky  2.00      2         400  320 ml white + 80 ml blue

    Lift 1, bay 1: 0-1 m from the left, 0-1 m high
      Color  Cells    m²  From left (m)  Height (m)  Columns  Rows
      sky        1  1.00  0-1            0-1         0-0      0-0

    Lift 1, bay 2: 1-2 m from the left, 0-1 m high
      Color  Cells    m²  From left (m)  Height (m)  Columns  Rows
      sky        1  1.00  1-2            0-1         1-1      0-0

    DAY 2 OF 2, Fri 9999-12-31
      Mix      m²  Coats  Batch (ml)  Pour
      sky    1.00      2         200  160 ml white + 40 ml blue
      cloud  1.00      2         200  200 ml white

    Lift 1, bay 3: 2-3 m from the left, 0-1 m high
      Color  Cells    m²  From left (m)  Height (m)  Columns  Rows
      cloud      1  1.00  2-3            0-1         2-2      0-0

    Lift 1, bay 4: 3-4 m from the left, 0-1 m high
      Color  Cells    m²  From left (m)  Height (m)  Columns  Rows
      sky        1  1.00  3-4            0-1         3-3      0-0

    """
  with_example(() => {
    expect plan_dated(calendar, sections_per_day: 2) == CommandResult { stdout: plan }
    expect plan_dated(calendar) == refused(1, "bad job: the last day falls after 9999-12-31")
  })
}

test "a mistake in the calendar is refused, naming the field" with scenarios {
  with_example(() => {
    expect plan_dated(`{ "start": "2027-02-29" }`)
      == refused(1, `bad job: "calendar.start": must be a date, such as 2026-01-02`)
    expect plan_dated(`{ "start": "2027-05-01", "weekdays": [] }`)
      == refused(1, `bad job: "calendar.weekdays": needs at least one weekday`)
  })
}

test "a wall that's all window needs no dates, even if there are none to be had" with scenarios {
  calendar = `{ "start": "9999-12-31", "closed": ["9999-12-31"] }`
  with_example(() => {
    write_file("glass.json", all_window_job())
    write_file("dated.json", with_field(all_window_job(), "calendar", calendar))
    expect run_command("dated.json design.pgm")
      == CommandResult { stdout: run_command("glass.json design.pgm").stdout }
  })
}

test "a plan with no days has the totals for `mixing`, and no dates" with scenarios {
  wall = JobText {
    width: 1,
    height: 0.5,
    windows: "[[[0, 0], [1, 0], [1, 0.5], [0, 0.5]]]",
    mixing: `{ "keeps_days": 7 }`,
    calendar: `{ "start": "2027-05-01" }`,
  }

  plan = """
    Wall: 1 x 0.5 m, in 4 x 2 cells
    To paint: 0.00 m², in 0 sections
    Windows: 0.50 m²
    To mix: 0 ml in 0 batches, with 0 ml thrown out

    CANS TO BUY, with a reserve of 10%
      Stock paint  Cans  Can (ml)  To mix (ml)  With reserve (ml)
      white           0     1,000            0                  0
      blue            0       500            0                  0

    """
  with_example(() => {
    expect run_job(wall, "P2 4 2 255  0 0 0 0  0 7 0 0") == CommandResult { stdout: plan }
  })
}
