// Runs the command on jobs with `mixing`.
import server/scenarios { CommandResult, run_command, write_file }
import ../job_text { JobText, Number, cloud, example, sea, sky, with_field }
import ../main { all_window_job, refused, run_job, with_example }

const example_plan_with_mixing: Str = embed "../../example/plan-with-mixing.txt"

// A wall that's 1 m high, of which 1 m is painted each day. `colors` and `mixing` are JSON.
fn fence(width: Number, colors: [Text], mixing: Str) -> JobText {
  JobText { width, height: 1, stocks: [("white", 1), ("blue", 0.25)], colors, mixing }
}

test "even an empty `mixing` shows what's needed, left and thrown out" with scenarios {
  wall = JobText { ..fence(2, [sky(0), sea(1)], `{}`), roughness_percent: 13 }
  plan = """
    Wall: 2 x 1 m, in 4 x 2 cells
    To paint: 2.00 m², in 2 sections
    Windows: 0.00 m²
    To mix: 460 ml in 3 batches, with 7 ml thrown out

    CANS TO BUY, with a reserve of 10%
      Stock paint  Cans  Can (ml)  To mix (ml)  With reserve (ml)
      white           1     1,000          344                379
      blue            1       250          116                128

    DAY 1 OF 2
      Mix    m²  Coats  Need (ml)  Kept (ml)  Batch (ml)  Left (ml)  Pour
      sky  1.00      2        226          0         230          4  184 ml white + 46 ml blue
      Throw out tonight: 4 ml sky

    Lift 1, bay 1: 0-1 m from the left, 0-1 m high
      Color  Cells    m²  From left (m)  Height (m)  Columns  Rows
      sky        4  1.00  0-1            0-1         0-1      0-1

    DAY 2 OF 2
      Mix    m²  Coats  Need (ml)  Kept (ml)  Batch (ml)  Left (ml)  Pour
      sky  0.75      2        170          0         170          0  136 ml white + 34 ml blue
      sea  0.25      2         57          0          60          3  36 ml blue + 24 ml white
      Throw out tonight: 3 ml sea

    Lift 1, bay 2: 1-2 m from the left, 0-1 m high
      Color  Cells    m²  From left (m)  Height (m)  Columns  Rows
      sky        3  0.75  1-2            0-1         2-3      0-1
      sea        1  0.25  1.5-2          0-0.5       3-3      1-1

    """
  with_example(() => {
    expect run_job(wall, "P2 4 2 255  0 0 0 0  0 0 0 1") == CommandResult { stdout: plan }
  })
}

test "a wall that's all window has no batches" with scenarios {
  with_example(() => {
    write_file("glass.json", with_field(all_window_job(), "mixing", `{ "keeps_days": 7 }`))
    expect run_command("glass.json design.pgm").stdout.lines()[3]
      == "To mix: 0 ml in 0 batches, with 0 ml thrown out"
  })
}

test "a `step_ml` of 0 is refused" with scenarios {
  wall = fence(1, [sky(0)], `{ "step_ml": 0 }`)
  with_example(() => {
    expect run_job(wall, "P2 2 2 255  0 0  0 0")
      == refused(1, `bad job: "mixing.step_ml": must be 1 to 1000`)
  })
}

test "a color that doesn't fit the bucket is refused, even if it isn't used" with scenarios {
  mixing = `{ "step_ml": 25, "smallest_ml": 400, "bucket_ml": 499 }`
  wall = fence(1, [cloud(2), sky(0), sea(1)], mixing)
  with_example(() => {
    expect run_job(wall, "P2 2 2 255  2 2  2 2")
      == refused(1, `bad job: the least batch of "sky" is 500 ml, which doesn't fit the bucket`)
  })
}

test "plans the example with batches that are measured and kept" with scenarios {
  mixing = `{ "step_ml": 10, "smallest_ml": 500, "bucket_ml": 3000, "keeps_days": 2 }`
  with_example(() => {
    write_file("mixing.json", with_field(example, "mixing", mixing))
    expect run_command("mixing.json design.pgm")
      == CommandResult { stdout: example_plan_with_mixing }
  })
}

test "paint is thrown out on its last good day, even if that day doesn't use it" with scenarios {
  mixing = `{ "step_ml": 4, "smallest_ml": 120, "keeps_days": 2 }`
  wall = fence(5, [sky(0), sea(1), cloud(2)], mixing)
  plan = """
    Wall: 5 x 1 m, in 10 x 2 cells
    To paint: 5.00 m², in 5 sections
    Windows: 0.00 m²
    To mix: 1,160 ml in 5 batches, with 160 ml thrown out

    CANS TO BUY, with a reserve of 10%
      Stock paint  Cans  Can (ml)  To mix (ml)  With reserve (ml)
      white           1     1,000          856                942
      blue            2       250          304                335

    DAY 1 OF 5
      Mix    m²  Coats  Need (ml)  Kept (ml)  Batch (ml)  Left (ml)  Pour
      sky  0.75      2        150          0         500        350  400 ml white + 100 ml blue
      sea  0.25      2         50          0         120         70  72 ml blue + 48 ml white

    Lift 1, bay 1: 0-1 m from the left, 0-1 m high
      Color  Cells    m²  From left (m)  Height (m)  Columns  Rows
      sky        3  0.75  0-1            0-1         0-1      0-1
      sea        1  0.25  0.5-1          0-0.5       1-1      1-1

    DAY 2 OF 5
      Mix    m²  Coats  Need (ml)  Kept (ml)  Batch (ml)  Left (ml)  Pour
      sky  1.00      2        200        350           0        150  nothing

    Lift 1, bay 2: 1-2 m from the left, 0-1 m high
      Color  Cells    m²  From left (m)  Height (m)  Columns  Rows
      sky        4  1.00  1-2            0-1         2-3      0-1

    DAY 3 OF 5
      Mix      m²  Coats  Need (ml)  Kept (ml)  Batch (ml)  Left (ml)  Pour
      sky    0.75      2        150        150           0          0  nothing
      cloud  0.25      2         50          0         120         70  120 ml white
      Throw out tonight: 70 ml sea

    Lift 1, bay 3: 2-3 m from the left, 0-1 m high
      Color  Cells    m²  From left (m)  Height (m)  Columns  Rows
      sky        3  0.75  2-3            0-1         4-5      0-1
      cloud      1  0.25  2.5-3          0-0.5       5-5      1-1

    DAY 4 OF 5
      Mix    m²  Coats  Need (ml)  Kept (ml)  Batch (ml)  Left (ml)  Pour
      sky  0.50      2        100          0         300        200  240 ml white + 60 ml blue
      sea  0.50      2        100          0         120         20  72 ml blue + 48 ml white

    Lift 1, bay 4: 3-4 m from the left, 0-1 m high
      Color  Cells    m²  From left (m)  Height (m)  Columns  Rows
      sky        2  0.50  3-4            0.5-1       6-7      0-0
      sea        2  0.50  3-4            0-0.5       6-7      1-1

    DAY 5 OF 5
      Mix    m²  Coats  Need (ml)  Kept (ml)  Batch (ml)  Left (ml)  Pour
      sky  1.00      2        200        200           0          0  nothing
      Throw out tonight: 20 ml sea, 70 ml cloud

    Lift 1, bay 5: 4-5 m from the left, 0-1 m high
      Color  Cells    m²  From left (m)  Height (m)  Columns  Rows
      sky        4  1.00  4-5            0-1         8-9      0-1

    """
  with_example(() => {
    expect run_job(wall, "P2 10 2 255  0 0 0 0 0 0 0 0 0 0  0 1 0 0 0 2 1 1 0 0")
      == CommandResult { stdout: plan }
  })
}

test "a batch covers as many whole days as the bucket holds" with scenarios {
  mixing = `{ "step_ml": 6, "bucket_ml": 240, "keeps_days": 3 }`
  wall = fence(4, [sky(0), sea(1)], mixing)
  plan = """
    Wall: 4 x 1 m, in 8 x 2 cells
    To paint: 4.00 m², in 4 sections
    Windows: 0.00 m²
    To mix: 840 ml in 6 batches, with 40 ml thrown out

    CANS TO BUY, with a reserve of 10%
      Stock paint  Cans  Can (ml)  To mix (ml)  With reserve (ml)
      white           1     1,000          504                555
      blue            2       250          336                370

    DAY 1 OF 4
      Mix    m²  Coats  Need (ml)  Kept (ml)  Batch (ml)  Left (ml)  Pour
      sky  0.50      2        100          0         120         20  96 ml white + 24 ml blue
      sea  0.50      2        100          0         150         50  90 ml blue + 60 ml white

    Lift 1, bay 1: 0-1 m from the left, 0-1 m high
      Color  Cells    m²  From left (m)  Height (m)  Columns  Rows
      sky        2  0.50  0-1            0.5-1       0-1      0-0
      sea        2  0.50  0-1            0-0.5       0-1      1-1

    DAY 2 OF 4
      Mix    m²  Coats  Need (ml)  Kept (ml)  Batch (ml)  Left (ml)  Pour
      sky  0.75      2        150         20         180         50  144 ml white + 36 ml blue
      sea  0.25      2         50         50           0          0  nothing

    Lift 1, bay 2: 1-2 m from the left, 0-1 m high
      Color  Cells    m²  From left (m)  Height (m)  Columns  Rows
      sky        3  0.75  1-2            0-1         2-3      0-1
      sea        1  0.25  1.5-2          0-0.5       3-3      1-1

    DAY 3 OF 4
      Mix    m²  Coats  Need (ml)  Kept (ml)  Batch (ml)  Left (ml)  Pour
      sky  0.25      2         50         50           0          0  nothing
      sea  0.75      2        150          0         150          0  90 ml blue + 60 ml white

    Lift 1, bay 3: 2-3 m from the left, 0-1 m high
      Color  Cells    m²  From left (m)  Height (m)  Columns  Rows
      sky        1  0.25  2-2.5          0.5-1       4-4      0-0
      sea        3  0.75  2-3            0-1         4-5      0-1

    DAY 4 OF 4
      Mix    m²  Coats  Need (ml)  Kept (ml)  Batch (ml)  Left (ml)  Pour
      sky  0.50      2        100          0         120         20  96 ml white + 24 ml blue
      sea  0.50      2        100          0         120         20  72 ml blue + 48 ml white
      Throw out tonight: 20 ml sky, 20 ml sea

    Lift 1, bay 4: 3-4 m from the left, 0-1 m high
      Color  Cells    m²  From left (m)  Height (m)  Columns  Rows
      sky        2  0.50  3-4            0.5-1       6-7      0-0
      sea        2  0.50  3-4            0-0.5       6-7      1-1

    """
  with_example(() => {
    expect run_job(wall, "P2 8 2 255  0 0 0 0 0 1 0 0  1 1 0 1 1 1 1 1")
      == CommandResult { stdout: plan }
  })
}

test "kept paint is used first, and only the shortfall is mixed" with scenarios {
  mixing = `{ "step_ml": 10, "smallest_ml": 1200, "bucket_ml": 1340, "keeps_days": 1 }`
  wall = JobText { ..fence(3, [sky(0), cloud(2)], mixing), square_meters_per_liter: 1 }
  plan = """
    Wall: 3 x 1 m, in 6 x 2 cells
    To paint: 3.00 m², in 3 sections
    Windows: 0.00 m²
    To mix: 8,400 ml in 7 batches, with 2,400 ml thrown out

    CANS TO BUY, with a reserve of 10%
      Stock paint  Cans  Can (ml)  To mix (ml)  With reserve (ml)
      white           9     1,000        7,440              8,184
      blue            5       250          960              1,056

    DAY 1 OF 3
      Mix      m²  Coats  Need (ml)  Kept (ml)  Batch (ml)  Left (ml)  Pour
      sky    0.75      2      1,500          0   2 x 1,200        900  960 ml white + 240 ml blue
      cloud  0.25      2        500          0       1,200        700  1,200 ml white

    Lift 1, bay 1: 0-1 m from the left, 0-1 m high
      Color  Cells    m²  From left (m)  Height (m)  Columns  Rows
      sky        3  0.75  0-1            0-1         0-1      0-1
      cloud      1  0.25  0.5-1          0-0.5       1-1      1-1

    DAY 2 OF 3
      Mix    m²  Coats  Need (ml)  Kept (ml)  Batch (ml)  Left (ml)  Pour
      sky  1.00      2      2,000        900       1,200        100  960 ml white + 240 ml blue
      Throw out tonight: 700 ml cloud

    Lift 1, bay 2: 1-2 m from the left, 0-1 m high
      Color  Cells    m²  From left (m)  Height (m)  Columns  Rows
      sky        4  1.00  1-2            0-1         2-3      0-1

    DAY 3 OF 3
      Mix      m²  Coats  Need (ml)  Kept (ml)  Batch (ml)  Left (ml)  Pour
      sky    0.25      2        500        100       1,200        800  960 ml white + 240 ml blue
      cloud  0.75      2      1,500          0   2 x 1,200        900  1,200 ml white
      Throw out tonight: 800 ml sky, 900 ml cloud

    Lift 1, bay 3: 2-3 m from the left, 0-1 m high
      Color  Cells    m²  From left (m)  Height (m)  Columns  Rows
      sky        1  0.25  2-2.5          0.5-1       4-4      0-0
      cloud      3  0.75  2-3            0-1         4-5      0-1

    """
  with_example(() => {
    expect run_job(wall, "P2 6 2 255  0 0 0 0 0 2  0 2 0 0 2 2") == CommandResult { stdout: plan }
  })
}

test "a batch may just fill the bucket, and keeps only until the job ends" with scenarios {
  mixing = `{ "step_ml": 25, "smallest_ml": 400, "bucket_ml": 500, "keeps_days": 365 }`
  wall = fence(2, [sky(0)], mixing)
  plan = """
    Wall: 2 x 1 m, in 4 x 2 cells
    To paint: 2.00 m², in 2 sections
    Windows: 0.00 m²
    To mix: 500 ml in 1 batch, with 100 ml thrown out

    CANS TO BUY, with a reserve of 10%
      Stock paint  Cans  Can (ml)  To mix (ml)  With reserve (ml)
      white           1     1,000          400                440
      blue            1       250          100                110

    DAY 1 OF 2
      Mix    m²  Coats  Need (ml)  Kept (ml)  Batch (ml)  Left (ml)  Pour
      sky  1.00      2        200          0         500        300  400 ml white + 100 ml blue

    Lift 1, bay 1: 0-1 m from the left, 0-1 m high
      Color  Cells    m²  From left (m)  Height (m)  Columns  Rows
      sky        4  1.00  0-1            0-1         0-1      0-1

    DAY 2 OF 2
      Mix    m²  Coats  Need (ml)  Kept (ml)  Batch (ml)  Left (ml)  Pour
      sky  1.00      2        200        300           0        100  nothing
      Throw out tonight: 100 ml sky

    Lift 1, bay 2: 1-2 m from the left, 0-1 m high
      Color  Cells    m²  From left (m)  Height (m)  Columns  Rows
      sky        4  1.00  1-2            0-1         2-3      0-1

    """
  with_example(() => {
    expect run_job(wall, "P2 4 2 255  0 0 0 0  0 0 0 0") == CommandResult { stdout: plan }
  })
}
