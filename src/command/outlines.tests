// Runs the command on outlines that cross or touch themselves.
import server/scenarios { CommandResult, run_command, write_file }
import ../job_text { example }
import ../main { refused, with_example }
import ./walls { cloudy_grid, door, plan_wall }

fn refused_as_crossed(outline: Size) -> CommandResult {
  refused(
    1,
    "bad job: \"windows[{outline}]\": the outline crosses itself; list its corners in order",
  )
}

test "the first outline that crosses itself is refused, however small it is" with scenarios {
  with_example(() => {
    write_file("crossed.json", example.replace("[2, 2], [1, 2]", "[1, 2], [2, 2]"))
    expect run_command("crossed.json design.pgm") == refused_as_crossed(0)
    expect plan_wall(2, 1, "[[0.5, 0], [1, 0], [0.5, 0.75], [1, 0.75]]", cloudy_grid(8, 4))
      == refused_as_crossed(0)

    tiny = "[[1.5, 0.5], [1.51, 0.5], [1.5, 0.51], [1.51, 0.51]]"
    large = "[[0, 0], [2, 1], [2, 0], [0, 1]]"
    expect plan_wall(2, 1, "{door}, {tiny}, {large}", cloudy_grid(8, 4)) == refused_as_crossed(1)
  })
}

test "outlines may close, overlap, run back along an edge or touch themselves" with scenarios {
  windows = """
    [[0.5, 0], [1, 0], [1, 0.75], [0.5, 0.75], [0.5, 0]],
    [[0.75, 0.25], [0.75, 1], [1.25, 1], [1.25, 0.75], [1, 0.75], [1, 0.25]],
    [[1.5, 0], [2.25, 0], [2.25, 0.75], [1.5, 0.75], [1.5, 0],
      [1.75, 0.25], [1.75, 0.5], [2, 0.5], [2, 0.25], [1.75, 0.25]],
    [[2.5, 0], [3, 0], [2.75, 0.5], [3, 1], [2.5, 1], [2.75, 0.5]]
    """
  plan = """
    Wall: 3 x 1 m, in 12 x 4 cells
    To paint: 1.75 m², in 1 section
    Windows: 1.25 m²

    CANS TO BUY, with a reserve of 10%
      Stock paint  Cans  Can (ml)  To mix (ml)  With reserve (ml)
      white           1     3,785          469                516
      blue            1       946           83                 92

    DAY 1 OF 1
      Mix      m²  Coats  Batch (ml)  Pour
      sky    1.31      2         415  332 ml white + 83 ml blue
      cloud  0.44      2         137  137 ml white

    Lift 1, bay 1: 0-3 m from the left, 0-1 m high
      Color  Cells    m²  From left (m)  Height (m)  Columns  Rows
      sky       21  1.31  0-3            0-1         0-11     0-3
      cloud      7  0.44  1.5-3          0.5-1       6-11     0-1

    """
  with_example(() => {
    expect plan_wall(3, 1, windows, cloudy_grid(12, 4)) == CommandResult { stdout: plan }
  })
}
