// The small walls that the tests of outlines and of warnings share.
import server/scenarios { CommandResult }
import ../job_text { JobText, Number, cloud, sky }
import ../main { run_job }

// Plans a wall in two colors. `windows` is the inside of the job's list of outlines.
pub fn plan_wall(width: Number, height: Number, windows: Str, design: Str) -> CommandResult {
  wall = JobText {
    width,
    height,
    roughness_percent: 25,
    bay_width: 3,
    lift_height: 2,
    sections_per_day: 3,
    square_meters_per_liter: 8,
    stocks: [("white", 3.785), ("blue", 0.946)],
    colors: [sky(0), cloud(1)],
    windows: "[{windows}]",
  }

  run_job(wall, design)
}

// Makes a sky whose top right quarter is cloud.
pub fn cloudy_grid(columns: Size, rows: Size) -> Text {
  top = "0 ".repeat(columns / 2) + "1 ".repeat(columns / 2)
  "P2 {columns} {rows} 255\n{top.repeat(rows / 2)}{"0 ".repeat(columns * rows / 2)}"
}

pub const door = "[[0.5, 0], [1, 0], [1, 0.75], [0.5, 0.75]]"
