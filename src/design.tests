import io
import random
import system { FakeDisk }
import ./job as job_file
import ./model
import ./survey { UnknownColor }

with Fs, Disk, FileInfo, FileControl = FakeDisk.new()

const example: Str = embed "../example/job.json"
const in_order = 1 << 40

fn survey_of(job: Job, contents: [u8], least_piece: Size) -> Survey {
  io.save("grid.pgm", contents)
  survey_design(job, "grid.pgm", least_piece)
}

test "a binary file gives the same survey in pieces as in order" (seed: u32) {
  var rng = random.new(seed)
  job = model.any_job(edit rng)
  grid = if seed % 2 == 0 {
    model.any_tall_grid(edit rng, job)
  } else {
    model.any_grid(edit rng, job)
  }

  contents = concat(["P5 {grid[0].size} {grid.size} 255\n", grid.flatten()])
  expect survey_of(job, contents, 1) == survey_of(job, contents, in_order)
}

test "a binary file's first mistake is the one that's reported" {
  job = Job { ..job_file.parse(example), outlines: [] }
  least_piece = each(1, in_order)
  expect survey_of(job, "P5 1 2 255\n\0\0\0", least_piece) fails InvalidGrid.trailing_data
  expect survey_of(job, "P5 1 4 255\n\0\0a", least_piece) fails InvalidGrid.cut_short
  expect survey_of(job, "P5 10000000 10000000 255\naa", least_piece) fails InvalidGrid.cut_short
  expect survey_of(
    job,
    each("P5 1 4 255\nbac", "P5 1 4 255\nbacde"),
    least_piece,
  ) fails UnknownColor { value: 'a', bay: 2, lift: 2 }
}

test "the pieces hold each row once, and each lies in one lift" (
  rows: u16,
  bottom: u8,
  core_count: u8,
) {
  wall = Wall.new(job_file.parse(example), 1, 256 + Int(rows))
  var top = Int(wall.up.cells)
  for piece in pieces_of(wall, bottom, 1, 1 + Int(core_count)) {
    expect piece.start < piece.end and piece.end == top
    expect wall.lifts.any(
      lift => lift.strip.cells.has(piece.start) and lift.strip.cells.has(top - 1)
    )
    top = piece.start
  }

  expect top == bottom
}
