import io
import random
import system { FakeDisk }
import tasks
import ./job_file
import ./job_text { example }
import ./model
import ./survey { UnknownColor }

with Fs, Disk, FileInfo, FileControl = FakeDisk.new()

const in_order = 1 << 40

fn survey_of(job: Job, contents: [u8], least_piece: Size) -> Survey {
  io.save("grid.pgm", contents)
  survey_in_pieces(job, Grid.open("grid.pgm"), PieceSizes {
    binary: least_piece,
    text: least_piece,
  })
}

test "a binary file gives the same survey in pieces as in order" (seed: u32) {
  var rng = random.new(seed)
  job = model.any_job(edit rng)
  grid = if seed % 2 == 0 {
    model.any_tall_grid(edit rng, job)
  } else {
    model.any_grid(edit rng, job)
  }

  contents = concat(["P5 {grid[0].size} {grid.size} 255\n", grid.flatten()])
  expect survey_of(job, contents, 1) == survey_of(job, contents, in_order)
}

test "a binary file's first mistake is the one that's reported" {
  job = Job { ..job_file.parse(example), outlines: [] }
  least_piece = each(1, in_order)
  expect survey_of(job, "P5 1 2 255\n\0\0\0", least_piece) fails InvalidGrid.trailing_data
  expect survey_of(job, "P5 1 4 255\n\0\0a", least_piece) fails InvalidGrid.cut_short
  expect survey_of(job, "P5 10000000 10000000 255\naa", least_piece) fails InvalidGrid.cut_short
  expect survey_of(
    job,
    each("P5 1 4 255\nbac", "P5 1 4 255\nbacde"),
    least_piece,
  ) fails UnknownColor { value: 'a', bay: 2, lift: 2 }
}

test "a text file gives the same survey as a binary one, wherever it's cut" (seed: u32) {
  var rng = random.new(seed)
  job = model.any_job(edit rng)
  grid = model.any_grid(edit rng, job)
  cells = grid.flatten()
  header = "{grid[0].size} {grid.size} 255"
  var text = "P2 {header}"
  for cell in cells {
    text.add(
      if rng.below(30) > 0 { " " } else { ["\r\n", "#\n", " # 1 2 x 3\n", " 00"][rng.below(4)] }
    )
    text.add_int(cell)
  }

  expected = survey_of(job, concat(["P5 {header}\n", cells]), in_order)
  expect survey_of(job, text, 1 + rng.below(1 + text.size / 4)) == expected
  expect survey_of(job, text, in_order) == expected
}

test "a text file's first mistake is the one that's reported" {
  job = Job { ..job_file.parse(example), outlines: [] }
  piece_size = each(1, 2, 3, 5, in_order)
  expect survey_of(
    job,
    "P2 1 2 9 0 0 {each("0", "x", "256 ")}",
    piece_size,
  ) fails InvalidGrid.trailing_data
  expect survey_of(job, "P2 1 4 9 0 0 7 # 0 0", piece_size) fails InvalidGrid.cut_short
  expect survey_of(
    job,
    "P2 1 2 9 0 {each("x 0 0", "0256", "0x")}",
    piece_size,
  ) fails InvalidGrid.bad_cell
  expect survey_of(job, "P2 1 4 9 8 7{each("", " x", " 0 0 0")}", piece_size) fails UnknownColor {
    value: 7,
    bay: 2,
    lift: 2,
  }
}

// The cores share a shelf of workspaces, and their pieces end in any order.
test "whatever the cores' order, a file gives the same survey" {
  job = job_file.parse(example)
  cells = List.filled_by(64 * 60, i => u8(i / 50 % 4))
  (header, size) = ("64 60 3\n", each(1, 2000))
  expected = survey_of(job, concat(["P5 ", header, cells]), in_order)
  if size > 1 {
    io.save("grid.pgm", "P2 {header}{cells.map(cell => "{cell}").join(" ")}")
  }

  simulate(only: [], () => {
    sizes = PieceSizes { binary: size, text: size }
    expect survey_in_pieces(job, Grid.open("grid.pgm"), sizes) == expected
  })
}

test "a file that shrinks while it's read is refused" {
  job = job_file.parse(example)
  contents = each("P5 2 2 9\n\0\0\0\0", "P2 2 2 9 0 0 0 0")
  io.save("grid.pgm", contents)
  design = Grid.open("grid.pgm")
  stored = design.stored() else panic("it's a file")
  wall = Wall.new(job, 2, 2)
  io.open_to_write("grid.pgm").resize(contents.size - 1)
  if design.is_text {
    expect survey_text_file(wall, stored, 2) fails io.Error { reason: :busy, .. }
  } else {
    expect survey_binary_file(wall, stored, 1) fails io.Error { reason: :busy, .. }
  }
}

test "a file that's written to once it's open is refused, however it's read" {
  job = job_file.parse(example)
  contents = each("P5 2 2 9\n\0\0\0\0", "P2 2 2 9 0 0 0 0")
  size = each(1, in_order)
  io.save("grid.pgm", contents)
  design = Grid.open("grid.pgm")
  _ = tasks.sleep(1s)
  io.open_to_write("grid.pgm").write_at(contents.size - each(0, 1), each("\u{1}", "1"))
  sizes = PieceSizes { binary: size, text: size }
  expect survey_in_pieces(job, design, sizes) fails io.Error { reason: :changed, .. }
}

test "the pieces hold each row once, and each lies in one lift" (
  rows: u16,
  bottom: u8,
  core_count: u8,
) {
  wall = Wall.new(job_file.parse(example), 1, 256 + Int(rows))
  var top = Int(wall.up.cells)
  for piece in pieces_of(wall, bottom, 1, 1 + Int(core_count)) {
    expect piece.start < piece.end and piece.end == top
    expect wall.lifts.any(
      lift => lift.strip.cells.has(piece.start) and lift.strip.cells.has(top - 1)
    )
    top = piece.start
  }

  expect top == bottom
}
