import system { FakeDisk }

with Fs, Disk, FileInfo, FileControl = FakeDisk.new()

fn rows_of(contents: [u8]) -> List<List<u8>> {
  io.save("grid.pgm", contents)
  var grid = Grid.open("grid.pgm"), cells = List<u8>()
  var progress = Progress.new(grid.columns * grid.rows)
  while grid.body().next() is some(bytes) {
    if grid.is_text {
      progress.add_decoded(decimals.decode(progress.state, bytes), piece => cells.extend(piece))
    } else {
      progress.add_cells(bytes, piece => cells.extend(piece))
    }
  }

  progress.finish(piece => cells.extend(piece))
  cells.chunks(grid.columns).map(row => copy row)
}

test "a text grid may have comments and any spacing" {
  expect rows_of("P2 # a sketch\r\n3 2\n255\n0 1\t2#top\n 255\n04 5\n# end")
    == [[0, 1, 2], [255, 4, 5]]
}

test "a binary grid's cells may look like spaces or comments" {
  expect rows_of("P5\n# a sketch\n2 2\n255\n\n #\n") == [[10, 32], [35, 10]]
}

test "rows that are longer than one read" {
  cells = List.filled_by(200_000, i => u8(i % 251))
  expect rows_of(concat(["P5 100000 2 255\n", cells]))
    == [copy cells[..100_000], copy cells[100_000..]]
}

test "refuses a bad header" {
  expect rows_of(each("", "P", "P6 1 1 255\nabc")) fails InvalidGrid.not_pgm
  size = each("0 1", "1 0", "-1 1", "1x 1", "10000001 1", "1 99999999999999999999")
  expect rows_of("P5 {size} 255\na") fails InvalidGrid.bad_size
  expect rows_of("P5 1 1 {each("0", "256", "255#")}\na") fails InvalidGrid.bad_depth
}

test "refuses a width that's joined to the P2" {
  expect rows_of("P21 1 3 0\n") fails InvalidGrid.not_pgm
}

test "only a space or a comment ends a word before the header's maximum" {
  kind = each("P2", "P5")
  (start, rest, mistake) = each(
    ("", "1 1 255", InvalidGrid.not_pgm),
    (" 1", "1 255", InvalidGrid.bad_size),
    (" 1 1", "255", InvalidGrid.bad_size),
  )
  for value in 0..256 {
    byte = u8(value)
    contents = concat([kind, start, [byte], "\n{rest}\n7"])
    if byte is ' ' | '\t' | '\n' | '\r' | 0x0c | '#' {
      expect rows_of(contents) == [[if kind == "P2" { 7 } else { '7' }]]
    } else if start.is_empty() or not byte.is_digit() {
      expect rows_of(contents) fails InvalidGrid(found) and found == mistake
    }
  }
}

test "refuses cells that don't fit the header" {
  expect rows_of(each("P5 2 2 255\nabc", "P5 1 1 255", "P2 2 1 9 1 ")) fails InvalidGrid.cut_short
  expect rows_of("P5 10000000 10000000 255\na") fails InvalidGrid.cut_short
  expect rows_of(
    each("P5 1 1 255\na\n", "P2 1 1 9 1 1", "P2 1 1 9 1 x")
  ) fails InvalidGrid.trailing_data
  expect rows_of("P2 2 1 255 1 {each("256", "x", "1.5", "-1")}") fails InvalidGrid.bad_cell
}
