// The slow model that tally.tests and tiles.tests compare the SIMD code with. The program never
// calls it. It's here, and not with those tests, so that it's proved to match the plain scan in
// plain.stet.
part of tally

// What `scan` has to do. It shares only the lookup of a tally with `scan`, so that one slip in the
// counting can't change both.
pub fn scan_cell_by_cell(row: [u8], y: Position, columns: Span, edit tallies: Tallies) {
  require y < max_side, columns.end <= row.size
  claim every figure: Figure {
    tallies.figure(figure) == figure.join(
      (old tallies).figure(figure),
      in_row(figure, row, y, columns.start, columns.end),
    )
  }

  for x in columns.start..columns.end {
    invariant every figure: Figure {
      tallies.figure(figure)
        == figure.join((old tallies).figure(figure), in_row(figure, row, y, columns.start, x))
    }

    prove every figure: Figure {
      figure.in_column(x, y, y + 1, (at, _) => row.get(at))
        == if figure.value == row[x] { figure.at(x, y) } else { 0 }
    }

    edit tally = tallies.of(row[x])
    tally.cells += 1
    if x < tally.columns.start { tally.columns.start = x }
    if x >= tally.columns.end { tally.columns.end = x + 1 }
    if y < tally.rows.start { tally.rows.start = y }
    if y >= tally.rows.end { tally.rows.end = y + 1 }
  }
}
