fn span(start: u8, end: u8) -> Span { Span { start, end } }

test "spans that overlap or touch are joined, and empty ones are dropped" {
  expect union([span(7, 9), span(5, 5), span(2, 4), span(0, 2), span(0, 1)])
    == [span(0, 4), span(7, 9)]
}

test "the gaps have just the columns that no span has" (ends: List<(u8, u8)>, from: u8, to: u8) {
  spans = ends.map(((start, end)) => span(start % 32, end % 32))
  within = span(from % 32, to % 32)
  var found = List<Int>(), expected = List<Int>()
  middle = (within.start + within.end) / 2
  regions = [Span { ..within, end: middle }, Span { ..within, start: middle }]
  for piece in cut(without([span(0, 32)], union(spans)), regions) {
    (region, gap) = (regions[piece.region], piece.columns)
    expect region.start <= gap.start < gap.end <= region.end
    for x in gap.start..gap.end { found.push(x) }
  }

  for x in within.start..within.end {
    if not spans.any(one => one.has(x)) { expected.push(x) }
  }

  expect found == expected
}
