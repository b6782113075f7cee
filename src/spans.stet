// Sets of columns, each kept as a list of spans that are in order, and neither touch nor are empty.
import ./tally { Span }

// Returns the set of columns that are in any of these spans, which may overlap.
pub fn union(take spans: List<Span>) -> List<Span> {
  spans.sort_by(span => span.start)
  var joined = List<Span>()
  for span in spans {
    if span.start >= span.end { continue }
    if edit joined.last() is some(last) and span.start <= last.end {
      last.end = max(last.end, span.end)
    } else {
      joined.push(span)
    }
  }

  joined
}

// Passes `use` each stretch that isn't in the set, from left to right, with the position of the
// region that it's part of. The regions have to be in order, and mustn't overlap.
pub inline fn each_gap(set: [Span], regions: [Span], use: fn(Size, Span)) {
  var next: Size = 0
  for i, region in regions {
    var start = region.start
    while start < region.end {
      while next < set.size and set[next].end <= start { next += 1 }
      span = set.get(next) else Span { start: region.end, end: region.end }
      if start < span.start { use(i, Span { start, end: min(span.start, region.end) }) }
      start = span.end
    }
  }
}
