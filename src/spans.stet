// Sets of columns, each kept as a list of spans that are in order, and neither touch nor are empty.
import ./tally { Span }

// Returns the set of columns that are in any of these spans, which may overlap.
pub fn union(take spans: List<Span>) -> List<Span> {
  spans.sort_by(span => span.start)
  var joined = List<Span>()
  for span in spans {
    if span.start >= span.end { continue }
    if edit joined.last() is some(last) and span.start <= last.end {
      last.end = max(last.end, span.end)
    } else {
      joined.push(span)
    }
  }

  joined
}

// Passes `use` each stretch of `within` that isn't in the set, from left to right.
pub inline fn each_gap(set: [Span], within: Span, use: fn(Span)) {
  var start = within.start, next = set.partition_point(span => span.end <= within.start)
  while start < within.end {
    span = set.get(next) else Span { start: within.end, end: within.end }
    if start < span.start { use(Span { start, end: min(span.start, within.end) }) }
    start = span.end
    next += 1
  }
}
