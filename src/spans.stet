// Sets of columns, each kept as a list of spans that are in order, and neither touch nor are empty.
import ./tally { Span }

pub spec fn has(spans: [Span], x: Int) -> Bool {
  any span in spans { span.has(x) }
}

// Whether the spans go from left to right, with none empty and no column in two of them.
pub spec fn are_in_order(spans: [Span]) -> Bool {
  every j, span in spans {
    span.start < span.end and every i in 0..j { spans[i].end <= span.start }
  }
}

// Returns the set of columns that are in any of these spans, which may overlap.
pub fn union(take spans: List<Span>) -> List<Span> {
  claim are_in_order(result)
  claim every x: Int { has(result, x) == has(spans, x) }

  spans.sort_by(span => span.start)
  var joined = List<Span>()
  for i, span in spans {
    invariant are_in_order(joined)
    invariant every x: Int { has(joined, x) == has(spans[..i], x) }
    invariant every done in joined {
      every j in i..spans.size { done.start <= spans[j].start }
    }

    if span.start >= span.end { continue }
    if edit joined.last() is some(last) and span.start <= last.end {
      last.end = max(last.end, span.end)
    } else {
      joined.push(span)
    }
  }

  joined
}

// Passes `use` each stretch that isn't in the set, from left to right, with the position of the
// region that it's part of. The regions have to be in order, and mustn't overlap.
pub inline fn each_gap(set: [Span], regions: [Span], use: fn(Size, Span)) {
  var next: Size = 0
  for i, region in regions {
    var start = region.start
    while start < region.end {
      while next < set.size and set[next].end <= start { next += 1 }
      span = set.get(next) else Span { start: region.end, end: region.end }
      if start < span.start { use(i, Span { start, end: min(span.start, region.end) }) }
      start = span.end
    }
  }
}
