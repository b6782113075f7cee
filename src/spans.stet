// Sets of columns, each kept as a list of spans that are in order, and neither overlap nor are
// empty. They may touch, as the bays' do, though `union` joins any that do.
import ./coordinates { Span }

pub spec fn has(spans: [Span], x: Int) -> Bool {
  any span in spans { span.has(x) }
}

// Whether the spans go from left to right, with none empty and no column in two of them.
pub spec fn are_in_order(spans: [Span]) -> Bool {
  every j, span in spans {
    span.start < span.end and every i in 0..j { spans[i].end <= span.start }
  }
}

// Returns the set of columns that are in any of these spans, which may overlap.
pub fn union(take spans: List<Span>) -> List<Span> {
  claim are_in_order(result)
  claim every x: Int { has(result, x) == has(spans, x) }

  spans.sort_by(span => span.start)
  var joined = List<Span>()
  for i, span in spans {
    invariant every x: Int { has(joined, x) == has(spans[..i], x) }
    invariant every done in joined {
      every j in i..spans.size { done.start <= spans[j].start }
    }

    if span.start >= span.end { continue }
    if edit joined.last() is some(last) and span.start <= last.end {
      last.end = max(last.end, span.end)
    } else {
      joined.push(span)
    }
  }

  joined
}

// Returns the columns of `set` that aren't in `holes`.
pub fn without(set: [Span], holes: [Span]) -> List<Span> {
  proved require are_in_order(set), are_in_order(holes)
  claim are_in_order(result)
  claim every x: Int { has(result, x) == (has(set, x) and not has(holes, x)) }

  var gaps = List<Span>(), next: Size = 0
  gaps.reserve(set.size + holes.size)
  for i, span in set {
    invariant are_in_order(gaps) and next <= holes.size
    invariant every x: Int { has(gaps, x) == (has(set[..i], x) and not has(holes, x)) }
    invariant if i == 0 {
      gaps.size == 0 and next == 0
    } else {
      (every gap in gaps { gap.end <= set[i - 1].end })
        and every j in 0..next { holes[j].end <= set[i - 1].end }
    }

    var start = span.start
    while start < span.end {
      invariant are_in_order(gaps) and next <= holes.size and start >= span.start
      invariant every gap in gaps { gap.end <= min(start, span.end) }
      invariant every x: Int {
        has(gaps, x) == ((has(set[..i], x) or (span.has(x) and x < start)) and not has(holes, x))
      }

      while next < holes.size and holes[next].end <= start { next += 1 }
      hole = holes.get(next) else Span { start: span.end, end: span.end }
      if start < hole.start { gaps.push(Span { start, end: min(hole.start, span.end) }) }
      start = hole.end
    }
  }

  gaps
}

// A stretch of a set, with the position of the region that it's in.
pub data Piece { region: Size, columns: Span }

// Whether one of the first `size` pieces has column x, and is in that region.
pub spec fn is_among(pieces: [Piece], size: Int, region: Int, x: Int) -> Bool {
  require size <= pieces.size

  any i in 0..size { pieces[i].region == region and pieces[i].columns.has(x) }
}

// Whether each region's pieces have just its columns that are in the set, and have each once.
pub spec fn is_cut(pieces: [Piece], set: [Span], regions: [Span]) -> Bool {
  (every j, piece in pieces {
    regions.get(piece.region) is some(region)
      and region.start <= piece.columns.start < piece.columns.end <= region.end
      and every i in 0..j { pieces[i].columns.end <= piece.columns.start }
  })
    and every i, region in regions {
      every x in region.start..region.end { is_among(pieces, pieces.size, i, x) == has(set, x) }
    }
}

// Cuts the set where the regions meet. They have to be in order, but may be empty.
pub fn cut(set: [Span], regions: [Span]) -> List<Piece> {
  proved require are_in_order(set)
  proved require every j, later in regions {
    every i in 0..j { regions[i].end <= later.start }
  }

  claim is_cut(result, set, regions)

  var pieces = List<Piece>(), next: Size = 0, region: Size = 0
  pieces.reserve(set.size + regions.size)
  while next < set.size and region < regions.size {
    invariant next == set.size or every piece in pieces {
      piece.region < region or (piece.region == region and piece.columns.end <= set[next].start)
    }

    invariant every i, whole in regions {
      every x in whole.start..whole.end {
        is_among(pieces, pieces.size, i, x)
          == any j, span in set { span.has(x) and (j < next or i < region) }
      }
    }

    (span, within) = (set[next], regions[region])
    columns = Span { start: max(span.start, within.start), end: min(span.end, within.end) }
    if columns.start < columns.end { pieces.push(Piece { region, columns }) }
    if span.end <= within.end { next += 1 } else { region += 1 }
  }

  pieces
}
