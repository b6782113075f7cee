// Why the sweep misses no crossing. Each of the edges being passed is under the next, so all that
// are before an edge are below each of its ends, and all that are after it are above them.
part of crossing

spec fn Edge.side(self, point: Point) -> Int { turn(@start, @end, point) }

spec fn under(a: Edge, b: Edge) -> Bool {
  (a.side(b.start) >= 0 and a.side(b.end) >= 0) or (b.side(a.start) <= 0 and b.side(a.end) <= 0)
}

spec fn cross(a: Edge, b: Edge) -> Bool { not under(a, b) and not under(b, a) }

spec fn have_crossing(edges: [Edge]) -> Bool {
  any a in edges {
    any b in edges { cross(a, b) }
  }
}

// Whether a is no higher than b where one of them starts.
spec fn starts_under(a: Edge, b: Edge) -> Bool { a.side(b.start) >= 0 or b.side(a.start) <= 0 }

spec fn Edge.spans(self, point: Point) -> Bool {
  time_of(@start) <= time_of(point) <= time_of(@end)
}

spec fn Edge.reaches(self, point: Point) -> Bool {
  time_of(@start) < time_of(point) <= time_of(@end)
}

// Two edges

// Relates a point's side of each edge to the gap between the edges, at that point's time.
proof fn gap(a: Edge, b: Edge, p: Point) {
  claim (time_of(b.end) - time_of(b.start)) * a.side(p)
      - (time_of(a.end) - time_of(a.start)) * b.side(p)
    == (time_of(b.end) - time_of(p)) * a.side(b.start)
      + (time_of(p) - time_of(b.start)) * a.side(b.end)
}

proof fn slopes(a: Edge, b: Edge) {
  claim a.side(b.end) - a.side(b.start) == b.side(a.start) - b.side(a.end)
}

proof fn on_own_line(a: Edge) { claim a.side(a.start) == 0 and a.side(a.end) == 0 }

proof fn sides_agree(a: Edge, b: Edge, p: Point) {
  require under(a, b), a.spans(p), b.spans(p)
  claim if b.side(p) >= 0 { a.side(p) >= 0 }
  claim if a.side(p) <= 0 { b.side(p) <= 0 }

  gap(a, b, p)
  gap(b, a, p)
}

proof fn stays_under(a: Edge, b: Edge, p: Point) {
  require starts_under(a, b), a.reaches(p), b.reaches(p), a.side(p) >= 0, b.side(p) <= 0
  claim under(a, b) or (cross(a, b) and p != a.end and p != b.end)

  gap(a, b, p)
  gap(b, a, p)
}

proof fn apart(a: Edge, b: Edge) {
  require time_of(a.end) <= time_of(b.start)
  claim not cross(a, b)

  gap(a, b, a.end)
  slopes(a, b)
  on_own_line(a)
}

// The edges being passed

spec fn are_neighbors_in_order(edges: [Edge], passing: [u32]) -> Bool {
  (every edge in passing { edge < edges.size })
    and every i in 1..passing.size { under(edges[passing[i - 1]], edges[passing[i]]) }
}

spec fn is_stacked(edges: [Edge], passing: [u32]) -> Bool {
  are_neighbors_in_order(edges, passing) and every j, b in passing {
    every i in 0..j {
      passing[i] != b and starts_under(edges[passing[i]], edges[b])
    }
  }
}

spec fn all_span(edges: [Edge], passing: [u32], p: Point) -> Bool {
  every edge in passing { edge < edges.size and edges[edge].spans(p) }
}

spec fn all_reach(edges: [Edge], passing: [u32], p: Point) -> Bool {
  every edge in passing { edge < edges.size and edges[edge].reaches(p) }
}

proof fn all_below(edges: [Edge], passing: [u32], at: Int, p: Point) {
  require are_neighbors_in_order(edges, passing), all_span(edges, passing, p)
  require 0 <= at < passing.size, edges[passing[at]].side(p) >= 0
  decreases at
  claim every i in 0..at { edges[passing[i]].side(p) >= 0 }

  if at > 0 {
    sides_agree(edges[passing[at - 1]], edges[passing[at]], p)
    all_below(edges, passing, at - 1, p)
  }
}

proof fn all_above(edges: [Edge], passing: [u32], at: Int, p: Point) {
  require are_neighbors_in_order(edges, passing), all_span(edges, passing, p)
  require 0 <= at < passing.size, edges[passing[at]].side(p) <= 0
  decreases passing.size - at
  claim every i in at + 1..passing.size { edges[passing[i]].side(p) <= 0 }

  if at + 1 < passing.size {
    sides_agree(edges[passing[at]], edges[passing[at + 1]], p)
    all_above(edges, passing, at + 1, p)
  }
}

proof fn stacked_with(edges: [Edge], before: [u32], after: [u32], at: Int, edge: u32) {
  require 0 <= at <= before.size, after == before[..at] + [edge] + before[at..]
  require edge < edges.size, not before.has(edge)
  require is_stacked(edges, before), all_span(edges, before, edges[edge].start)
  require at == 0 or under(edges[before[at - 1]], edges[edge])
  require at == before.size or under(edges[edge], edges[before[at]])
  claim is_stacked(edges, after)

  all_below(edges, after, at, edges[edge].start)
  all_above(edges, after, at, edges[edge].start)
}

proof fn ends_clear(edges: [Edge], passing: [u32], at: Int) {
  require 0 <= at < passing.size, is_stacked(edges, passing)
  require all_reach(edges, passing, edges[passing[at]].end)
  claim every other in passing { not cross(edges[passing[at]], edges[other]) }
  claim if 0 < at < passing.size - 1 {
    under(edges[passing[at - 1]], edges[passing[at + 1]])
      or cross(edges[passing[at - 1]], edges[passing[at + 1]])
  }

  edge = edges[passing[at]]
  all_below(edges, passing, at, edge.end)
  all_above(edges, passing, at, edge.end)

  // Each other edge is on the side of this one that it started on.
  prove every i in 0..at { under(edges[passing[i]], edge) } by {
    stays_under(edges[passing[i]], edge, edge.end)
  }

  prove every i in at + 1..passing.size { under(edge, edges[passing[i]]) } by {
    stays_under(edge, edges[passing[i]], edge.end)
  }
}

// The whole sweep

spec fn start_in_order(edges: [Edge]) -> Bool {
  every j, edge in edges {
    every i in 0..j { time_of(edges[i].start) <= time_of(edge.start) }
  }
}

spec fn end_in_order(edges: [Edge], by_end: [u32]) -> Bool {
  (every edge in by_end { edge < edges.size })
    and (every edge in 0..edges.size {
      any listed in by_end { listed == edge }
    })
    and every j, edge in by_end {
      every i in 0..j { time_of(edges[by_end[i]].end) <= time_of(edges[edge].end) }
    }
}

spec fn is_clear(edges: [Edge], edge: Int) -> Bool {
  0 <= edge < edges.size and every other in edges { not cross(edges[edge], other) }
}

// The edges before `next` have started. The first `done` in `by_end` have ended, and cross nothing.
spec fn is_swept(edges: [Edge], by_end: [u32], done: Int, next: Int, passing: [u32]) -> Bool {
  opaque

  0 <= done <= by_end.size
    and 0 <= next <= edges.size
    and (every edge: u32 {
      passing.has(edge) == (edge < next and not by_end[..done].has(edge))
    })
    and (every edge in by_end[..done] { edge < next and is_clear(edges, edge) })
    and every edge in by_end[done..] {
      edge < edges.size
        and every i in 0..next { time_of(edges[i].start) < time_of(edges[edge].end) }
    }
}

proof fn can_enter(edges: [Edge], by_end: [u32], done: Int, next: u32, passing: [u32]) {
  require start_in_order(edges), end_in_order(edges, by_end)
  require is_swept(edges, by_end, done, next, passing), 0 <= done < by_end.size, next < edges.size
  require time_of(edges[next].start) < time_of(edges[by_end[done]].end)
  claim not passing.has(next) and all_span(edges, passing, edges[next].start)
}

proof fn can_leave(edges: [Edge], by_end: [u32], done: Int, next: u32, passing: [u32]) {
  require end_in_order(edges, by_end)
  require is_swept(edges, by_end, done, next, passing), 0 <= done < by_end.size
  claim all_reach(edges, passing, edges[by_end[done]].end)
}

proof fn left(edges: [Edge], by_end: [u32], done: Int, next: u32, before: [u32], after: [u32]) {
  require start_in_order(edges), end_in_order(edges, by_end)
  require is_swept(edges, by_end, done, next, before), 0 <= done < by_end.size
  require next >= edges.size or time_of(edges[next].start) >= time_of(edges[by_end[done]].end)
  require before.has(by_end[done])
  require every other: u32 {
    after.has(other) == (before.has(other) and other != by_end[done])
  }

  require every other in before {
    other < edges.size and not cross(edges[by_end[done]], edges[other])
  }

  claim is_swept(edges, by_end, done + 1, next, after)

  edge = edges[by_end[done]]
  prove every i in next..edges.size { not cross(edge, edges[i]) } by { apart(edge, edges[i]) }
  prove every i in 0..next { not cross(edge, edges[i]) } by {
    prove before.has(u32(i)) or by_end[..done].has(u32(i))
  }
}

// An outline's edges

// Whether the edge joins corner i to the next, either way round.
spec fn Edge.follows(self, corners: [Point], i: Int) -> Bool {
  0 <= i < corners.size and {
    (a, b) = (corners[i], corners[(i + 1) % corners.size])
    (@start == a and @end == b) or (@start == b and @end == a)
  }
}

// Whether these are the edges that follow the first `count` corners.
spec fn are_edges(edges: [Edge], corners: [Point], count: Int) -> Bool {
  0 <= count <= corners.size
    and (every edge in edges {
      any i in 0..count { edge.follows(corners, i) }
    })
    and every i in 0..count {
      corners[i] == corners[(i + 1) % corners.size]
        or any edge in edges { edge.follows(corners, i) }
    }
}

proof fn reversed(a: Point, b: Point, c: Point) {
  about turn(a, b, c)
  claim turn(b, a, c) == -turn(a, b, c)
}

proof fn same_crossings(corners: [Point], edges: [Edge]) {
  require are_edges(edges, corners, corners.size)
  claim have_crossing(edges) == is_crossed(corners)
}
