// Finds whether an outline crosses itself, without trying every pair of its edges.
//
// A line sweeps across the wall from the left, and the edges that it's passing are kept in order
// from the bottom. Two edges are neighbors there before they cross, so only neighbors are compared.
// This is Shamos and Hoey's method, but here edges may touch or lie along each other.
part proofs/crossing

import ./axis { max_millimeters }
import ./windows { Point }

// This is positive if going from a to b and then to c turns left, and negative if it turns right.
spec fn turn(a: Point, b: Point, c: Point) -> Int {
  opaque

  (b.x - a.x) * (c.y - a.y) - (b.y - a.y) * (c.x - a.x)
}

// Whether c and d are on opposite sides of the line through a and b, and neither is on it.
spec fn separates(a: Point, b: Point, c: Point, d: Point) -> Bool {
  turn(a, b, c) < 0 < turn(a, b, d) or turn(a, b, d) < 0 < turn(a, b, c)
}

// The rule: two edges cross at a single point that's an end of neither, which is just when each
// one's line separates the other's ends.
pub spec fn is_crossed(corners: [Point]) -> Bool {
  opaque

  any i, a in corners {
    any j, c in corners {
      b = corners[(i + 1) % corners.size]
      d = corners[(j + 1) % corners.size]
      separates(a, b, c, d) and separates(c, d, a, b)
    }
  }
}

type Edge { start: Point, end: Point }
  claim time_of(@start) < time_of(@end)

// When the sweep meets a point. It leans a little, so that it goes up an upright edge.
fn time_of(point: Point) -> Int { point.x * (max_millimeters + 1) + point.y }

// This is positive for a point that's above the edge's line, 0 on it and negative below it.
fn Edge.side_of(self, point: Point) -> Int {
  claim result == turn(@start, @end, point)

  (@end.x - @start.x) * (point.y - @start.y) - (@end.y - @start.y) * (point.x - @start.x)
}

// Whether this edge is nowhere above the other, while the sweep is passing both. If neither is
// under the other, they cross, and if each is, they're on one line.
fn Edge.is_under(self, other: Edge) -> Bool {
  claim result == under(self, other)

  (@side_of(other.start) >= 0 and @side_of(other.end) >= 0)
    or (other.side_of(@start) <= 0 and other.side_of(@end) <= 0)
}

pub fn crosses_itself(corners: [Point]) -> Bool {
  claim result == is_crossed(corners)

  edges = edges_of(corners)
  proof same_crossings(corners, edges)
  any_cross(edges, in_order_of_ends(edges))
}

fn any_cross(edges: [Edge], by_end: [u32]) -> Bool {
  proved require start_in_order(edges), end_in_order(edges, by_end)
  claim result == have_crossing(edges)

  // These are positions in `edges`, since they're quicker to move than the edges would be.
  var passing = List<u32>(), next: u32 = 0
  for done, ending in by_end {
    // The edges being passed are in order, and those that have ended cross nothing.
    invariant is_stacked(edges, passing) and is_swept(edges, by_end, done, next, passing)

    while next < edges.size and time_of(edges[next].start) < time_of(edges[ending].end) {
      proof can_enter(edges, by_end, done, next, passing)
      if not enter(edges, edit passing, next) { return true }
      next += 1
    }

    spec before = passing
    proof can_leave(edges, by_end, done, next, passing)
    if not leave(edges, edit passing, ending) { return true }
    proof left(edges, by_end, done, next, before, passing)
  }

  false
}

// Adds an edge that the sweep has reached. Returns false if that shows a crossing.
fn enter(edges: [Edge], edit passing: List<u32>, edge: u32) -> Bool {
  proved require edge < edges.size and not passing.has(edge)
  proved require is_stacked(edges, passing), all_span(edges, passing, edges[edge].start)
  claim result or have_crossing(edges)
  claim if result { is_stacked(edges, passing) }
  claim every other: u32 {
    passing.has(other) == ((old passing).has(other) or other == edge)
  }

  at = place_of(edges, passing, edge)
  passing.insert(at, edge)
  if is_out_of_order(edges, passing, at + 1) { return false }
  proof stacked_with(edges, old passing, passing, at, edge)
  true
}

// Removes an edge that the sweep has come to the end of. Returns false if that shows a crossing.
fn leave(edges: [Edge], edit passing: List<u32>, edge: u32) -> Bool {
  proved require edge < edges.size
  proved require is_stacked(edges, passing), all_reach(edges, passing, edges[edge].end)
  claim result or have_crossing(edges)
  claim if result { is_stacked(edges, passing) }
  claim (old passing).has(edge)
  claim every other: u32 {
    passing.has(other) == ((old passing).has(other) and other != edge)
  }

  claim every other in old passing { not cross(edges[edge], edges[other]) }

  at = place_of(edges, passing, edge)
  if passing.get(at) != edge { panic("edges stay in order until two of them cross") }
  proof ends_clear(edges, passing, at)
  _ = passing.remove(at)
  not is_out_of_order(edges, passing, at)
}

fn in_order_of_ends(edges: [Edge]) -> List<u32> {
  claim end_in_order(edges, result)

  var positions = List.filled_by(edges.size, i => u32(i))
  positions.sort_by_int(i => time_of(edges[i].end))
  positions
}

// Lists the edges in the order that they start. A repeated corner makes none.
fn edges_of(corners: [Point]) -> List<Edge> {
  claim start_in_order(result) and are_edges(result, corners, corners.size)

  var edges = List<Edge>()
  for i, corner in corners {
    invariant are_edges(edges, corners, i)

    next = corners[(i + 1) % corners.size]
    if time_of(corner) < time_of(next) { edges.push(Edge { start: corner, end: next }) }
    if time_of(next) < time_of(corner) { edges.push(Edge { start: next, end: corner }) }
  }

  edges.sort_by_int(edge => time_of(edge.start))
  edges
}

// Returns where an edge belongs among those being passed. The one before that place is under it.
// Edges on one line are kept in the order that they start, so that each can be found again.
fn place_of(edges: [Edge], passing: [u32], edge: u32) -> Size {
  proved require edge < edges.size and every other in passing { other < edges.size }
  claim result <= passing.size
  claim result == 0 or under(edges[passing[result - 1]], edges[edge])
  claim result == passing.size
    or under(edges[edge], edges[passing[result]])
    or cross(edges[edge], edges[passing[result]])

  passing.partition_point(other => {
    edges[other].is_under(edges[edge]) and (other < edge or not edges[edge].is_under(edges[other]))
  })
}

// Whether there are neighbors on both sides of a place, and the first isn't under the second.
fn is_out_of_order(edges: [Edge], passing: [u32], at: Size) -> Bool {
  0 < at < passing.size and not edges[passing[at - 1]].is_under(edges[passing[at]])
}
