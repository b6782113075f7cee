// Finds whether an outline crosses itself, without trying every pair of its edges.
//
// A line sweeps across the wall from the left, and the edges that it's passing are kept in order
// from the bottom. Two edges are neighbors there before they cross, so only neighbors are compared.
// This is Shamos and Hoey's method, but here edges may touch or lie along each other.
import ./axis { max_millimeters }
import ./windows { Point }

// The sweep meets `start` before `end`.
data Edge { start: Point, end: Point }

// When the sweep meets a point. It leans a little, so that it goes up an upright edge.
fn time_of(point: Point) -> Int { point.x * (max_millimeters + 1) + point.y }

// This is positive for a point that's above the edge's line, 0 on it and negative below it.
fn Edge.side_of(self, point: Point) -> Int {
  (@end.x - @start.x) * (point.y - @start.y) - (@end.y - @start.y) * (point.x - @start.x)
}

// Whether this edge is nowhere above the other, while the sweep is passing both. If neither is
// under the other, they cross, and if each is, they're on one line.
fn Edge.is_under(self, other: Edge) -> Bool {
  (@side_of(other.start) >= 0 and @side_of(other.end) >= 0)
    or (other.side_of(@start) <= 0 and other.side_of(@end) <= 0)
}

pub fn crosses_itself(corners: [Point]) -> Bool {
  edges = edges_of(corners)
  var by_end = List.filled_by(edges.size, i => u32(i))
  by_end.sort_by_int(i => time_of(edges[i].end))

  // These are positions in `edges`, since they're quicker to move than the edges would be.
  var passing = List<u32>(), next: u32 = 0
  for ending in by_end {
    while next < edges.size and time_of(edges[next].start) < time_of(edges[ending].end) {
      at = place_of(edges, passing, next)
      passing.insert(at, next)
      if is_out_of_order(edges, passing, at + 1) { return true }
      next += 1
    }

    at = place_of(edges, passing, ending)
    if passing.get(at) != ending { panic("edges stay in order until two of them cross") }
    _ = passing.remove(at)
    if is_out_of_order(edges, passing, at) { return true }
  }

  false
}

// Lists the edges in the order that they start. A repeated corner makes none.
fn edges_of(corners: [Point]) -> List<Edge> {
  var edges = List<Edge>()
  for i, corner in corners {
    next = corners[(i + 1) % corners.size]
    if time_of(corner) < time_of(next) { edges.push(Edge { start: corner, end: next }) }
    if time_of(next) < time_of(corner) { edges.push(Edge { start: next, end: corner }) }
  }

  edges.sort_by_int(edge => time_of(edge.start))
  edges
}

// Returns where an edge belongs among those being passed. The one before that place is under it.
// Edges on one line are kept in the order that they start, so that each can be found again.
fn place_of(edges: [Edge], passing: [u32], edge: u32) -> Size {
  passing.partition_point(other => {
    edges[other].is_under(edges[edge]) and (other < edge or not edges[edge].is_under(edges[other]))
  })
}

// Whether there are neighbors on both sides of a place, and the first isn't under the second.
fn is_out_of_order(edges: [Edge], passing: [u32], at: Size) -> Bool {
  0 < at < passing.size and not edges[passing[at - 1]].is_under(edges[passing[at]])
}
