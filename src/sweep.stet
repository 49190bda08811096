// Cuts polygons into corners, stretches of edge and vertical strips, no two of which share a point.
//
// The sweep visits the corners by x and then by y, and keeps the edges that it's in the middle of
// in order from bottom to top. A corner only ends the strips that it touches, so n corners make a
// few times n pieces.
import ./edge { Edge }
import ./front { Front }
import ./piece { Cut }
import ./point { Point }

pub type Sweep {
  edges: List<Frozen<Edge>>,
  corners: List<Point>,
  started: Size = 0,  // how many of the edges it has reached
  passed: Size = 0,   // how many of the corners it has visited
  front: Front,
}

pub fn Sweep.new(take edges: List<Frozen<Edge>>) -> Sweep {
  edges.sort_with((a, b) => a.from.is_before(b.from))
  corners = corners_of(edges)
  Sweep { edges, corners, front: Front() }
}

fn corners_of(edges: [Frozen<Edge>]) -> List<Point> {
  var corners = edges.flat_map(edge => [edge.from, edge.to])
  corners.sort_with((a, b) => a.is_before(b))
  corners.dedup()
  corners
}

pub fn Sweep.is_done(self) -> Bool { @passed == @corners.size }

// Visits the next corner, and returns the pieces that end there. Some call fails with a Flaw unless
// the edges enclose every spot once or not at all.
pub fn Sweep.advance(edit self) -> List<Cut> {
  require not @is_done()

  corner = @corners[@passed]
  var end = @started
  while end < @edges.size and @edges[end].from == corner { end += 1 }

  cuts = @front.pass(corner, @edges[@started..end])
  @started = end
  @passed += 1
  cuts
}
