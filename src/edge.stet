import ./point { Point, Spot, same_spot }
import ./shapes { Ring }
import ./whole { Whole, equal_by_value }

part proofs/edge

// Identifies a polygon, by the line on which it starts, and gives the position of its region.
pub data PolygonId { line: Int, region: Size }

// An edge runs from its earlier end to its later one. So a vertical edge runs upward, and is
// treated as if it leaned a little to the right: what's on its left counts as over it.
pub type Edge {
  pub readonly from: Point,
  pub readonly to: Point,
  pub readonly direction: Point,
  pub readonly polygon: PolygonId,
  pub readonly is_floor: Bool,  // whether its polygon is over it, and not under it
}
  claim @from.value().is_before(@to.value())
  claim @direction.x.value() == @to.x.value() - @from.x.value()
  claim @direction.y.value() == @to.y.value() - @from.y.value()

// Positive if a spot is over the edge's line, zero if it's on it, and negative if it's under it.
pub spec fn Edge.height(self, spot: Spot) -> Int {
  opaque

  spot.left_of(@from.value(), @to.value())
}

// Positive if the other edge is steeper than this one, and zero if they're parallel.
pub spec fn Edge.turn(self, other: Edge) -> Int {
  @direction.value().cross(other.direction.value())
}

// Whether the edge has started at this spot or before it, and hasn't ended yet.
pub spec fn Edge.spans(self, spot: Spot) -> Bool {
  not spot.is_before(@from.value()) and spot.is_before(@to.value())
}

pub spec fn Edge.leaves(self, spot: Spot) -> Bool { @spans(spot) and @height(spot) == 0 }

pub spec fn is_end(edges: [Frozen<Edge>], spot: Spot) -> Bool {
  any edge in edges { edge.to.value() == spot }
}

// Whether the other edge has an end on each side of this one's line.
pub spec fn Edge.splits(self, other: Edge) -> Bool {
  opaque

  (first, last) = (@height(other.from.value()), @height(other.to.value()))
  first < 0 < last or last < 0 < first
}

// Whether two edges go on from a spot between them, with this one underneath, and don't cross
// later.
pub spec fn Edge.is_under(self, upper: Edge, spot: Spot) -> Bool {
  @spans(spot)
    and upper.spans(spot)
    and @height(spot) >= 0 >= upper.height(spot)
    and (@turn(upper) > 0
      or (@height(spot) != upper.height(spot) and not (@splits(upper) and upper.splits(self))))
}

pub fn Edge.is_vertical(self) -> Bool {
  claim result == (@from.x.value() == @to.x.value())

  proof equal_by_value(@from.x, @to.x)
  @from.x == @to.x
}

// Returns 1 if the point is over the edge's line, 0 if it's on it, and -1 if it's under it.
pub fn Edge.side(self, point: Point) -> Int {
  claim result == @height(point.value()).sign()

  @direction.cross(point.sub(@from)).sign()
}

// Returns 1 if the other edge is steeper than this one, 0 if they're parallel, and otherwise -1.
pub fn Edge.turn_to(self, other: Edge) -> Int {
  claim result == @turn(other).sign()

  @direction.cross(other.direction).sign()
}

// Whether each edge passes right through the other. Touching or sharing a stretch isn't crossing.
pub fn Edge.crosses(self, other: Edge) -> Bool {
  claim result == (@splits(other) and other.splits(self))

  @separates(other) and other.separates(self)
}

fn Edge.separates(self, other: Edge) -> Bool { @side(other.from) * @side(other.to) < 0 }

pub Edge is Shown {
  fn text(self) -> Text { "from {@from} to {@to}" }
}

// Twice the ring's area, which is negative if its corners go clockwise.
pub fn double_area(ring: Ring) -> Whole {
  var total = Whole(0)
  for i, corner in ring.corners {
    total = total.add(corner.cross(ring.corners[(i + 1) % ring.corners.size]))
  }

  total
}

// Returns a ring's edges. Its corners may go either way around, and may be repeated.
pub fn ring_edges(ring: Ring, polygon: PolygonId, is_hole: Bool) -> List<Frozen<Edge>> {
  has_polygon_on_left = (double_area(ring).sign() >= 0) != is_hole
  var edges = List<Frozen<Edge>>()
  for i, corner in ring.corners {
    next = ring.corners[(i + 1) % ring.corners.size]
    if corner == next { continue }

    proof same_spot(corner, next)
    is_forward = corner.is_before(next)
    (from, to) = if is_forward { (corner, next) } else { (next, corner) }
    is_floor = is_forward == has_polygon_on_left
    edges.push(Frozen.of(Edge { from, to, direction: to.sub(from), polygon, is_floor }))
  }

  edges
}
