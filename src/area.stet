// What it means for a polygon to fill the area next to a spot. The sweep is proved against this
// definition, which looks at every edge and knows nothing of walls or strips.
import ./edge { Edge, PolygonId }
import ./piece { Cut, Fill }
import ./point { Spot }

// A place that's as near to a spot as can be, and on no edge. To get there, go a tiny way from the
// spot along a heading, forward or back, and then a far tinier way to one side.
pub spec data Probe { spot: Spot, heading: Spot, is_after: Bool, is_over: Bool }

pub spec fn Probe.is_at(self, spot: Spot) -> Bool { @spot == spot and @heading.is_forward() }

// Whether the probe comes between an edge's ends, by x and then by y.
pub spec fn Probe.is_level_with(self, edge: Edge) -> Bool {
  (from, to) = (edge.from.value(), edge.to.value())
  @spot.is_between(from, to) or @spot == if @is_after { from } else { to }
}

// Whether the probe is over an edge's line.
pub spec fn Probe.clears(self, edge: Edge) -> Bool {
  turn = edge.direction.value().cross(@heading)
  if edge.height(@spot) != 0 {
    edge.height(@spot) > 0
  } else if turn != 0 {
    (turn > 0) == @is_after
  } else {
    @is_over
  }
}

// 1 if going up through the edge enters the polygon, -1 if it leaves it, and otherwise 0.
pub spec fn step(edge: Edge, polygon: PolygonId) -> Int {
  if edge.polygon != polygon { 0 } else if edge.is_floor { 1 } else { -1 }
}

pub spec fn step_under(edge: Edge, polygon: PolygonId, probe: Probe) -> Int {
  opaque

  if probe.clears(edge) { step(edge, polygon) } else { 0 }
}

// How many times a polygon covers a probe, found by going up to it from far below.
pub spec fn depth(edges: [Frozen<Edge>], polygon: PolygonId, probe: Probe) -> Int {
  opaque

  edges.filter(edge => probe.is_level_with(edge)).sum(edge => step_under(edge, polygon, probe))
}

// The polygon in `fill`, if there is one, covers the probe once, and no other covers it at all.
pub spec fn has_fill(edges: [Frozen<Edge>], probe: Probe, fill: Fill) -> Bool {
  opaque

  every polygon: PolygonId { depth(edges, polygon, probe) == Int(fill == some(polygon)) }
}

pub spec fn is_near(edges: [Frozen<Edge>], spot: Spot, fill: Fill) -> Bool {
  opaque

  any probe: Probe { probe.is_at(spot) and has_fill(edges, probe, fill) }
}

// Whether these are the fills of all the areas around a spot, and of no others.
pub spec fn are_around(edges: [Frozen<Edge>], spot: Spot, fills: [Fill]) -> Bool {
  opaque

  (every fill in fills { is_near(edges, spot, fill) }) and every probe: Probe {
    if probe.is_at(spot) {
      any fill in fills { has_fill(edges, probe, fill) }
    }
  }
}

pub spec fn is_outside(edges: [Frozen<Edge>], spot: Spot) -> Bool {
  are_around(edges, spot, [none])
}

// No area around the spot is covered twice, or is in a hole that's outside its polygon.
pub spec fn is_sound(edges: [Frozen<Edge>], spot: Spot) -> Bool {
  opaque

  every probe: Probe {
    if probe.is_at(spot) {
      any fill: Fill { has_fill(edges, probe, fill) }
    }
  }
}

// Whether a piece has the right fills for every one of its spots.
pub spec fn is_right(edges: [Frozen<Edge>], cut: Cut) -> Bool {
  opaque

  cut.piece.is_well_formed() and every spot: Spot {
    if cut.piece.holds(spot) { are_around(edges, spot, cut.fills) }
  }
}

// Whether a spot that had one place has just one still. Only one that's outside may be dropped.
pub spec fn is_kept(edges: [Frozen<Edge>], spot: Spot, places: Int, had_one: Bool) -> Bool {
  places == Int(had_one) or (places == 0 and is_outside(edges, spot))
}

pub proof fn near_fills_are_listed(edges: [Frozen<Edge>], spot: Spot, fills: [Fill]) {
  require are_around(edges, spot, fills)
  claim every fill in fills { is_near(edges, spot, fill) }
  claim every fill: Fill {
    if is_near(edges, spot, fill) { fills.has(fill) }
  }

  // A probe has only one fill.
  prove every probe: Probe, a: Fill, b: Fill {
    if has_fill(edges, probe, a) and has_fill(edges, probe, b) { a == b }
  }
}
