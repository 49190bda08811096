part of wall

pub proof fn is_straight(wall: Wall, spot: Spot) {
  claim every edge in wall.edges {
    edge.height(spot).sign() == wall.line().height(spot).sign()
  } by {
    same_line(wall.line(), edge, wall.start.value(), spot)
  }
}

// A probe is over all of a wall's edges, or over none.
pub proof fn counts_as_one(wall: Wall, under: Fill, polygon: PolygonId, probe: Probe) {
  require probe.heading.is_forward(), leads(wall.edges, under, wall.fill)
  claim wall.edges.sum(edge => step_under(edge, polygon, probe))
    == if probe.clears(wall.line()) {
      Int(wall.fill == some(polygon)) - Int(under == some(polygon))
    } else {
      0
    }

  is_straight(wall, probe.spot)
  prove every edge in wall.edges { probe.clears(edge) == probe.clears(wall.line()) } by {
    turns_add_up(wall.line().direction.value(), edge.direction.value(), probe.heading)
  }

  if probe.clears(wall.line()) {
    sum_same(wall.edges, edge => step_under(edge, polygon, probe), edge => step(edge, polygon))
  }
}

proof fn one_more_step(edges: [Frozen<Edge>], at: Int) {
  require 0 <= at < edges.size
  claim every polygon: PolygonId {
    steps(edges[..at + 1], polygon) == steps(edges[..at], polygon) + step(edges[at], polygon)
  }
}
