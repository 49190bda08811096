// A wall is one or more edges that lie along each other, from a corner onward.
import ./edge { Edge, PolygonId }
import ./piece { Fill }
import ./point { Point }

pub type Flaw =
  | crossing(Frozen<Edge>, Frozen<Edge>)
  | overlap(PolygonId, PolygonId, near: Point)  // the two may be the same polygon
  | uncovered(PolygonId, near: Point)           // it takes away area that it doesn't have

// `fill` is what's over the wall.
pub type Wall {
  pub readonly edges: List<Frozen<Edge>>,
  pub readonly start: Point,
  pub readonly fill: Fill,
}

pub fn Wall.edge(self) -> read Frozen<Edge> { @edges[0] }

// Groups the edges that leave a corner into walls, from the bottom up.
pub fn walls_from(corner: Point, take edges: List<Frozen<Edge>>, under: Fill) -> List<Wall> {
  edges.sort_with((a, b) => a.turn_to(b) > 0)
  var walls = List<Wall>(), fill = under, first = 0
  for end in 1..=edges.size {
    if end < edges.size and edges[first].turn_to(edges[end]) == 0 { continue }

    fill = fill_over(edges[first..end], fill, corner)
    walls.push(Wall { edges: edges[first..end], start: corner, fill })
    first = end
  }

  walls
}

// Going up through a wall enters each polygon that it's a floor of, and leaves the others.
fn fill_over(edges: [Frozen<Edge>], under: Fill, corner: Point) -> Fill {
  var layers = Map<PolygonId, Int>()
  if under is some(polygon) { layers[polygon] = 1 }
  for edge in edges {
    layers.get_or_insert(edge.polygon, 0) += if edge.is_floor { 1 } else { -1 }
  }

  var fill: Fill = none
  for polygon, count in layers {
    if count < 0 { fail Flaw.uncovered(polygon, corner) }
    for _ in 0..count {
      if fill is some(other) { fail Flaw.overlap(other, polygon, corner) }
      fill = polygon
    }
  }

  fill
}
