// A wall is one or more edges that lie along each other, from a corner onward.
import ./area { Probe, step, step_under }
import ./edge { Edge, PolygonId, is_end, same_line, turns_add_up, turns_back }
import ./piece { Fill }
import ./point { Point, Spot }

part proofs/wall

pub type Flaw =
  | crossing(Frozen<Edge>, Frozen<Edge>)
  | overlap(PolygonId, PolygonId, near: Point)  // the two may be the same polygon
  | uncovered(PolygonId, near: Point)           // it takes away area that it doesn't have

// `fill` is what's over the wall.
pub type Wall {
  pub readonly edges: List<Frozen<Edge>>,
  pub readonly start: Point,
  pub readonly fill: Fill,
}
  claim @edges.size > 0
  claim every edge in @edges { edge.leaves(@start.value()) and @edges[0].turn(edge) == 0 }

pub spec fn Wall.line(self) -> Edge { @edges[0] }

pub fn Wall.edge(self) -> read Frozen<Edge> { @edges[0] }

// The walls leave a corner from the bottom up, and end where some of these edges do.
pub spec fn fan_out(walls: [Wall], edges: [Frozen<Edge>], corner: Spot) -> Bool {
  (every wall in walls { wall.start.value() == corner })
    and (every wall in walls {
      every edge in wall.edges { is_end(edges, edge.to.value()) }
    })
    and (every i in 1..walls.size { walls[i - 1].line().turn(walls[i].line()) > 0 })
}

spec fn steps(edges: [Frozen<Edge>], polygon: PolygonId) -> Int {
  edges.sum(edge => step(edge, polygon))
}

// Whether going up through these edges leads from one fill to the other.
pub spec fn leads(edges: [Frozen<Edge>], under: Fill, over: Fill) -> Bool {
  opaque

  every polygon: PolygonId {
    Int(under == some(polygon)) + steps(edges, polygon) == Int(over == some(polygon))
  }
}

pub spec fn fill_before(walls: [Wall], at: Int, under: Fill) -> Fill {
  if 0 < at <= walls.size { walls[at - 1].fill } else { under }
}

pub spec fn are_filled(walls: [Wall], under: Fill) -> Bool {
  every at, wall in walls { leads(wall.edges, fill_before(walls, at, under), wall.fill) }
}

// Groups the edges that leave a corner into walls, from the bottom up.
pub fn walls_from(corner: Point, take edges: List<Frozen<Edge>>, under: Fill) -> List<Wall> {
  proved require every edge in edges { edge.leaves(corner.value()) }
  claim if succeeds {
    fan_out(result, old edges, corner.value()) and are_filled(result, under)
  }

  claim if succeeds {
    is_permutation(result.flat_map(wall => wall.edges), old edges)
  }

  edges.sort_with((a, b) => a.turn_to(b) > 0)
  prove every edge in edges {
    edge.leaves(corner.value()) and is_end(old edges, edge.to.value())
  }

  prove every edge in edges { edge.turn(edge) == 0 } by { turns_back(edge, edge) }
  var walls = List<Wall>(), fill = under, first = 0
  for end in 1..edges.size + 1 {
    invariant 0 <= first < end and (end <= edges.size or first == edges.size)
    invariant identical(walls.flat_map(wall => wall.edges), edges[..first])
    invariant are_filled(walls, under) and fill == fill_before(walls, walls.size, under)
    invariant every i in first..min(end, edges.size) { edges[first].turn(edges[i]) == 0 }

    invariant if walls.size > 0 and first < edges.size {
      walls[walls.size - 1].line().turn(edges[first]) > 0
    }

    if end < edges.size and are_parallel(edges[first], edges[end]) { continue }

    fill = fill_over(edges[first..end], fill, corner)
    walls.push(Wall { edges: edges[first..end], start: corner, fill })
    first = end
  }

  walls
}

// The order of a sort is only proved if its comparison always returns, and a product of numbers of
// any size may not. So it's checked here, where that costs nothing.
fn are_parallel(earlier: Edge, later: Edge) -> Bool {
  claim earlier.turn(later) >= 0 and result == (earlier.turn(later) == 0)

  turn = earlier.turn_to(later)
  if turn < 0 { panic("the edges were sorted by steepness") }
  turn == 0
}

// Going up through a wall enters each polygon that it's a floor of, and leaves the others.
fn fill_over(edges: [Frozen<Edge>], under: Fill, corner: Point) -> Fill {
  claim if succeeds { leads(edges, under, result) }

  // Most walls are a single edge, and need no map.
  if edges is [edge] {
    if edge.is_floor and under is none { return edge.polygon }
    if not edge.is_floor and under == some(edge.polygon) { return none }
  }

  layers = layers_over(edges, under)
  var fill: Fill = none
  for polygon, count in layers {
    invariant every id: PolygonId {
      Int(fill == some(id)) == if _rest.has(id) { 0 } else { layers.get(id) else 0 }
    }

    if count < 0 { fail Flaw.uncovered(polygon, corner) }
    if count == 0 { continue }
    if fill is some(other) { fail Flaw.overlap(other, polygon, corner) }
    if count > 1 { fail Flaw.overlap(polygon, polygon, corner) }
    fill = polygon
  }

  fill
}

// Returns how many times each polygon covers the area over these edges.
fn layers_over(edges: [Frozen<Edge>], under: Fill) -> Map<PolygonId, Int> {
  claim every id: PolygonId {
    (result.get(id) else 0) == Int(under == some(id)) + steps(edges, id)
  }

  var layers = Map<PolygonId, Int>()
  if under is some(polygon) { layers[polygon] = 1 }
  for at, edge in edges {
    invariant every id: PolygonId {
      (layers.get(id) else 0) == Int(under == some(id)) + steps(edges[..at], id)
    }

    proof one_more_step(edges, at)
    layers.get_or_insert(edge.polygon, 0) += if edge.is_floor { 1 } else { -1 }
  }

  layers
}
