// Cuts polygons into corners, stretches of edge and vertical strips, no two of which share a point.
//
// The sweep visits the corners by x and then by y, and keeps the edges that it's in the middle of
// in order from bottom to top. A corner only ends the strips that it touches, so n corners make a
// few times n pieces.
import ./edge { Edge, PolygonId }
import ./piece { Fill, Piece }
import ./point { Point }

pub type Flaw =
  | crossing(Frozen<Edge>, Frozen<Edge>)
  | overlap(PolygonId, PolygonId, near: Point)  // the two may be the same polygon
  | uncovered(PolygonId, near: Point)           // it takes away area that it doesn't have

// One or more edges that lie along each other, and the strip over them.
type Wall { edges: List<Frozen<Edge>>, start: Point, fill: Fill, strip_start: Point }

fn Wall.edge(self) -> read Frozen<Edge> { @edges[0] }

type Sweep { walls: List<Box<Wall>> = [] }

// Passes each piece to `visit`, with the fill of each area that it's in or next to. Fails with a
// Flaw unless the edges enclose every spot once or not at all.
pub fn cut(take edges: List<Frozen<Edge>>, visit: fn(Piece, [Fill])) {
  edges.sort_with((a, b) => a.from.is_before(b.from))
  var corners = edges.flat_map(edge => [edge.from, edge.to])
  corners.sort_with((a, b) => a.is_before(b))
  corners.dedup()

  var sweep = Sweep {}, started = 0
  for corner in corners {
    first = started
    while started < edges.size and edges[started].from == corner { started += 1 }
    sweep.pass(corner, edges[first..started], visit)
  }
}

// Replaces the walls that reach a corner with those that leave it.
fn Sweep.pass(edit self, corner: Point, starting: [Frozen<Edge>], visit: fn(Piece, [Fill])) {
  low = @walls.partition_point(wall => wall.edge().side(corner) > 0)
  var high = low
  while high < @walls.size and @walls[high].edge().side(corner) == 0 { high += 1 }

  var fills = List<Fill>()
  for at in low..=high {
    fills.push(@fill_under(at))
    if @fill_under(at) is not none {
      floor = @walls[at - 1]
      visit(:strip(floor.edge(), @walls[at].edge(), floor.strip_start, corner), [floor.fill])
    }
  }

  for at in low..high {
    wall = @walls[at]
    visit(:stretch(wall.edge(), wall.start, corner), [@fill_under(at), wall.fill])
  }

  leaving =
    walls_from(corner, passing_edges(@walls[low..high], corner) + starting, @fill_under(low))
  for wall in leaving { fills.push(wall.fill) }
  visit(:corner(corner), fills)

  if low > 0 { @walls[low - 1].strip_start = corner }
  top = low + leaving.size
  @replace(low, high, leaving)
  @check_neighbors(low)
  if top > low { @check_neighbors(top) }
}

fn Sweep.fill_under(self, at: Int) -> Fill {
  if at == 0 { none } else { @walls[at - 1].fill }
}

// Most corners replace one wall with another, and then the rest don't have to move.
fn Sweep.replace(edit self, low: Int, high: Int, take walls: List<Box<Wall>>) {
  var at = low
  for wall in take walls {
    if at < high { @walls[at] = wall } else { @walls.insert(at, wall) }
    at += 1
  }

  if at < high { @walls.remove_range(at, high) }
}

// Two walls become neighbors before they cross, unless they cross at a corner. So this finds a
// crossing while the walls are still in order.
fn Sweep.check_neighbors(self, at: Int) {
  if 0 < at < @walls.size and @walls[at - 1].edge().crosses(@walls[at].edge()) {
    fail Flaw.crossing(@walls[at - 1].edge(), @walls[at].edge())
  }
}

// Returns the edges that go on past a corner that these walls reach.
fn passing_edges(walls: [Box<Wall>], corner: Point) -> List<Frozen<Edge>> {
  passing = walls.flat_map(wall => wall.edges.filter(edge => edge.to != corner))
  if passing.first_where(edge => edge.turn_to(passing[0]) != 0) is some(edge) {
    fail Flaw.crossing(passing[0], edge)
  }

  passing
}

// Groups the edges that leave a corner into walls, from the bottom up.
fn walls_from(corner: Point, take edges: List<Frozen<Edge>>, under: Fill) -> List<Box<Wall>> {
  edges.sort_with((a, b) => a.turn_to(b) > 0)
  var walls = List<Box<Wall>>(), fill = under, first = 0
  for end in 1..=edges.size {
    if end < edges.size and edges[first].turn_to(edges[end]) == 0 { continue }

    fill = fill_over(edges[first..end], fill, corner)
    walls.push(Box.of(Wall { edges: edges[first..end], start: corner, fill, strip_start: corner }))
    first = end
  }

  walls
}

// Going up through a wall enters each polygon that it's a floor of, and leaves the others.
fn fill_over(edges: [Frozen<Edge>], under: Fill, corner: Point) -> Fill {
  var layers = Map<PolygonId, Int>()
  if under is some(polygon) { layers[polygon] = 1 }
  for edge in edges {
    layers.get_or_insert(edge.polygon, 0) += if edge.is_floor { 1 } else { -1 }
  }

  var fill: Fill = none
  for polygon, count in layers {
    if count < 0 { fail Flaw.uncovered(polygon, corner) }
    for _ in 0..count {
      if fill is some(other) { fail Flaw.overlap(other, polygon, corner) }
      fill = polygon
    }
  }

  fill
}
