// The pieces that shapes are cut into, and the grid points of each.
import ./band { Band }
import ./edge { Edge, PolygonId, stays_under }
import ./grid { Grid }
import ./line { Line }
import ./point { Point, Spot }
import ./span { Span }
import ./whole { Index, Whole }

part proofs/piece

// A stretch or a strip has the points that come after `from` and before `to`, by x and then by y.
pub type Piece =
  | corner(Point)
  | stretch(edge: Frozen<Edge>, from: Point, to: Point)
  | strip(floor: Frozen<Edge>, ceiling: Frozen<Edge>, from: Point, to: Point)

// The polygon that fills some area, if any does.
pub type Fill = PolygonId?

// A piece, and the fill of each area that it's in or next to.
pub data Cut { piece: Piece, fills: List<Fill> }

pub spec fn Piece.holds(self, spot: Spot) -> Bool {
  match self {
    :corner(at) => spot == at.value()
    :stretch(edge, from, to) => is_between(spot, from, to) and edge.height(spot) == 0
    :strip(floor, ceiling, from, to) =>
      is_between(spot, from, to) and floor.height(spot) > 0 and ceiling.height(spot) < 0
  }
}

pub spec fn times_cut(cuts: [Cut], spot: Spot) -> Int { cuts.count(cut => cut.piece.holds(spot)) }

spec fn is_between(spot: Spot, from: Point, to: Point) -> Bool {
  from.value().is_before(spot) and spot.is_before(to.value())
}

// A stretch ends on its edge, and a strip has its floor under its ceiling all the way.
pub spec fn Piece.is_well_formed(self) -> Bool {
  match self {
    :corner(_) => true
    :stretch(edge, from, to) => edge.height(from.value()) == 0 and edge.height(to.value()) == 0
    :strip(floor, ceiling, from, to) => is_strip(floor, ceiling, from, to)
  }
}

spec fn is_strip(floor: Edge, ceiling: Edge, from: Point, to: Point) -> Bool {
  floor.is_under(ceiling, from.value())
    and from.value().is_before(to.value())
    and not floor.to.value().is_before(to.value())
    and not ceiling.to.value().is_before(to.value())
}

pub spec fn times_held(bands: [Band], column: Int, row: Int) -> Int {
  bands.count(band => band.holds(column, row))
}

// Returns the piece's grid points.
pub fn Piece.bands(self, grid: Grid) -> List<Band> {
  proved require @is_well_formed()

  // Each grid point of the piece is in exactly one band, and no other point is in any.
  claim every column: Index, row: Index {
    times_held(result, column.value, row.value) == Int(@holds(grid.at(column.value, row.value)))
  }

  match self {
    :corner(at) => corner_bands(at, grid)
    :stretch(edge, from, to) => stretch_bands(edge, from, to, grid)
    :strip(floor, ceiling, from, to) => strip_bands(floor, ceiling, from, to, grid)
  }
}

fn corner_bands(at: Point, grid: Grid) -> List<Band> {
  claim every column: Index, row: Index {
    times_held(result, column.value, row.value)
      == Int(grid.at(column.value, row.value) == at.value())
  }

  column = grid.x.index(at.x) else return []
  row = grid.y.index(at.y) else return []
  [Band.block(Span.only(column), Span.only(row))]
}

fn stretch_bands(edge: Edge, from: Point, to: Point, grid: Grid) -> List<Band> {
  proved require edge.height(from.value()) == 0 and edge.height(to.value()) == 0
  claim every column: Index, row: Index {
    spot = grid.at(column.value, row.value)
    times_held(result, column.value, row.value)
      == Int(is_between(spot, from, to) and edge.height(spot) == 0)
  }

  if edge.is_vertical() {
    prove every spot: Spot { (edge.height(spot) == 0) == (spot.x == edge.from.x.value()) }
    column = grid.x.index(from.x) else return []
    return [Band.block(Span.only(column), grid.y.between(from.y, to.y))]
  }

  prove every column: Index, row: Index {
    spot = grid.at(column.value, row.value)
    if edge.height(spot) == 0 and edge.height(from.value()) == 0 and edge.height(to.value()) == 0 {
      is_between(spot, from, to) == (from.x.value() < spot.x < to.x.value())
    }
  } by {
    meets_a_column_once(edge, grid.at(column.value, row.value), from.value())
    meets_a_column_once(edge, grid.at(column.value, row.value), to.value())
  }

  [Band.along(grid.x.between(from.x, to.x), grid.line(edge))]
}

// A strip has the part of its first column that's over `from`, all of the columns in between, and
// the part of its last column that's under `to`.
fn strip_bands(floor: Edge, ceiling: Edge, from: Point, to: Point, grid: Grid) -> List<Band> {
  proved require is_strip(floor, ceiling, from, to)
  claim every column: Index, row: Index {
    spot = grid.at(column.value, row.value)
    times_held(result, column.value, row.value)
      == Int(is_between(spot, from, to) and floor.height(spot) > 0 and ceiling.height(spot) < 0)
  }

  // While the sweep is on a vertical edge, every point that it passes is on that edge.
  if floor.is_vertical() or ceiling.is_vertical() { return [] }

  lower = grid.line(floor)
  upper = grid.line(ceiling)
  prove every column: Index, row: Index {
    spot = grid.at(column.value, row.value)
    if is_between(spot, from, to) { floor.height(spot) > 0 or ceiling.height(spot) < 0 }
  } by {
    stays_under(floor, ceiling, from.value(), grid.at(column.value, row.value))
  }

  var found: List<Band> = [Band.between(grid.x.between(from.x, to.x), lower, upper)]
  prove every column: Index, row: Index {
    spot = grid.at(column.value, row.value)
    found[0].holds(column.value, row.value)
      == (from.x.value() < spot.x < to.x.value()
        and floor.height(spot) > 0
        and ceiling.height(spot) < 0)
  }

  prove every column: Index, row: Index {
    spot = grid.at(column.value, row.value)
    times_held(found, column.value, row.value) == Int(
      from.x.value() < spot.x < to.x.value() and floor.height(spot) > 0 and ceiling.height(spot) < 0
    )
  }

  add_end(edit found, from.x, lower, upper, from, to, grid)
  if from.x.is_below(to.x) { add_end(edit found, to.x, lower, upper, from, to, grid) }
  found
}

// Adds the points that a strip has at its first or its last x.
fn add_end(
  edit found: List<Band>,
  x: Whole,
  lower: Line,
  upper: Line,
  from: Point,
  to: Point,
  grid: Grid,
) {
  proved require from.x.value() <= x.value() <= to.x.value()
  claim every column: Index, row: Index {
    (i, j) = (column.value, row.value)
    is_added = grid.x.at(i) == x.value()
      and is_between(grid.at(i, j), from, to)
      and lower.side(i, j) > 0
      and upper.side(i, j) < 0
    times_held(found, i, j) == times_held(old found, i, j) + Int(is_added)
  }

  column = grid.x.index(x) else return
  var rows = Span {
    from: lower.first_over().floor_at(column),
    to: upper.first_not_under().floor_at(column),
  }

  if x.is_at_most(from.x) { rows.from = rows.from.max(grid.y.first_after(from.y)) }
  if to.x.is_at_most(x) { rows.to = rows.to.min(grid.y.first_from(to.y)) }
  band = Band.block(Span.only(column), rows)

  proof one_more_band(found, band)
  found.push(band)
}
