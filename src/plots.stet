// Finds the grid points of each piece of the shapes, and decides which region they belong to.
import ./band { Band }
import ./edge { Edge }
import ./grid { Grid }
import ./layout
import ./point { Point }
import ./shapes { Shapes }
import ./span { Span }
import ./sweep { Fill, Piece }

// What some points are to the regions, which are named by their positions in the file.
pub data Standing {
  owner: Size,          // the one region that they're assigned to
  touches: List<Size>,  // each region that they're in or on
  is_interior: Bool,    // whether the owner is all around them
}

// Passes on every grid point that's in or on a region, in bands that have no point in common.
pub fn for_each_plot(shapes: Shapes, visit: fn(Band, Standing)) {
  layout.cut_regions(shapes.regions, (piece, fills) => {
    standing = standing_among(fills) else return
    for band in bands(piece, shapes.grid) {
      if band.count.sign() > 0 { visit(band, standing) }
    }
  })
}

spec fn is_region(fill: Fill, region: Int) -> Bool {
  fill is some(polygon) and polygon.region == region
}

// Judges a point by the areas around it. Returns none if no region fills any of them.
pub fn standing_among(fills: [Fill]) -> Standing? {
  // A point that any region reaches has an owner, which is one of the regions that reach it.
  claim (result is none) == fills.all(fill => fill is none)
  claim if result is some(standing) {
    any fill in fills { is_region(fill, standing.owner) }
  }

  // The region that's listed first wins.
  claim if result is some(standing) {
    every fill in fills {
      if fill is some(polygon) { standing.owner <= polygon.region }
    }
  }

  var touches = fills.filter_map(fill => fill?.region)
  owner = try touches.min()
  touches.sort()
  touches.dedup()
  Standing { owner, touches, is_interior: fills.all(fill => fill?.region == some(owner)) }
}

fn bands(piece: Piece, grid: Grid) -> List<Band> {
  match piece {
    :corner(at) => {
      column = grid.x.index(at.x) else return []
      row = grid.y.index(at.y) else return []
      [Band.block(Span.only(column), Span.only(row))]
    }
    :stretch(edge, from, to) if edge.is_vertical() => {
      column = grid.x.index(from.x) else return []
      [Band.block(Span.only(column), grid.y.between(from.y, to.y))]
    }
    :stretch(edge, from, to) => [Band.along(grid.x.between(from.x, to.x), grid.line(edge))]
    :strip(floor, ceiling, from, to) => strip_bands(floor, ceiling, from, to, grid)
  }
}

// A strip has the part of its first column that's over `from`, all of the columns in between, and
// the part of its last column that's under `to`.
fn strip_bands(floor: Edge, ceiling: Edge, from: Point, to: Point, grid: Grid) -> List<Band> {
  // While the sweep is on a vertical edge, every point that it passes is on that edge.
  if floor.is_vertical() or ceiling.is_vertical() { return [] }

  lower = grid.line(floor)
  upper = grid.line(ceiling)
  var found: List<Band> = [Band.between(grid.x.between(from.x, to.x), lower, upper)]
  for x in if from.x == to.x { [from.x][..] } else { [from.x, to.x][..] } {
    column = grid.x.index(x) else continue
    var rows = Span {
      from: lower.first_over().floor_at(column),
      to: upper.first_not_under().floor_at(column),
    }

    if x == from.x { rows.from = rows.from.max(grid.y.first_after(from.y)) }
    if x == to.x { rows.to = rows.to.min(grid.y.first_from(to.y)) }
    found.push(Band.block(Span.only(column), rows))
  }

  found
}
