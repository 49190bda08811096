// Finds the grid points of each piece of the shapes, and decides which region they belong to.
import ./band { Band }
import ./grid { Grid }
import ./layout
import ./piece { Cut, Fill }
import ./shapes { Shapes }
import ./sweep { Sweep }

// What some points are to the regions, which are named by their positions in the file.
pub data Standing {
  owner: Size,          // the one region that they're assigned to
  touches: List<Size>,  // each region that they're in or on
  is_interior: Bool,    // whether the owner is all around them
}

pub data Patch { band: Band, standing: Standing }

// Gives out every grid point that's in or on a region, in bands that have no point in common.
pub type Survey { sweep: Sweep, grid: Grid }

pub fn Survey.new(shapes: Shapes) -> Survey {
  Survey { sweep: Sweep(layout.edges_of(shapes.regions)), grid: shapes.grid }
}

pub fn Survey.is_done(self) -> Bool { @sweep.is_done() }

// Returns the patches that end at the next corner.
pub fn Survey.advance(edit self) -> List<Patch> {
  require not @is_done()

  cuts = @sweep.advance() catch flaw { fail layout.explain(flaw) }
  patches_of(cuts, @grid)
}

fn patches_of(cuts: [Cut], grid: Grid) -> List<Patch> {
  var patches = List<Patch>()
  for cut in cuts {
    standing = standing_among(cut.fills) else continue
    for band in cut.piece.bands(grid) {
      if band.count.sign() > 0 { patches.push(Patch { band, standing }) }
    }
  }

  patches
}

spec fn is_region(fill: Fill, region: Int) -> Bool {
  fill is some(polygon) and polygon.region == region
}

// Judges a point by the areas around it. Returns none if no region fills any of them.
pub fn standing_among(fills: [Fill]) -> Standing? {
  // A point that any region reaches has an owner, which is one of the regions that reach it.
  claim (result is none) == fills.all(fill => fill is none)
  claim if result is some(standing) {
    any fill in fills { is_region(fill, standing.owner) }
  }

  // The region that's listed first wins.
  claim if result is some(standing) {
    every fill in fills {
      if fill is some(polygon) { standing.owner <= polygon.region }
    }
  }

  var touches = fills.filter_map(fill => fill?.region)
  owner = try touches.min()
  touches.sort()
  touches.dedup()
  Standing { owner, touches, is_interior: fills.all(fill => fill?.region == some(owner)) }
}
