// Finds the grid points of each piece of the shapes, and decides which region they belong to.
import ./band { Band }
import ./layout
import ./piece { Fill }
import ./shapes { Shapes }

// What some points are to the regions, which are named by their positions in the file.
pub data Standing {
  owner: Size,          // the one region that they're assigned to
  touches: List<Size>,  // each region that they're in or on
  is_interior: Bool,    // whether the owner is all around them
}

// Passes on every grid point that's in or on a region, in bands that have no point in common.
pub fn for_each_plot(shapes: Shapes, visit: fn(Band, Standing)) {
  layout.cut_regions(shapes.regions, (piece, fills) => {
    standing = standing_among(fills) else return
    for band in piece.bands(shapes.grid) {
      if band.count.sign() > 0 { visit(band, standing) }
    }
  })
}

spec fn is_region(fill: Fill, region: Int) -> Bool {
  fill is some(polygon) and polygon.region == region
}

// Judges a point by the areas around it. Returns none if no region fills any of them.
pub fn standing_among(fills: [Fill]) -> Standing? {
  // A point that any region reaches has an owner, which is one of the regions that reach it.
  claim (result is none) == fills.all(fill => fill is none)
  claim if result is some(standing) {
    any fill in fills { is_region(fill, standing.owner) }
  }

  // The region that's listed first wins.
  claim if result is some(standing) {
    every fill in fills {
      if fill is some(polygon) { standing.owner <= polygon.region }
    }
  }

  var touches = fills.filter_map(fill => fill?.region)
  owner = try touches.min()
  touches.sort()
  touches.dedup()
  Standing { owner, touches, is_interior: fills.all(fill => fill?.region == some(owner)) }
}
