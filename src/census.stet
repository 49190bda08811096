import ./plots
import ./shapes { Shapes }
import ./whole { Whole }

// A region's grid points. `assigned` leaves out the boundary points that went to other regions.
pub data Counts { interior: Whole, boundary: Whole, assigned: Whole }

// Returns the counts of each region, in the file's order.
pub fn count_regions(shapes: Shapes) -> List<Counts> {
  var counts =
    shapes.regions.map(_ => Counts { interior: Whole(0), boundary: Whole(0), assigned: Whole(0) })
  plots.for_each_plot(shapes, (band, standing) => {
    for region in standing.touches {
      edit own = counts[region]
      if standing.is_interior {
        own.interior = own.interior.add(band.count)
      } else {
        own.boundary = own.boundary.add(band.count)
      }

      if region == standing.owner { own.assigned = own.assigned.add(band.count) }
    }
  })

  counts
}
