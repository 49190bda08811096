import ./plan { Plan }
import ./plots { Patch, Survey }
import ./whole { Whole }

// A region's grid points. `assigned` leaves out the boundary points that went to other regions.
pub data Counts { interior: Whole, boundary: Whole, assigned: Whole }

// Returns the counts of each region, in the file's order.
pub fn count_regions(plan: Plan) -> List<Counts> {
  var counts = List.filled(plan.region_count, Counts {
    interior: Whole(0),
    boundary: Whole(0),
    assigned: Whole(0),
  })

  var survey = Survey(plan)
  while not survey.is_done() {
    for patch in survey.advance() { add_patch(edit counts, patch) }
  }

  counts
}

fn add_patch(edit counts: List<Counts>, patch: Patch) {
  for region in patch.standing.touches {
    edit own = counts[region]
    if patch.standing.is_interior {
      own.interior = own.interior.add(patch.band.count)
    } else {
      own.boundary = own.boundary.add(patch.band.count)
    }

    if region == patch.standing.owner { own.assigned = own.assigned.add(patch.band.count) }
  }
}
