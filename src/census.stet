import ./choice { Choice }
import ./chosen_plots { ChosenPlots }
import ./numbering { Numbering }
import ./plan { Plan }
import ./plots { Patch, Survey, one_more_patch, total_is_exact, total_of }
import ./whole { Whole }

// A region's grid points. `assigned` leaves out the boundary points that went to other regions.
pub data Counts { interior: Whole, boundary: Whole, assigned: Whole }

spec fn Counts.are_exact(self, plan: Plan, region: Int) -> Bool {
  plan.has_count(:interior(region), @interior.value())
    and plan.has_count(:boundary(region), @boundary.value())
    and plan.has_count(:assigned(region), @assigned.value())
}

spec fn assigned_in(regions: [Counts]) -> Int { regions.sum(own => own.assigned.value()) }

// Returns the counts of each region, in the file's order.
pub fn count_regions(plan: Plan) -> List<Counts> {
  // Each count is what visiting every grid point would give.
  claim if succeeds {
    result.size == plan.region_count and every region, own in result { own.are_exact(plan, region) }
  }

  // Between them, the regions are assigned as many points as they touch.
  claim if succeeds { plan.has_count(:in_some_region, assigned_in(result)) }

  // Shapes that overlap are never given a count.
  claim if succeeds { plan.is_sound() }

  zeros = Counts { interior: Whole(0), boundary: Whole(0), assigned: Whole(0) }
  var counts = List.filled(plan.region_count, zeros), survey = Survey(plan)
  while not survey.is_done() {
    invariant identical(survey.plan, plan) and add_up(counts, survey.given)

    spec earlier = survey.given
    patches = survey.advance()
    for at, patch in patches {
      invariant add_up(counts, earlier + patches[..at])

      add_patch(edit counts, patch, proof_only(earlier + patches[..at]))
    }
  }

  prove every region, own in counts { own.are_exact(plan, region) } by {
    total_is_exact(survey.given, plan, :interior(region))
    total_is_exact(survey.given, plan, :boundary(region))
    total_is_exact(survey.given, plan, :assigned(region))
  }

  proof total_is_exact(survey.given, plan, :in_some_region)
  counts
}

pub fn total_assigned(regions: [Counts]) -> Whole {
  claim result.value() == assigned_in(regions)

  var total = Whole(0)
  for own in regions { total = total.add(own.assigned) }
  total
}

spec fn add_up(counts: [Counts], patches: [Patch]) -> Bool {
  assigned_in(counts) == total_of(patches, :in_some_region) and every region, own in counts {
    own.interior.value() == total_of(patches, :interior(region))
      and own.boundary.value() == total_of(patches, :boundary(region))
      and own.assigned.value() == total_of(patches, :assigned(region))
  }
}

fn add_patch(edit counts: List<Counts>, patch: Patch, earlier: ProofOnly<List<Patch>>) {
  proved require add_up(counts, earlier)
  claim counts.size == old counts.size and add_up(counts, earlier + [patch])

  (standing, count) = (patch.standing, patch.band.count)
  for at, region in standing.touches {
    invariant every i, own in counts {
      added = if any j in 0..at { standing.touches[j] == i } { count.value() } else { 0 }
      was = (old counts)[i]
      own.assigned.value() == was.assigned.value()
        and own.interior.value()
          == was.interior.value() + (if standing.is_interior { added } else { 0 })
        and own.boundary.value()
          == was.boundary.value() + (if standing.is_interior { 0 } else { added })
    }

    edit own = counts.get(region) else panic("an edge's region is one of the file's")
    if standing.is_interior {
      own.interior = own.interior.add(count)
    } else {
      own.boundary = own.boundary.add(count)
    }
  }

  edit owner = counts[standing.owner]
  owner.assigned = owner.assigned.add(count)
  proof one_more_patch(earlier, patch)
}

// The last position is the `assigned` count, of one region or of them all.
pub proof fn last_position_is_the_count(plan: Plan, choice: Choice) {
  claim if count_regions(plan) returns counts {
    if ChosenPlots(plan, choice) returns plots {
      if Numbering(plots) returns numbering {
        last = numbering.total.value()
        match choice {
          :whole_file => last == assigned_in(counts)
          :one(at) => at >= plan.region_count or last == counts[at].assigned.value()
          :several(_) => true
        }
      }
    }
  }
}
