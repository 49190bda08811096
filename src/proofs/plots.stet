// Why a survey gives each grid point its roles once.
part of plots

// Whether a point with these fills around it has a role.
spec fn gives(fills: [Fill], role: Role) -> Bool {
  opaque

  match role {
    :interior(region) =>
      fills.any(fill => is_region(fill, region)) and fills.all(fill => is_region(fill, region))
    :boundary(region) =>
      fills.any(fill => is_region(fill, region)) and not fills.all(fill => is_region(fill, region))
    :assigned(region) => is_first(fills, region)
    :assigned_among(regions) => any region in regions { is_first(fills, region) }
    :in_some_region => fills.any(fill => fill is not none)
  }
}

spec fn is_first(fills: [Fill], region: Int) -> Bool {
  fills.any(fill => is_region(fill, region)) and every fill in fills {
    if fill is some(polygon) { region <= polygon.region }
  }
}

spec fn cover_so_far(patches: [Patch], plan: Plan, sweep: Sweep) -> Bool {
  every role: Role, x: Index, y: Index {
    times_given(patches, role, x.value, y.value) == Int(
      plan.has(role, x.value, y.value) and not sweep.is_ahead(plan.grid.at(x.value, y.value))
    )
  }
}

spec fn cover_cuts(patches: [Patch], cuts: [Cut], plan: Plan) -> Bool {
  every role: Role, x: Index, y: Index {
    times_given(patches, role, x.value, y.value)
      == if plan.has(role, x.value, y.value) {
        times_cut(cuts, plan.grid.at(x.value, y.value))
      } else {
        0
      }
  }
}

spec fn add_cut(before: [Patch], after: [Patch], cut: Cut, grid: Grid) -> Bool {
  every role: Role, x: Index, y: Index {
    times_given(after, role, x.value, y.value)
      == times_given(before, role, x.value, y.value)
        + Int(gives(cut.fills, role) and cut.piece.holds(grid.at(x.value, y.value)))
  }
}

spec fn add_bands(before: [Patch], after: [Patch], bands: [Band], standing: Standing) -> Bool {
  every role: Role, x: Index, y: Index {
    times_given(after, role, x.value, y.value)
      == times_given(before, role, x.value, y.value)
        + if standing.has(role) { times_held(bands, x.value, y.value) } else { 0 }
  }
}

proof fn fills_decide(plan: Plan, fills: [Fill], role: Role, x: Int, y: Int) {
  claim if are_around(plan.edges, plan.grid.at(x, y), fills) {
    plan.has(role, x, y) == gives(fills, role)
  } by {
    near_fills_are_listed(plan.edges, plan.grid.at(x, y), fills)
  }
}

proof fn outside_has_no_role(plan: Plan) {
  claim every role: Role, x: Index, y: Index {
    if plan.has(role, x.value, y.value) {
      not is_outside(plan.edges, plan.grid.at(x.value, y.value))
    }
  }
}

proof fn nothing_is_given_yet(plan: Plan, sweep: Sweep) {
  require every spot: Spot { sweep.is_ahead(spot) or is_outside(plan.edges, spot) }
  claim cover_so_far([], plan, sweep)

  outside_has_no_role(plan)
}

proof fn passed_spots_are_sound(plan: Plan, cuts: [Cut]) {
  require every cut in cuts { is_right(plan.edges, cut) }
  claim every spot: Spot {
    if is_outside(plan.edges, spot) or times_cut(cuts, spot) > 0 { is_sound(plan.edges, spot) }
  }
}

pub proof fn one_more_given(patches: [Patch], patch: Patch) {
  claim every role: Role, x: Index, y: Index {
    times_given(patches + [patch], role, x.value, y.value)
      == times_given(patches, role, x.value, y.value) + Int(patch.gives(role, x.value, y.value))
  }
}

proof fn given_adds_up(a: [Patch], b: [Patch]) {
  claim every role: Role, x: Index, y: Index {
    times_given(a + b, role, x.value, y.value)
      == times_given(a, role, x.value, y.value) + times_given(b, role, x.value, y.value)
  }
}

proof fn still_cover(
  given: [Patch],
  patches: [Patch],
  cuts: [Cut],
  plan: Plan,
  before: Sweep,
  after: Sweep,
) {
  require cover_so_far(given, plan, before), cover_cuts(patches, cuts, plan)
  require every spot: Spot {
    is_kept(
      plan.edges,
      spot,
      times_cut(cuts, spot) + Int(after.is_ahead(spot)),
      before.is_ahead(spot),
    )
  }

  claim cover_so_far(given + patches, plan, after)

  outside_has_no_role(plan)
  given_adds_up(given, patches)
}

proof fn one_more_cut(before: [Patch], after: [Patch], cuts: [Cut], at: Int, plan: Plan) {
  require 0 <= at < cuts.size, is_right(plan.edges, cuts[at])
  require cover_cuts(before, cuts[..at], plan), add_cut(before, after, cuts[at], plan.grid)
  claim cover_cuts(after, cuts[..at + 1], plan)

  prove every role: Role, x: Index, y: Index {
    times_given(after, role, x.value, y.value)
      == times_given(before, role, x.value, y.value) + Int(
        plan.has(role, x.value, y.value) and cuts[at].piece.holds(plan.grid.at(x.value, y.value))
      )
  } by {
    fills_decide(plan, cuts[at].fills, role, x.value, y.value)
  }
}

proof fn one_more_band(
  before: [Patch],
  after: [Patch],
  bands: [Band],
  at: Int,
  standing: Standing,
) {
  require 0 <= at < bands.size, add_bands(before, after, bands[..at], standing)

  spec patch = Patch { band: bands[at], standing }
  claim add_bands(before, after + [patch], bands[..at + 1], standing)
  claim if bands[at].count.value() <= 0 { add_bands(before, after, bands[..at + 1], standing) }

  prove every x: Index, y: Index {
    times_held(bands[..at + 1], x.value, y.value)
        == times_held(bands[..at], x.value, y.value) + Int(bands[at].holds(x.value, y.value))
      and if bands[at].count.value() <= 0 { not bands[at].holds(x.value, y.value) }
  } by {
    holds_nothing(bands[at], x.value, y.value)
  }

  one_more_given(after, patch)
}
