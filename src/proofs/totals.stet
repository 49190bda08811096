// Why adding up the bands gives what visiting every point would.
part of plots

pub proof fn point_is_covered(patches: [Patch], plan: Plan, role: Role, x: Index, y: Index) {
  require cover(patches, plan)

  spec has_role = plan.has(role, x.value, y.value)
  claim patches.sum(patch => Int(patch.gives(role, x.value, y.value))) == Int(has_role)
  claim has_role == any patch in patches { patch.gives(role, x.value, y.value) }

  prove times_given(patches, role, x.value, y.value) == Int(has_role)
}

spec fn Patch.height(self, role: Role, x: Int) -> Int {
  if @standing.has(role) { @band.height(x) } else { 0 }
}

proof fn patch_adds_up(patch: Patch, role: Role, x: Int, reach: Int) {
  require patch.band.fits(reach)

  spec indexes = range_list(-reach, reach)
  claim patch.height(role, x) == indexes.sum(y => Int(patch.gives(role, x, y)))
  claim patch.share(role) == indexes.sum(column => patch.height(role, column))

  rows_make_its_height(patch.band, reach, x)
  counts_its_points(patch.band, reach)
  if patch.standing.has(role) {
    sum_same(indexes, column => patch.height(role, column), column => patch.band.height(column))
  }
}

proof fn column_adds_up(patches: [Patch], plan: Plan, role: Role, x: Int, reach: Int) {
  require cover(patches, plan), every patch in patches { patch.band.fits(reach) }
  claim plan.tally_column(role, x, reach) == patches.sum(patch => patch.height(role, x))

  spec rows = range_list(-reach, reach)
  prove every patch in patches {
    patch.height(role, x) == rows.sum(y => Int(patch.gives(role, x, y)))
  } by {
    patch_adds_up(patch, role, x, reach)
  }

  sum_by_rows_or_columns(
    patches,
    rows,
    (patch, y) => Int(patch.gives(role, x, y)),
    patch => patch.height(role, x),
    y => Int(plan.has(role, x, y)),
  )
}

proof fn square_adds_up(patches: [Patch], plan: Plan, role: Role, reach: Int) {
  require cover(patches, plan), plan.fits(reach)
  claim plan.tally(role, reach) == total_of(patches, role)

  prove every patch in patches {
    every x: Index, y: Index {
      if patch.band.holds(x.value, y.value) { is_in_square(x.value, y.value, reach) }
    }
  } by {
    point_is_covered(patches, plan, :in_some_region, x, y)
  }

  spec columns = range_list(-reach, reach)
  prove every patch in patches { patch.share(role) == columns.sum(x => patch.height(role, x)) } by {
    patch_adds_up(patch, role, 0, reach)
  }

  prove every x in columns {
    plan.tally_column(role, x, reach) == patches.sum(patch => patch.height(role, x))
  } by {
    column_adds_up(patches, plan, role, x, reach)
  }

  sum_by_rows_or_columns(
    patches,
    columns,
    (patch, x) => patch.height(role, x),
    patch => patch.share(role),
    x => plan.tally_column(role, x, reach),
  )
}

proof fn some_square_fits(patches: [Patch], plan: Plan, reach: Index) {
  require cover(patches, plan), reach.value == patches.sum(patch => patch.band.reach())
  claim any large: Index { plan.fits(large.value) }

  prove every at, patch in patches { patch.band.reach() <= reach.value } by {
    term_is_in_sum(patches, other => other.band.reach(), at)
  }

  prove every x: Index, y: Index {
    if plan.has(:in_some_region, x.value, y.value) { is_in_square(x.value, y.value, reach.value) }
  } by {
    point_is_covered(patches, plan, :in_some_region, x, y)
    if patches.first_where(patch => patch.band.holds(x.value, y.value)) is some(patch) {
      is_within_its_reach(patch.band, x.value, y.value)
    }
  }
}

pub proof fn total_is_exact(patches: [Patch], plan: Plan, role: Role) {
  require cover(patches, plan)
  claim plan.has_count(role, total_of(patches, role))

  some_square_fits(patches, plan, Index { value: patches.sum(patch => patch.band.reach()) })
  prove every reach: Index {
    if plan.fits(reach.value) { plan.tally(role, reach.value) == total_of(patches, role) }
  } by {
    square_adds_up(patches, plan, role, reach.value)
  }
}

pub proof fn one_more_patch(patches: [Patch], patch: Patch) {
  claim every role: Role {
    total_of(patches + [patch], role) == total_of(patches, role) + patch.share(role)
  }
}
