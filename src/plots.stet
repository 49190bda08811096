// Finds the grid points of each piece of the shapes, and decides which region they belong to.
import ./area { are_around, is_kept, is_outside, is_right, is_sound, near_fills_are_listed }
import ./band {
  Band, counts_its_points, holds_nothing, is_in_square, is_within_its_reach, rows_make_its_height,
  term_is_in_sum,
}
import ./grid { Grid }
import ./layout
import ./piece { Cut, Fill, times_cut, times_held }
import ./plan { Plan, Role, is_region }
import ./point { Spot }
import ./sweep { Sweep }
import ./whole { Index }

part proofs/plots, proofs/totals

// What some points are to the regions, which are named by their positions in the file.
pub type Standing {
  pub readonly owner: Size,          // the one region that they're assigned to
  pub readonly touches: List<Size>,  // each region that they're in or on
  pub readonly is_interior: Bool,    // whether the owner is all around them
}
  claim @touches.has(@owner)
  claim every j in 0..@touches.size {
    every i in 0..j { @touches[i] < @touches[j] }
  }

pub spec fn Standing.has(self, role: Role) -> Bool {
  match role {
    :interior(region) => @is_interior and any touched in @touches { touched == region }
    :boundary(region) => not @is_interior and any touched in @touches { touched == region }
    :assigned(region) => @owner == region
    :assigned_among(regions) => regions.has(@owner)
    :in_some_region => true
  }
}

pub data Patch { band: Band, standing: Standing }

pub spec fn Patch.gives(self, role: Role, column: Int, row: Int) -> Bool {
  @standing.has(role) and @band.holds(column, row)
}

// How many of the patches give a grid point this role.
pub spec fn times_given(patches: [Patch], role: Role, column: Int, row: Int) -> Int {
  opaque

  patches.count(patch => patch.gives(role, column, row))
}

// Each grid point is given each of its roles once, and no other.
pub spec fn cover(patches: [Patch], plan: Plan) -> Bool {
  every role: Role, x: Index, y: Index {
    times_given(patches, role, x.value, y.value) == Int(plan.has(role, x.value, y.value))
  }
}

pub spec fn total_of(patches: [Patch], role: Role) -> Int {
  opaque

  patches.sum(patch => patch.share(role))
}

pub spec fn Patch.share(self, role: Role) -> Int {
  if @standing.has(role) { @band.count.value() } else { 0 }
}

// Gives out every grid point that's in or on a region, in bands that have no point in common.
pub type Survey {
  sweep: Sweep,
  grid: Grid,
  pub readonly plan: ProofOnly<Plan>,
  pub readonly given: ProofOnly<List<Patch>> = proof_only([]),
}
  claim identical(@sweep.edges, @plan.edges) and identical(@grid, @plan.grid)
  claim cover_so_far(@given, @plan, @sweep)
  claim every spot: Spot { @sweep.is_ahead(spot) or is_sound(@plan.edges, spot) }

pub fn Survey.new(plan: Plan) -> Survey {
  claim identical(result.plan, plan) and result.given.size == 0

  sweep = Sweep(plan.edges)
  proof nothing_is_given_yet(plan, sweep)
  Survey { sweep, grid: plan.grid, plan: proof_only(plan) }
}

pub fn Survey.is_done(self) -> Bool {
  claim if result { cover(@given, @plan) and @plan.is_sound() }

  proof outside_has_no_role(@plan)
  @sweep.is_done()
}

// Returns the patches that end at the next corner.
pub fn Survey.advance(edit self) -> List<Patch> {
  require not @is_done()
  claim identical(@plan, old @plan)
  claim if succeeds { identical(@given, old @given + result) }

  spec before = @sweep
  cuts = @sweep.advance() catch flaw { fail layout.explain(flaw) }
  patches = patches_of(cuts, @grid, @plan)
  proof still_cover(@given, patches, cuts, @plan, before, @sweep)
  proof passed_spots_are_sound(@plan, cuts)
  @given = proof_only(@given + patches)
  patches
}

fn patches_of(cuts: [Cut], grid: Grid, plan: ProofOnly<Plan>) -> List<Patch> {
  proved require identical(grid, plan.grid), every cut in cuts { is_right(plan.edges, cut) }
  claim cover_cuts(result, cuts, plan)

  var patches = List<Patch>()
  for at, cut in cuts {
    // The patches have the grid points of the pieces so far, each with its true roles.
    invariant cover_cuts(patches, cuts[..at], plan)

    spec before = patches
    add_patches(edit patches, cut, grid)
    proof one_more_cut(before, patches, cuts, at, plan)
  }

  patches
}

fn add_patches(edit patches: List<Patch>, cut: Cut, grid: Grid) {
  proved require cut.piece.is_well_formed()
  claim add_cut(old patches, patches, cut, grid)

  standing = standing_among(cut.fills) else return
  bands = cut.piece.bands(grid)
  for at, band in bands {
    proof one_more_band(old patches, patches, bands, at, standing)
    if band.count.sign() > 0 { patches.push(Patch { band, standing }) }
  }
}

// Judges a point by the areas around it. Returns none if no region fills any of them.
pub fn standing_among(fills: [Fill]) -> Standing? {
  // A point that any region reaches has an owner, which is one of the regions that reach it.
  claim (result is none) == fills.all(fill => fill is none)
  claim if result is some(standing) {
    any fill in fills { is_region(fill, standing.owner) }
  }

  // The region that's listed first wins.
  claim if result is some(standing) {
    every fill in fills {
      if fill is some(polygon) { standing.owner <= polygon.region }
    }
  }

  claim every role: Role {
    (result is some(standing) and standing.has(role)) == gives(fills, role)
  } by {
    unfold gives(fills, role)
  }

  var touches = fills.filter_map(fill => fill?.region)
  owner = try touches.min()
  touches.sort()
  touches.dedup()
  Standing { owner, touches, is_interior: fills.all(fill => fill?.region == some(owner)) }
}
