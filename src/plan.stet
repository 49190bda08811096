// A file's edges and grid, and what its counts mean. Every answer is proved against these
// definitions.
import ./area { is_near, is_sound }
import ./band { is_in_square }
import ./edge { Edge }
import ./grid { Grid }
import ./layout
import ./piece { Fill }
import ./point { Point, Spot }
import ./shapes { Shapes }
import ./sweep { sort_by_start, start_in_order }
import ./whole { Index }

pub type Plan {
  pub readonly edges: List<Frozen<Edge>>,
  pub readonly grid: Grid,
  pub readonly region_count: Size,
}
  claim start_in_order(@edges)

pub fn Plan.new(shapes: Shapes) -> Plan {
  claim if succeeds {
    identical(result.grid, shapes.grid) and result.region_count == shapes.regions.size
  }

  claim if succeeds {
    if layout.edges_of(shapes.regions) returns found { is_permutation(result.edges, found) }
  }

  var edges = layout.edges_of(shapes.regions)
  sort_by_start(edit edges)
  Plan { edges, grid: shapes.grid, region_count: shapes.regions.size }
}

// No polygons overlap anywhere, and no hole is outside its polygon or overlaps another.
pub spec fn Plan.is_sound(self) -> Bool {
  every spot: Spot { is_sound(@edges, spot) }
}

// What a point can be to the regions, which are named by their positions in the file.
pub spec type Role =
  | interior(Int)
  | boundary(Int)
  | assigned(Int)
  | assigned_among(Set<Size>)
  | in_some_region

pub spec fn is_region(fill: Fill, region: Int) -> Bool {
  fill is some(polygon) and polygon.region == region
}

// Whether a grid point has a role, going by the areas around it.
pub spec fn Plan.has(self, role: Role, column: Int, row: Int) -> Bool {
  opaque

  spot = @grid.at(column, row)
  match role {
    :interior(region) => @touches(spot, region) and @surrounds(spot, region)
    :boundary(region) => @touches(spot, region) and not @surrounds(spot, region)
    :assigned(region) => @touches(spot, region) and @comes_first(spot, region)
    :assigned_among(regions) => any region in regions {
      @touches(spot, region) and @comes_first(spot, region)
    }
    :in_some_region => any fill: Fill { is_near(@edges, spot, fill) and fill is not none }
  }
}

pub spec fn Plan.has_point(self, role: Role, point: Point) -> Bool {
  @grid.has(point) and @has(role, @grid.column(point), @grid.row(point))
}

pub spec fn Plan.touches(self, spot: Spot, region: Int) -> Bool {
  any fill: Fill { is_near(@edges, spot, fill) and is_region(fill, region) }
}

spec fn Plan.surrounds(self, spot: Spot, region: Int) -> Bool {
  every fill: Fill {
    if is_near(@edges, spot, fill) { is_region(fill, region) }
  }
}

spec fn Plan.comes_first(self, spot: Spot, region: Int) -> Bool {
  every fill: Fill {
    if is_near(@edges, spot, fill) and fill is some(polygon) { region <= polygon.region }
  }
}

// Whether every point of every region is in the square with this reach.
pub spec fn Plan.fits(self, reach: Int) -> Bool {
  opaque

  every x: Index, y: Index {
    if @has(:in_some_region, x.value, y.value) { is_in_square(x.value, y.value, reach) }
  }
}

// Counts the points of that square that have a role, by visiting them one by one.
pub spec fn Plan.tally(self, role: Role, reach: Int) -> Int {
  opaque

  range_list(-reach, reach).sum(x => @tally_column(role, x, reach))
}

pub spec fn Plan.tally_column(self, role: Role, x: Int, reach: Int) -> Int {
  range_list(-reach, reach).sum(y => Int(@has(role, x, y)))
}

// Whether exactly this many points have a role: it's the tally of any square that's large enough.
pub spec fn Plan.has_count(self, role: Role, count: Int) -> Bool {
  opaque

  (any reach: Index { @fits(reach.value) }) and every reach: Index {
    if @fits(reach.value) { @tally(role, reach.value) == count }
  }
}

// A point that's in or on any region is assigned to exactly one, which it's in or on.
pub proof fn has_exactly_one_region(plan: Plan, x: Int, y: Int, a: Size, b: Size) {
  spec is_touched = plan.has(:interior(a), x, y) or plan.has(:boundary(a), x, y)
  claim if plan.has(:assigned(a), x, y) {
    is_touched and (a == b or not plan.has(:assigned(b), x, y))
  }

  claim if is_touched {
    any owner: Size { plan.has(:assigned(owner), x, y) }
  }

  some_region_is_first(plan, x, y, a)
}

proof fn some_region_is_first(plan: Plan, x: Int, y: Int, region: Size) {
  spec has_owner = any owner: Size { plan.has(:assigned(owner), x, y) }
  claim if plan.touches(plan.grid.at(x, y), region) { has_owner }

  decreases region

  prove every fill: Fill {
    if is_near(plan.edges, plan.grid.at(x, y), fill)
        and fill is some(polygon)
        and polygon.region < region {
      has_owner
    }
  } by {
    if fill is some(earlier) { some_region_is_first(plan, x, y, earlier.region) }
  }
}

pub proof fn has_one_count(plan: Plan, role: Role, a: Int, b: Int) {
  about plan.has_count(role, a), plan.has_count(role, b)
  claim if plan.has_count(role, a) and plan.has_count(role, b) { a == b }
}
