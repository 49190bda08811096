// Why each wall's fill is the polygon that really covers the area over it.
part of front

spec fn fill_below(levels: [Box<Level>], at: Int) -> Fill {
  if 0 < at <= levels.size { levels[at - 1].wall.fill } else { none }
}

spec fn fills_follow(levels: [Box<Level>]) -> Bool {
  opaque

  fill_below(levels, levels.size) is none and every at, level in levels {
    leads(level.wall.edges, fill_below(levels, at), level.wall.fill)
  }
}

spec fn edges_in(levels: [Box<Level>]) -> List<Frozen<Edge>> {
  levels.flat_map(level => level.wall.edges)
}

spec fn going_past(levels: [Box<Level>], corner: Spot) -> List<Frozen<Edge>> {
  edges_in(levels).filter(edge => edge.to.value() != corner)
}

// The walls have each edge that spans `now`, once, and no other.
spec fn has_every_edge(levels: [Box<Level>], edges: [Frozen<Edge>], now: Spot) -> Bool {
  opaque

  is_permutation(edges_in(levels), edges.filter(edge => edge.spans(now)))
}

// The walls have the edges that leave the corner, and join up with the fills under and over it.
spec fn Front.is_continued_by(self, walls: [Wall], low: Int, high: Int, corner: Spot) -> Bool {
  0 <= low <= high <= @levels.items.size
    and are_filled(walls, fill_below(@levels.items, low))
    and fill_before(walls, walls.size, fill_below(@levels.items, low))
      == fill_below(@levels.items, high)
    and is_permutation(
      walls.flat_map(wall => wall.edges),
      going_past(@levels.items[low..high], corner) + starting_at(@edges, corner),
    )
}

proof fn fills_still_follow(
  front: Front,
  after: [Box<Level>],
  low: Int,
  high: Int,
  walls: [Wall],
  corner: Spot,
) {
  require front.is_continued_by(walls, low, high, corner),
    is_replaced(front.levels.items, after, low, high, walls, corner)
  claim fills_follow(after)
}

proof fn keeps_every_edge(
  front: Front,
  after: [Box<Level>],
  low: Int,
  high: Int,
  walls: [Wall],
  corner: Spot,
) {
  require front.can_reach(corner),
    front.meets(low, high, corner),
    front.is_continued_by(walls, low, high, corner)
  require is_replaced(front.levels.items, after, low, high, walls, corner)
  claim has_every_edge(after, front.edges, corner)

  edges_are_replaced(front.levels.items, after, low, high, walls, corner)
  other_walls_go_on(front, corner)

  // Only the walls that reach the corner have an edge that ends there.
  prove every at, level in front.levels.items {
    every edge in level.wall.edges { low <= at < high or edge.to.value() != corner }
  }

  none_ends(front.levels.items[..low], corner)
  none_ends(front.levels.items[high..], corner)
  edges_at_the_corner(front, corner)
}

proof fn none_ends(levels: [Box<Level>], corner: Spot) {
  require every level in levels {
    every edge in level.wall.edges { edge.to.value() != corner }
  }

  claim identical(going_past(levels, corner), edges_in(levels))
}

proof fn edges_at_the_corner(front: Front, corner: Spot) {
  require front.can_reach(corner)

  spec found = going_past(front.levels.items, corner) + starting_at(front.edges, corner)
  spec wanted = front.edges.filter(edge => edge.spans(corner))
  claim is_permutation(found, wanted)

  unfold has_every_edge(front.levels.items, front.edges, front.now)
  prove every x in found + wanted { found.count_of(x) == wanted.count_of(x) } by {
    permutation_count_of(
      edges_in(front.levels.items),
      front.edges.filter(edge => edge.spans(front.now)),
      x,
    )
    count_in_filter(edges_in(front.levels.items), edge => edge.to.value() != corner, x)
    count_in_filter(front.edges, edge => edge.spans(front.now), x)
    count_in_filter(front.edges, edge => edge.spans(corner), x)
    count_in_filter(front.edges, edge => edge.from.value() == corner, x)
    count_of_positive(front.edges, x)
    count_of_concat(going_past(front.levels.items, corner), starting_at(front.edges, corner), x)
  }
}

proof fn count_in_filter<T: Exact>(items: [T], keep: fn(T) -> Bool, x: T) {
  claim items.filter(keep).count_of(x) == if keep(x) { items.count_of(x) } else { 0 }
}

proof fn edges_are_replaced(
  before: [Box<Level>],
  after: [Box<Level>],
  low: Int,
  high: Int,
  walls: [Wall],
  corner: Spot,
) {
  require is_replaced(before, after, low, high, walls, corner)

  spec (under, over) = (edges_in(before[..low]), edges_in(before[high..]))
  claim identical(edges_in(before), under + edges_in(before[low..high]) + over)
  claim identical(edges_in(after), under + walls.flat_map(wall => wall.edges) + over)

  spec top = low + walls.size
  edges_in_three(after, low, top)
  flat_map_same(after[..low], level => level.wall.edges, before[..low], level => level.wall.edges)
  flat_map_same(after[low..top], level => level.wall.edges, walls, wall => wall.edges)
}

proof fn edges_in_three(levels: [Box<Level>], low: Int, high: Int) {
  require 0 <= low <= high <= levels.size
  claim identical(
    edges_in(levels),
    edges_in(levels[..low]) + edges_in(levels[low..high]) + edges_in(levels[high..]),
  )
}

// Going up through the first `count` walls, a probe that clears just `at` of them gets their fill.
proof fn steps_add_up(levels: [Box<Level>], count: Int, at: Int, polygon: PolygonId, probe: Probe) {
  require fills_follow(levels), probe.heading.is_forward(), 0 <= count <= levels.size, 0 <= at
  require every i, level in levels { probe.clears(level.wall.line()) == (i < at) }
  claim edges_in(levels[..count]).sum(edge => step_under(edge, polygon, probe))
    == Int(fill_below(levels, min(count, at)) == some(polygon))
  decreases count

  if count > 0 {
    spec wall = levels[count - 1].wall
    steps_add_up(levels, count - 1, at, polygon, probe)
    counts_as_one(wall, fill_below(levels, count - 1), polygon, probe)
  }
}

// Whether the walls are the edges that are just after a spot, or else just before it.
spec fn Front.is_beside(self, spot: Spot, is_after: Bool) -> Bool {
  every edge in @edges {
    (from, to) = (edge.from.value(), edge.to.value())
    edge.spans(@now) == (spot.is_between(from, to) or spot == if is_after { from } else { to })
  }
}

proof fn fill_is_right(front: Front, at: Int, probe: Probe) {
  require front.is_beside(probe.spot, probe.is_after),
    probe.heading.is_forward(),
    0 <= at <= front.levels.items.size
  require every i, level in front.levels.items { probe.clears(level.wall.line()) == (i < at) }
  claim has_fill(front.edges, probe, fill_below(front.levels.items, at))

  prove every polygon: PolygonId {
    depth(front.edges, polygon, probe) == Int(fill_below(front.levels.items, at) == some(polygon))
  } by {
    steps_add_up(front.levels.items, front.levels.items.size, at, polygon, probe)
    permutation_sum(
      edges_in(front.levels.items),
      front.edges.filter(edge => edge.spans(front.now)),
      edge => step_under(edge, polygon, probe),
    )
  }
}

// The walls from `low` up to `high` spread out from a spot, on one side of it.
spec fn Front.fans(self, low: Int, high: Int, spot: Spot, is_after: Bool) -> Bool {
  @is_beside(spot, is_after) and @meets(low, high, spot) and every at in low + 1..high {
    @line(at - 1).turn(@line(at)).sign() == if is_after { 1 } else { -1 }
  }
}

proof fn clears_lower_walls(front: Front, low: Int, high: Int, probe: Probe) {
  require front.fans(low, high, probe.spot, probe.is_after), probe.heading.is_forward()
  claim every j in 0..front.levels.items.size {
    every i in 0..j {
      Int(probe.clears(front.line(i))) >= Int(probe.clears(front.line(j)))
    }
  }

  prove every at in 1..front.levels.items.size {
    Int(probe.clears(front.line(at - 1))) >= Int(probe.clears(front.line(at)))
  } by {
    turns_add_up(
      front.line(at - 1).direction.value(),
      front.line(at).direction.value(),
      probe.heading,
    )
  }
}

// How many walls there are before the first that a probe isn't over.
spec fn Front.cleared_by(self, probe: Probe) -> Int {
  opaque

  @levels.items.find_where(level => not probe.clears(level.wall.line())) else @levels.items.size
}

// Each probe on that side is in one of the fan's areas.
proof fn probe_is_in_the_fan(front: Front, low: Int, high: Int, probe: Probe) {
  require front.fans(low, high, probe.spot, probe.is_after), probe.heading.is_forward()

  spec at = front.cleared_by(probe)
  claim low <= at <= high and has_fill(front.edges, probe, fill_below(front.levels.items, at))

  clears_lower_walls(front, low, high, probe)
  unfold front.cleared_by(probe)
  prove low <= at <= high
  fill_is_right(front, at, probe)
}

// Each of the fan's areas has a probe in it, which lies along one of its walls.
proof fn area_has_a_probe(front: Front, low: Int, high: Int, spot: Spot, is_after: Bool, at: Int) {
  require front.fans(low, high, spot, is_after), low <= at <= high
  claim is_near(front.edges, spot, fill_below(front.levels.items, at))

  spec heading = if low == high {
    Spot { x: 1, y: 0 }
  } else {
    front.line(max(at - 1, low)).direction.value()
  }

  spec probe = Probe { spot, heading, is_after, is_over: at > low }
  clears_lower_walls(front, low, high, probe)
  if at > low { turns_back(front.line(at - 1), front.line(at - 1)) }
  if at < high { turns_back(front.line(at), front.line(max(at - 1, low))) }
  prove if at > 0 { probe.clears(front.line(at - 1)) }
  prove if at < front.levels.items.size { not probe.clears(front.line(at)) }
  fill_is_right(front, at, probe)
}
