// Why each piece comes with the fills that are around its spots.
part of front

spec fn is_right_at(levels: [Box<Level>], edges: [Frozen<Edge>], at: Int, spot: Spot) -> Bool {
  (under, over) = (fill_below(levels, at), fill_below(levels, at + 1))
  (if is_just_under(levels, at, spot) { are_around(edges, spot, [under]) })
    and (if is_on(levels, at, spot) { are_around(edges, spot, [under, over]) })
}

spec fn are_all_right_at(levels: [Box<Level>], edges: [Frozen<Edge>], spot: Spot) -> Bool {
  opaque

  every at in 0..levels.size { is_right_at(levels, edges, at, spot) }
}

spec fn have_been_right(levels: [Box<Level>], edges: [Frozen<Edge>], now: Spot) -> Bool {
  opaque

  every spot: Spot { now.is_before(spot) or are_all_right_at(levels, edges, spot) }
}

// The fills are those from under wall `low` to under wall `high`, and then those over these walls.
spec fn Front.lists(self, fills: [Fill], low: Int, high: Int, walls: [Wall]) -> Bool {
  count = high + 1 - low
  count > 0 and fills.size == count + walls.size and every i, fill in fills {
    fill == if i < count { fill_below(@levels.items, low + i) } else { walls[i - count].fill }
  }
}

// A spot that isn't a corner is on one wall at most, and has the same areas before it as after.
proof fn between_corners(front: Front, corner: Spot, spot: Spot) {
  require front.can_reach(corner), spot.is_between(front.now, corner)
  claim are_all_right_at(front.levels.items, front.edges, spot)
  claim is_in_open_piece(front.levels.items, spot) or is_outside(front.edges, spot)

  are_apart_until(front, corner, spot)
  unfold are_all_apart_at(front.levels.items, spot)
  spec low = front.levels.items.find_where(level => level.wall.line().height(spot) <= 0)
    else front.levels.items.size
  if is_on(front.levels.items, low, spot) {
    around_a_plain_spot(front, corner, spot, low, low + 1, [
      fill_below(front.levels.items, low),
      fill_below(front.levels.items, low + 1),
    ])
  } else {
    around_a_plain_spot(front, corner, spot, low, low, [fill_below(front.levels.items, low)])
  }

  unfold are_all_right_at(front.levels.items, front.edges, spot)
}

proof fn around_a_plain_spot(
  front: Front,
  corner: Spot,
  spot: Spot,
  low: Int,
  high: Int,
  fills: [Fill],
) {
  require front.can_reach(corner), spot.is_between(front.now, corner), front.meets(low, high, spot)
  require front.lists(fills, low, high, [])
  require high <= low + 1
  claim are_around(front.edges, spot, fills)

  prove every fill in fills { is_near(front.edges, spot, fill) } by {
    prove every i in 0..fills.size { is_near(front.edges, spot, fills[i]) } by {
      area_has_a_probe(front, low, high, spot, true, low + i)
    }
  }

  prove every probe: Probe {
    if probe.is_at(spot) {
      any fill in fills { has_fill(front.edges, probe, fill) }
    }
  } by {
    probe_is_in_the_fan(front, low, high, probe)
  }
}

proof fn are_right_until(front: Front, corner: Spot, spot: Spot, at: Int) {
  require front.can_reach(corner)
  claim if spot.is_before(corner) { is_right_at(front.levels.items, front.edges, at, spot) }

  if spot.is_between(front.now, corner) { between_corners(front, corner, spot) }
}

proof fn pieces_are_right(front: Front, at: Int, corner: Spot) {
  require front.can_reach(corner)
  claim every spot: Spot {
    if spot.is_before(corner) { is_right_at(front.levels.items, front.edges, at, spot) }
  } by {
    are_right_until(front, corner, spot, at)
  }
}

proof fn stay_right(
  front: Front,
  after: [Box<Level>],
  low: Int,
  high: Int,
  walls: [Wall],
  corner: Spot,
) {
  require front.can_reach(corner),
    front.meets(low, high, corner),
    fan_out(walls, front.edges, corner)
  require front.is_continued_by(walls, low, high, corner),
    is_replaced(front.levels.items, after, low, high, walls, corner)
  claim have_been_right(after, front.edges, corner)

  spec top = low + walls.size
  prove fill_below(after, top) == fill_below(front.levels.items, high)
  prove every spot: Spot {
    corner.is_before(spot) or are_all_right_at(after, front.edges, spot)
  } by {
    prove every at in 0..after.size { is_right_at(after, front.edges, at, spot) } by {
      are_right_until(front, corner, spot, if at < low { at } else { at + high - top })
      cases at < low, at == low, at < top, at == top
    }
  }
}

proof fn walls_close_in(front: Front, low: Int, high: Int, corner: Spot) {
  require front.can_reach(corner), front.meets(low, high, corner)
  claim front.fans(low, high, corner, false)

  walls_last_until(front, corner)
  prove every at in low + 1..high { front.line(at - 1).turn(front.line(at)) < 0 } by {
    stays_under(
      front.line(at - 1),
      front.line(at),
      front.levels.items[at - 1].strip_start.value(),
      corner,
    )
  }
}

proof fn walls_spread_out(front: Front, next: Front, low: Int, high: Int, walls: [Wall]) {
  require front.meets(low, high, next.now), fan_out(walls, front.edges, next.now)
  require is_replaced(front.levels.items, next.levels.items, low, high, walls, next.now)
  claim next.fans(low, low + walls.size, next.now, true)
}

// The areas before a corner are between the walls that reach it, and those after it are between the
// walls that leave.
proof fn corner_is_right(
  front: Front,
  next: Front,
  low: Int,
  high: Int,
  walls: [Wall],
  fills: [Fill],
) {
  require front.can_reach(next.now),
    front.meets(low, high, next.now),
    identical(front.edges, next.edges)
  require fan_out(walls, front.edges, next.now), front.is_continued_by(walls, low, high, next.now)
  require is_replaced(front.levels.items, next.levels.items, low, high, walls, next.now),
    front.lists(fills, low, high, walls)
  claim are_around(front.edges, next.now, fills)

  walls_close_in(front, low, high, next.now)
  walls_spread_out(front, next, low, high, walls)
  two_fans(front, next, low, high, low + walls.size, next.now, fills)
}

proof fn two_fans(
  front: Front,
  next: Front,
  low: Int,
  high: Int,
  top: Int,
  spot: Spot,
  fills: [Fill],
) {
  require front.fans(low, high, spot, false),
    next.fans(low, top, spot, true),
    identical(front.edges, next.edges)
  require fill_below(front.levels.items, low) == fill_below(next.levels.items, low),
    fills.size == 1 + high - low + top - low
  require every i, fill in fills {
    fill
      == if low + i <= high {
        fill_below(front.levels.items, low + i)
      } else {
        fill_below(next.levels.items, 2 * low + i - high)
      }
  }

  claim are_around(front.edges, spot, fills)

  prove every i in 0..fills.size { is_near(front.edges, spot, fills[i]) } by {
    if low + i <= high {
      area_has_a_probe(front, low, high, spot, false, low + i)
    } else {
      area_has_a_probe(next, low, top, spot, true, 2 * low + i - high)
    }
  }

  prove every probe: Probe {
    if probe.is_at(spot) {
      any fill in fills { has_fill(front.edges, probe, fill) }
    }
  } by {
    if probe.is_after {
      probe_is_in_the_fan(next, low, top, probe)
    } else {
      probe_is_in_the_fan(front, low, high, probe)
    }
  }
}

pub proof fn no_edge_reaches(edges: [Frozen<Edge>], spot: Spot) {
  require every edge in edges {
    spot.is_before(edge.from.value()) or edge.to.value().is_before(spot)
  }

  claim is_outside(edges, spot)

  prove every probe: Probe {
    if probe.is_at(spot) { has_fill(edges, probe, none) }
  } by {
    filter_none(edges, edge => probe.is_level_with(edge))
    prove every polygon: PolygonId { depth(edges, polygon, probe) == 0 } by {
      unfold depth(edges, polygon, probe)
    }
  }

  spec example = Probe { spot, heading: Spot { x: 1, y: 0 }, is_after: true, is_over: true }
  prove example.is_at(spot) and has_fill(edges, example, none)
  prove is_near(edges, spot, none)
}

pub proof fn nothing_is_left(front: Front, spot: Spot) {
  require every edge in front.edges { not front.now.is_before(edge.to.value()) }
  claim if front.is_ahead(spot) { is_outside(front.edges, spot) }

  if front.now.is_before(spot) { no_edge_reaches(front.edges, spot) }
}
