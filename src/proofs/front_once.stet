// Why no two pieces have a spot in common.
part of front

// Whether a spot is on a wall, after its start.
spec fn is_on(levels: [Box<Level>], at: Int, spot: Spot) -> Bool {
  0 <= at < levels.size
    and levels[at].wall.start.value().is_before(spot)
    and levels[at].wall.line().height(spot) == 0
}

// Whether a spot is between a wall and the one under it, after the start of their strip.
spec fn is_just_under(levels: [Box<Level>], at: Int, spot: Spot) -> Bool {
  0 < at < levels.size
    and levels[at - 1].strip_start.value().is_before(spot)
    and levels[at - 1].wall.line().height(spot) > 0 > levels[at].wall.line().height(spot)
}

spec fn is_in_open_piece(levels: [Box<Level>], spot: Spot) -> Bool {
  any at in 0..levels.size { is_on(levels, at, spot) or is_just_under(levels, at, spot) }
}

// Whether a spot is before the corner, in a strip or a stretch from `low` up to these limits.
spec fn Front.ends(self, low: Int, strips: Int, stretches: Int, corner: Spot, spot: Spot) -> Bool {
  opaque

  spot.is_before(corner)
    and ((any at in low..strips { is_just_under(@levels.items, at, spot) })
      or (any at in low..stretches { is_on(@levels.items, at, spot) }))
}

// If both walls started before the spot, it's over the lower one or under the upper one.
spec fn are_apart_at(lower: Wall, upper: Wall, spot: Spot) -> Bool {
  if lower.start.value().is_before(spot) and upper.start.value().is_before(spot) {
    lower.line().height(spot) > 0 or upper.line().height(spot) < 0
  }
}

spec fn are_all_apart_at(levels: [Box<Level>], spot: Spot) -> Bool {
  opaque

  every j in 0..levels.size {
    every i in 0..j { are_apart_at(levels[i].wall, levels[j].wall, spot) }
  }
}

spec fn have_stayed_apart(levels: [Box<Level>], now: Spot) -> Bool {
  opaque

  every spot: Spot { now.is_before(spot) or are_all_apart_at(levels, spot) }
}

proof fn are_apart_until(front: Front, corner: Spot, spot: Spot) {
  require front.can_reach(corner), spot.is_before(corner)
  claim are_all_apart_at(front.levels.items, spot)

  if front.now.is_before(spot) {
    heights_fall(front, spot)
    walls_last_until(front, corner)
    prove every j in 0..front.levels.items.size {
      every i in 0..j {
        are_apart_at(front.levels.items[i].wall, front.levels.items[j].wall, spot)
      }
    } by {
      stays_under(
        front.line(j - 1),
        front.line(j),
        front.levels.items[j - 1].strip_start.value(),
        spot,
      )
    }
  }
}

proof fn one_more_strip(front: Front, low: Int, at: Int, corner: Spot) {
  require front.can_reach(corner), low <= at
  claim every spot: Spot {
    Int(front.ends(low, at + 1, low, corner, spot))
      == Int(front.ends(low, at, low, corner, spot))
        + Int(spot.is_before(corner) and is_just_under(front.levels.items, at, spot))
  } by {
    if spot.is_before(corner) { are_apart_until(front, corner, spot) }
    unfold are_all_apart_at(front.levels.items, spot)
  }
}

proof fn one_more_stretch(front: Front, low: Int, strips: Int, at: Int, corner: Spot) {
  require front.can_reach(corner), low <= at
  claim every spot: Spot {
    Int(front.ends(low, strips, at + 1, corner, spot))
      == Int(front.ends(low, strips, at, corner, spot))
        + Int(spot.is_before(corner) and is_on(front.levels.items, at, spot))
  } by {
    if spot.is_before(corner) { are_apart_until(front, corner, spot) }
    unfold front.ends(low, strips, at + 1, corner, spot)
  }
}

proof fn stay_apart(
  front: Front,
  after: [Box<Level>],
  low: Int,
  high: Int,
  walls: [Wall],
  corner: Spot,
) {
  require front.can_reach(corner), front.meets(low, high, corner)
  require fan_out(walls, front.edges, corner),
    is_replaced(front.levels.items, after, low, high, walls, corner)
  claim have_stayed_apart(after, corner)

  prove every spot: Spot { corner.is_before(spot) or are_all_apart_at(after, spot) } by {
    if spot.is_before(corner) { are_apart_until(front, corner, spot) }
  }
}

proof fn is_left_behind(front: Front, next: Front, low: Int, high: Int, walls: [Wall], spot: Spot) {
  require front.can_reach(next.now), front.meets(low, high, next.now)
  require fan_out(walls, front.edges, next.now),
    is_replaced(front.levels.items, next.levels.items, low, high, walls, next.now)

  spec places = Int(front.ends(low, high + 1, high, next.now, spot))
    + Int(spot == next.now)
    + Int(next.is_ahead(spot))
  claim places <= Int(front.is_ahead(spot))
  claim if front.is_ahead(spot) { places > 0 or is_outside(front.edges, spot) }

  unfold next.is_ahead(spot)
  if spot.is_between(front.now, next.now) { between_corners(front, next.now, spot) }
  if not next.now.is_before(spot) { ends_or_goes_on(front, low, high, next.now, spot) }
}

// Whether a spot is in a piece that a corner on the walls from `low` up to `high` doesn't touch.
spec fn Front.goes_on(self, low: Int, high: Int, spot: Spot) -> Bool {
  opaque

  any at in 0..@levels.items.size {
    (is_on(@levels.items, at, spot) and not (low <= at < high))
      or (is_just_under(@levels.items, at, spot) and not (low <= at <= high))
  }
}

proof fn ends_or_goes_on(front: Front, low: Int, high: Int, corner: Spot, spot: Spot) {
  require front.can_reach(corner), front.meets(low, high, corner), not corner.is_before(spot)

  spec places =
    Int(front.ends(low, high + 1, high, corner, spot)) + Int(front.goes_on(low, high, spot))
  claim places == Int(spot != corner and is_in_open_piece(front.levels.items, spot))

  if spot.is_before(corner) { are_apart_until(front, corner, spot) }
  unfold are_all_apart_at(front.levels.items, spot)
  unfold front.ends(low, high + 1, high, corner, spot)
}
