// Why the walls stay in order.
part of front

spec fn Front.line(self, at: Int) -> Edge {
  require 0 <= at < @levels.items.size

  @levels.items[at].wall.line()
}

// The wall and the strip over it have started, and none of the wall's edges has ended.
spec fn Level.is_open(self, edges: [Frozen<Edge>], now: Spot) -> Bool {
  not @strip_start.value().is_before(@wall.start.value())
    and not now.is_before(@strip_start.value())
    and every edge in @wall.edges {
      now.is_before(edge.to.value()) and is_end(edges, edge.to.value())
    }
}

// The two walls have been neighbors, in this order, since the strip between them started.
spec fn Level.supports(self, upper: Level) -> Bool {
  not @strip_start.value().is_before(upper.wall.start.value())
    and @wall.line().is_under(upper.wall.line(), @strip_start.value())
}

// The walls from `low` up to `high` go through the spot, and the others pass under it and over it.
spec fn Front.meets(self, low: Int, high: Int, spot: Spot) -> Bool {
  0 <= low <= high <= @levels.items.size and every at in 0..@levels.items.size {
    @line(at).height(spot).sign() == if at < low { 1 } else if at < high { 0 } else { -1 }
  }
}

spec fn cross(a: Edge, b: Edge) -> Bool { a.splits(b) and b.splits(a) }

// No neighbors would cross if these walls replaced those from `low` up to `high`.
spec fn Front.admits(self, low: Int, high: Int, walls: [Wall]) -> Bool {
  (has_under, has_over) = (0 < low <= @levels.items.size, 0 <= high < @levels.items.size)
  if walls.size == 0 {
    not (has_under and has_over and cross(@line(low - 1), @line(high)))
  } else {
    not (has_under and cross(@line(low - 1), walls[0].line()))
      and not (has_over and cross(walls[walls.size - 1].line(), @line(high)))
  }
}

spec fn is_replaced(
  before: [Box<Level>],
  after: [Box<Level>],
  low: Int,
  high: Int,
  walls: [Wall],
  corner: Spot,
) -> Bool {
  top = low + walls.size
  0 <= low <= high <= before.size
    and after.size == before.size + top - high
    and (every i in 0..low { identical(after[i].wall, before[i].wall) })
    and (every i in low..top { identical(after[i].wall, walls[i - low]) })
    and (every i in top..after.size { identical(after[i], before[i + high - top]) })
    and (every i in 0..top {
      after[i].strip_start.value()
        == if i < low - 1 { before[i].strip_start.value() } else { corner }
    })
}

proof fn walls_last_until(front: Front, spot: Spot) {
  require front.can_reach(spot)
  claim every at in 0..front.levels.items.size { not front.line(at).to.value().is_before(spot) }
}

// The walls that are under a spot come first, and then those that go through it.
proof fn heights_fall(front: Front, spot: Spot) {
  require front.can_reach(spot)
  claim every j in 0..front.levels.items.size {
    every i in 0..j {
      front.line(i).height(spot).sign() >= front.line(j).height(spot).sign()
    }
  }

  prove every at in 1..front.levels.items.size {
    front.line(at - 1).height(spot).sign() >= front.line(at).height(spot).sign()
  } by {
    stays_under(
      front.line(at - 1),
      front.line(at),
      front.levels.items[at - 1].strip_start.value(),
      spot,
    )
  }
}

proof fn stays_in_order(
  front: Front,
  after: [Box<Level>],
  low: Int,
  high: Int,
  walls: [Wall],
  corner: Spot,
) {
  require front.can_reach(corner), front.meets(low, high, corner), front.admits(low, high, walls)
  require fan_out(walls, front.edges, corner),
    is_replaced(front.levels.items, after, low, high, walls, corner)
  claim every level in after { level.is_open(front.edges, corner) }
  claim every at in 1..after.size { after[at - 1].supports(after[at]) } by {
    spec top = low + walls.size
    if at < low {
      prove front.levels.items[at - 1].supports(front.levels.items[at])
      prove after[at - 1].supports(after[at])
    } else if at > top {
      prove front.levels.items[at + high - top - 1].supports(front.levels.items[at + high - top])
      prove after[at - 1].supports(after[at])
    } else if low < at < top {
      prove after[at - 1].supports(after[at])
    }
  }

  other_walls_go_on(front, corner)
}

// An edge that ends at the corner goes through it, and so does its wall.
proof fn other_walls_go_on(front: Front, corner: Spot) {
  require front.can_reach(corner)
  claim every level in front.levels.items {
    every edge in level.wall.edges {
      if level.wall.line().height(corner) != 0 { corner.is_before(edge.to.value()) }
    }
  } by {
    is_straight(level.wall, corner)
    has_its_ends(edge)
  }
}
