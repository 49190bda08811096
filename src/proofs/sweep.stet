part of sweep

// The corners are in order, and both ends of each edge are among them.
spec fn are_corners(corners: [Point], edges: [Frozen<Edge>]) -> Bool {
  (every j in 0..corners.size {
    every i in 0..j { corners[i].value().is_before(corners[j].value()) }
  })
    and every edge in edges {
      has_spot(corners, edge.from.value()) and has_spot(corners, edge.to.value())
    }
}

spec fn has_spot(corners: [Point], spot: Spot) -> Bool {
  any corner in corners { corner.value() == spot }
}

spec fn spot_before(corners: [Point]) -> Spot {
  Spot { x: if corners.size > 0 { corners[0].x.value() - 1 } else { 0 }, y: 0 }
}

proof fn without_repeats(points: [Point]) {
  require every j in 0..points.size {
    every i in 0..j { not points[j].value().is_before(points[i].value()) }
  }

  spec kept = points.deduped()
  claim every j in 0..kept.size {
    every i in 0..j { kept[i].value().is_before(kept[j].value()) }
  }

  claim every point in points { has_spot(kept, point.value()) }

  prove every a in points {
    every b in kept {
      (a == b) == (a.value() == b.value()) and (b == a) == (a == b) and a == a
    }
  } by {
    same_spot(a, b)
  }

  prove every i in 1..kept.size { kept[i - 1].value().is_before(kept[i].value()) }
}

proof fn starts_compare(edges: [Frozen<Edge>]) {
  claim every a in edges {
    every b in edges {
      a.from.is_before(b.from) returns _
        and a.from.is_before(b.from) == a.from.value().is_before(b.from.value())
    }
  }
}

proof fn filter_is_a_run<T: Exact>(items: [T], keep: fn(T) -> Bool, from: Int, to: Int) {
  require 0 <= from <= to <= items.size, every i, item in items { keep(item) == (from <= i < to) }
  claim identical(items.filter(keep), items[from..to])

  filter_none(items[..from], keep)
  filter_all(items[from..to], keep)
}
