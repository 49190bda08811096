// Why two edges keep their order until one of them ends.
part of edge

// Shearing the plane by a large enough `lean` puts some spots in order by x alone, so that no edge
// is vertical. This is a spot's x after that.
spec fn sheared(spot: Spot, lean: Int) -> Int { lean * spot.x + spot.y }

spec fn is_within(spot: Spot, lean: Int) -> Bool { 2 * spot.y.abs() < lean }

spec fn Edge.is_within(self, lean: Int) -> Bool {
  is_within(@from.value(), lean) and is_within(@to.value(), lean)
}

spec fn lean_for(a: Edge, b: Edge, p: Spot, q: Spot) -> Int {
  opaque

  claim a.is_within(result), b.is_within(result), is_within(p, result), is_within(q, result)

  ends =
    a.from.y.value().abs() + a.to.y.value().abs() + b.from.y.value().abs() + b.to.y.value().abs()
  2 * (ends + p.y.abs() + q.y.abs()) + 1
}

spec fn Edge.width(self, lean: Int) -> Int {
  sheared(@to.value(), lean) - sheared(@from.value(), lean)
}

// A positive multiple of how far b's line is over a's, at a spot's sheared x.
spec fn gap(a: Edge, b: Edge, spot: Spot, lean: Int) -> Int {
  opaque

  a.height(spot) * b.width(lean) - b.height(spot) * a.width(lean)
}

proof fn shear_keeps_order(p: Spot, q: Spot, lean: Int) {
  require is_within(p, lean), is_within(q, lean), p.is_before(q)
  claim sheared(p, lean) < sheared(q, lean)
}

proof fn gap_is_linear(a: Edge, b: Edge, p: Spot, q: Spot, lean: Int) {
  claim gap(a, b, q, lean) - gap(a, b, p, lean) == (sheared(q, lean) - sheared(p, lean)) * a.turn(b)

  unfold gap(a, b, p, lean)
  unfold gap(a, b, q, lean)
}

proof fn gap_follows_the_turn(a: Edge, b: Edge, p: Spot, q: Spot, lean: Int) {
  require is_within(p, lean), is_within(q, lean), not q.is_before(p)
  claim (gap(a, b, q, lean) - gap(a, b, p, lean)).sign()
    == if p == q { 0 } else { a.turn(b).sign() }

  gap_is_linear(a, b, p, q, lean)
}

proof fn gap_orders_the_heights(a: Edge, b: Edge, spot: Spot, lean: Int) {
  require a.is_within(lean), b.is_within(lean)
  claim if a.height(spot).sign() > b.height(spot).sign() { gap(a, b, spot, lean) > 0 }
  claim if a.height(spot).sign() < b.height(spot).sign() { gap(a, b, spot, lean) < 0 }
  claim if a.height(spot) == 0 and b.height(spot) == 0 { gap(a, b, spot, lean) == 0 }

  shear_keeps_order(a.from.value(), a.to.value(), lean)
  shear_keeps_order(b.from.value(), b.to.value(), lean)
}

pub proof fn has_its_ends(edge: Edge) {
  claim edge.height(edge.from.value()) == 0 and edge.height(edge.to.value()) == 0
}

// No spot is both on or under the lower edge and on or over the upper one, unless they meet there
// and one of them ends.
pub proof fn stays_under(lower: Edge, upper: Edge, start: Spot, spot: Spot) {
  require lower.is_under(upper, start), start.is_before(spot)
  require not lower.to.value().is_before(spot), not upper.to.value().is_before(spot)
  claim if lower.height(spot) <= 0 <= upper.height(spot) {
    lower.height(spot) == 0
      and upper.height(spot) == 0
      and lower.turn(upper) < 0
      and (spot == lower.to.value() or spot == upper.to.value())
  }

  spec lean = lean_for(lower, upper, start, spot)
  gap_orders_the_heights(lower, upper, start, lean)
  gap_orders_the_heights(lower, upper, spot, lean)
  gap_follows_the_turn(lower, upper, start, spot, lean)

  // If the gap has closed, it was open where each edge began, and is closed where each ends.
  if lower.height(spot) <= 0 <= upper.height(spot) {
    has_its_ends(lower)
    has_its_ends(upper)
    gap_follows_the_turn(lower, upper, lower.from.value(), start, lean)
    gap_follows_the_turn(lower, upper, upper.from.value(), start, lean)
    gap_follows_the_turn(lower, upper, spot, lower.to.value(), lean)
    gap_follows_the_turn(lower, upper, spot, upper.to.value(), lean)
    gap_orders_the_heights(lower, upper, lower.from.value(), lean)
    gap_orders_the_heights(lower, upper, upper.from.value(), lean)
    gap_orders_the_heights(lower, upper, lower.to.value(), lean)
    gap_orders_the_heights(lower, upper, upper.to.value(), lean)
  }
}

// Parallel edges through one spot have the same line.
pub proof fn same_line(a: Edge, b: Edge, common: Spot, spot: Spot) {
  require a.turn(b) == 0, a.height(common) == 0, b.height(common) == 0
  claim a.height(spot).sign() == b.height(spot).sign()

  spec lean = lean_for(a, b, common, spot)
  gap_is_linear(a, b, common, spot, lean)
  gap_orders_the_heights(a, b, common, lean)
  gap_orders_the_heights(a, b, spot, lean)
}

// Two turns the same way, from one heading to another, add up to a turn that way.
pub proof fn turns_add_up(a: Spot, b: Spot, c: Spot) {
  require a.is_forward(), b.is_forward(), c.is_forward()

  spec (first, second) = (a.cross(b), b.cross(c))
  claim if not (first < 0 < second or second < 0 < first) {
    a.cross(c).sign() == (first + second).sign()
  }

  spec lean = 2 * (a.y.abs() + b.y.abs() + c.y.abs()) + 1
  spec origin = Spot { x: 0, y: 0 }
  shear_keeps_order(origin, a, lean)
  shear_keeps_order(origin, b, lean)
  prove a.cross(c) * sheared(b, lean) == first * sheared(c, lean) + second * sheared(a, lean)
}

pub proof fn turns_back(a: Edge, b: Edge) { claim a.turn(b) == -b.turn(a) }
