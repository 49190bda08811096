// Why leaping to a level, and then topping up from a heap, gives no point out of turn.
part of allocation

// A quotient falls as its share grows.
proof fn stays_first(
  available: [Count],
  i: Int,
  share_i: Int,
  j: Int,
  share_j: Int,
  less: Int,
  more: Int,
) {
  require 0 <= i < available.size, 0 <= j < available.size, less <= share_i, share_j <= more
  claim if goes_first(available, i, share_i, j, share_j) { goes_first(available, i, less, j, more) }
}

spec fn is_at_level(
  share: Count,
  available: Count,
  level: Whole,
  most: Count,
  minimum: Count,
) -> Bool {
  (start, twice) = (start_of(available, minimum), 2 * available.value() * level.value())
  start <= share.value() <= available.value()
    and twice < (2 * share.value() + 1) * most.value()
    and (share.value() == start or (2 * share.value() - 1) * most.value() <= twice)
}

proof fn level_is_fair(
  shares: [Count],
  available: [Count],
  level: Whole,
  most: Count,
  minimum: Count,
) {
  require 0 < level.value() <= most.value(), shares.size == available.size
  require every i in 0..shares.size { is_at_level(shares[i], available[i], level, most, minimum) }
  claim are_fair(shares, available, minimum)
}

spec fn scaled(available: Int, share: Int, most: Int) -> Int {
  opaque

  require share >= 0

  (available * ((2 * most + 1) * (2 * most + 1))).floor_div(2 * share + 1)
}

proof fn rounding_keeps_the_order(a: Int, c: Int, b: Int, d: Int, scale: Int) {
  require c > 0, d > 0, c * d <= scale

  spec (p, q) = ((a * scale).floor_div(c), (b * scale).floor_div(d))
  claim if a * d >= b * c { p >= q }
  claim if a * d > b * c { p > q }

  mul_monotonic(a * scale + 1, (p + 1) * c, d)
}

proof fn scaling_is_exact(a: Int, s: Int, b: Int, t: Int, most: Int) {
  require 0 <= s <= most, 0 <= t <= most
  claim (scaled(a, s, most) - scaled(b, t, most)).sign()
    == (a * (2 * t + 1) - b * (2 * s + 1)).sign()

  rounding_keeps_the_order(a, 2 * s + 1, b, 2 * t + 1, (2 * most + 1) * (2 * most + 1))
  rounding_keeps_the_order(b, 2 * t + 1, a, 2 * s + 1, (2 * most + 1) * (2 * most + 1))
}

spec fn Bid.is_ahead_of(self, other: Bid) -> Bool {
  lead = @priority.value() - other.priority.value()
  lead > 0 or (lead == 0 and @region < other.region)
}

spec fn is_in_order(heap: [Bid]) -> Bool { is_heap(heap, (a, b) => a.beats(b)) }

proof fn are_ordered(bids: [Bid]) { claim is_strict_weak_order(bids, (a, b) => a.beats(b)) }

spec fn are_bids(bids: [Bid], shares: [Count], available: [Count]) -> Bool {
  bids.size == shares.size == available.size and every i in 0..bids.size {
    bids[i].region == i
      and bids[i].priority.value()
        == scaled(available[i].value(), shares[i].value(), sum_of(available))
  }
}

proof fn is_in_the_sum(counts: [Count], at: Int) {
  require 0 <= at < counts.size
  claim counts[at].value() <= sum_of(counts)
}

proof fn best_bid_is_next(
  best: Bid,
  waiting: [Bid],
  bids: [Bid],
  shares: [Count],
  available: [Count],
  minimum: Count,
) {
  require are_fair(shares, available, minimum), are_bids(bids, shares, available)
  require is_permutation(waiting, bids), waiting.size > 0, identical(waiting[0], best)
  require every bid in waiting { not bid.is_ahead_of(best) }
  claim is_next(best.region, shares, available) and identical(bids[best.region], best)

  prove every bid in bids { not bid.is_ahead_of(best) }

  spec i = best.region
  is_in_the_sum(available, i)
  prove every j in 0..shares.size {
    goes_first(available, i, shares[i].value(), j, shares[j].value())
  } by {
    scaling_is_exact(
      available[i].value(),
      shares[i].value(),
      available[j].value(),
      shares[j].value(),
      sum_of(available),
    )
  }
}

proof fn bid_is_renewed(others: [Bid], waiting: [Bid], bids: [Bid], region: Int, bid: Bid) {
  require 0 <= region < bids.size
  require is_permutation(others + [bids[region]], waiting), is_permutation(waiting, bids)
  claim is_permutation(others + [bid], bids.with_item_at(region, bid))
}

// A full region's quotient is under a half, and that of one with room is over it.
proof fn full_region_waits(available: [Count], i: Int, j: Int, share_j: Int) {
  require 0 <= i < available.size, 0 <= j < available.size, 0 <= share_j < available[j].value()
  claim not goes_first(available, i, available[i].value(), j, share_j)
}

proof fn next_point_is_fair(
  shares: [Count],
  available: [Count],
  minimum: Count,
  region: Int,
  share: Count,
) {
  require are_fair(shares, available, minimum), sum_of(shares) < sum_of(available)
  require is_next(region, shares, available), share.value() == shares[region].value() + 1

  spec after = shares.with_item_at(region, share)
  claim are_fair(after, available, minimum) and sum_of(after) == sum_of(shares) + 1

  spec roomy = last_gain(shares, available)
  full_region_waits(available, region, roomy, shares[roomy].value())
  prove every i in 0..shares.size {
    every j in 0..shares.size {
      if after[i].value() > start_of(available[i], minimum) {
        goes_first(available, i, after[i].value() - 1, j, after[j].value())
      }
    }
  } by {
    stays_first(
      available,
      i,
      after[i].value() - 1,
      j,
      shares[j].value(),
      after[i].value() - 1,
      after[j].value(),
    )
  }
}

// The last place where the second list has more than the first, or -1.
spec fn last_gain(a: [Count], b: [Count]) -> Int {
  require a.size == b.size
  claim -1 <= result < a.size
  claim if result >= 0 {
    a[result].value() < b[result].value()
  } else {
    sum_of(b) <= sum_of(a) and every i in 0..a.size { b[i].value() <= a[i].value() }
  }

  last = a.size - 1
  if last < 0 or a[last].value() < b[last].value() { last } else { last_gain(a[..last], b[..last]) }
}

// If one share fell, another would have risen, and each would have been served before the other.
proof fn no_share_falls(fewer: [Count], more: [Count], available: [Count], minimum: Count, i: Int) {
  require are_fair(fewer, available, minimum), are_fair(more, available, minimum)
  require sum_of(fewer) <= sum_of(more), 0 <= i < available.size
  claim fewer[i].value() <= more[i].value()

  spec j = last_gain(fewer, more)
  if j >= 0 and more[i].value() < fewer[i].value() {
    stays_first(
      available,
      i,
      fewer[i].value() - 1,
      j,
      fewer[j].value(),
      more[i].value(),
      more[j].value() - 1,
    )
    prove goes_first(available, j, more[j].value() - 1, i, more[i].value())
  }
}
