// Shares a sample's size out among regions. Each point goes to the region with the greatest
// available / (2 * share + 1), which is Sainte-Laguë's method.
import ./whole { Count, Whole }

part proofs/allocation

// Each case has the total that the size is on the wrong side of.
pub type WrongSize = too_small(Whole) | too_large(Whole)

pub spec fn sum_of(counts: [Count]) -> Int { counts.sum(count => count.value()) }

pub spec fn start_of(available: Count, minimum: Count) -> Int {
  min(available.value(), minimum.value())
}

// Whether region i, with one share so far, is served no later than region j with another.
spec fn goes_first(available: [Count], i: Int, share_i: Int, j: Int, share_j: Int) -> Bool {
  opaque

  require 0 <= i < available.size, 0 <= j < available.size

  lead = available[i].value() * (2 * share_j + 1) - available[j].value() * (2 * share_i + 1)
  lead > 0 or (lead == 0 and i <= j)
}

// No share is below its start or above what's available, and no region got a point out of turn.
pub spec fn are_fair(shares: [Count], available: [Count], minimum: Count) -> Bool {
  shares.size == available.size
    and (every i in 0..shares.size {
      start_of(available[i], minimum) <= shares[i].value() <= available[i].value()
    })
    and every i in 0..shares.size {
      every j in 0..shares.size {
        if shares[i].value() > start_of(available[i], minimum) {
          goes_first(available, i, shares[i].value() - 1, j, shares[j].value())
        }
      }
    }
}

// Returns a share for each region, given how many points each has available.
pub fn share_out(available: [Count], size: Count, minimum: Count) -> List<Count> {
  spec starts_total = available.sum(count => start_of(count, minimum))
  claim succeeds == (starts_total <= size.value() <= sum_of(available))
  claim if succeeds {
    sum_of(result) == size.value() and are_fair(result, available, minimum)
  }

  starts: List<Count> = available.map(count => count.min(minimum))
  (least, most) = (total(starts), total(available))
  if size.is_below(least) { fail WrongSize.too_small(least) }
  if most.is_below(size) { fail WrongSize.too_large(most) }

  var shares = leap(starts, available, size, minimum)
  top_up(edit shares, available, size, proof_only(minimum))
  shares
}

pub fn total(counts: [Count]) -> Count {
  claim result.value() == sum_of(counts)

  var sum = Whole(0)
  for count in counts { sum = sum.add(count) }
  sum
}

// Gives out nearly all of the points at once, and leaves fewer than there are regions. It searches
// for the highest level whose shares don't add up to more than the size.
fn leap(starts: [Count], available: [Count], size: Count, minimum: Count) -> List<Count> {
  proved require are_fair(starts, available, minimum), sum_of(starts) <= size.value()
  claim are_fair(result, available, minimum) and sum_of(result) <= size.value()

  most = total(available)

  // Rounding moves a share by at most a half, so any such level above 0 is between these two.
  slack = Whole(available.size).next()
  var low = size.sub(total(starts)).sub(slack).max(Whole(0))
  var high = size.add(slack).min(most.next())
  var shares = copy starts
  while low.next().is_below(high) {
    invariant 0 <= low.value() and high.value() <= most.value() + 1

    // A poor search would leave more to top up, but couldn't change the answer.
    invariant are_fair(shares, available, minimum) and sum_of(shares) <= size.value()

    level = low.add(high).floor_div(Whole(2))
    trial = shares_at(level, available, most, minimum)
    if size.is_below(total(trial)) {
      high = level
    } else {
      low = level
      shares = trial
    }
  }

  shares
}

fn shares_at(level: Whole, available: [Count], most: Count, minimum: Count) -> List<Count> {
  proved require 0 < level.value() <= most.value()
  claim are_fair(result, available, minimum)

  shares: List<Count> = available.map(count => share_at(level, count, most, minimum))
  proof level_is_fair(shares, available, level, most, minimum)
  shares
}

// Returns available * level / most to the nearest whole number, or the start if that's more.
fn share_at(level: Whole, available: Count, most: Count, minimum: Count) -> Count {
  proved require 0 < level.value() <= most.value()
  claim is_at_level(result, available, level, most, minimum)

  nearest = available.mul(level).mul(Whole(2)).add(most).floor_div(most.mul(Whole(2)))
  nearest.max(available.min(minimum))
}

// A region's bid for one more point.
data Bid { region: Size, priority: Whole }

// The quotient is scaled up so far that rounding it down can't make two different ones equal.
fn priority(available: Count, share: Count, most: Count) -> Whole {
  claim result.value() == scaled(available.value(), share.value(), most.value())

  widest = most.add(most).next()
  available.mul(widest.mul(widest)).floor_div(share.add(share).next())
}

fn Bid.beats(self, other: Bid) -> Bool {
  claim result == @is_ahead_of(other)
  claim never panics
  claim terminates

  order = @priority.compare(other.priority)
  order > 0 or (order == 0 and @region < other.region)
}

// Gives out the rest of the points, one at a time.
fn top_up(edit shares: List<Count>, available: [Count], size: Count, minimum: ProofOnly<Count>) {
  proved require are_fair(shares, available, minimum)
  proved require sum_of(shares) <= size.value() <= sum_of(available)
  claim are_fair(shares, available, minimum) and sum_of(shares) == size.value()

  most = total(available)
  first_bids = List.filled_by(shares.size, region => Bid {
    region,
    priority: priority(available[region], shares[region], most),
  })

  spec var by_region = first_bids
  var bids = Heap.of(first_bids, (a, b) => a.beats(b)), given = total(shares)
  while given.is_below(size) {
    invariant are_fair(shares, available, minimum)
    invariant given.value() == sum_of(shares) <= size.value()
    invariant are_bids(by_region, shares, available) and is_permutation(bids.items(), by_region)
    invariant is_in_order(bids.items())

    spec waiting = bids.items()
    best = take_best(edit bids)
    region = best.region
    proof best_bid_is_next(best, waiting, by_region, shares, available, minimum)

    share: Count = shares[region].next()
    bid = Bid { region, priority: priority(available[region], share, most) }
    proof next_point_is_fair(shares, available, minimum, region, share)
    proof bid_is_renewed(bids.items(), waiting, by_region, region, bid)
    spec by_region = by_region.with_item_at(region, bid)
    shares[region] = share
    place(edit bids, bid)
    given = given.next()
  }
}

fn take_best(edit bids: Heap<Bid>) -> Bid {
  proved require bids.items().size > 0, is_in_order(bids.items())
  claim is_in_order(bids.items()) and identical(result, (old bids).items()[0])
  claim is_permutation(bids.items() + [result], (old bids).items())
  claim every bid in (old bids).items() { not bid.is_ahead_of(result) }

  proof are_ordered(bids.items())
  bids.pop((a, b) => a.beats(b)) else never
}

fn place(edit bids: Heap<Bid>, bid: Bid) {
  proved require is_in_order(bids.items())
  claim is_in_order(bids.items())
  claim is_permutation(bids.items(), (old bids).items() + [bid])

  proof are_ordered(bids.items() + [bid])
  bids.push(bid, (a, b) => a.beats(b))
}

// Whether this region has the greatest quotient, and is the first listed of any that tie for it.
spec fn is_next(region: Int, shares: [Count], available: [Count]) -> Bool {
  0 <= region < shares.size == available.size and every j in 0..shares.size {
    goes_first(available, region, shares[region].value(), j, shares[j].value())
  }
}

// Raising the size never lowers a share. Raising it by one gives that point to the region that's
// next, so any fair shares are those that giving out one point at a time would reach.
pub proof fn shares_grow_by_the_rule(
  fewer: [Count],
  more: [Count],
  available: [Count],
  minimum: Count,
  i: Int,
) {
  require are_fair(fewer, available, minimum), are_fair(more, available, minimum)
  require sum_of(fewer) <= sum_of(more), 0 <= i < available.size
  claim fewer[i].value() <= more[i].value()
  claim if sum_of(more) == sum_of(fewer) + 1 and fewer[i].value() < more[i].value() {
    is_next(i, fewer, available)
  }

  prove every j in 0..fewer.size { fewer[j].value() <= more[j].value() } by {
    no_share_falls(fewer, more, available, minimum, j)
  }
}
