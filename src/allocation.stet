// Shares a sample's size out among regions. Each point goes to the region with the greatest
// available / (2 * share + 1), which is Sainte-Laguë's method.
import ./whole { Count, Whole }

// Each case has the total that the size is on the wrong side of.
pub type WrongSize = too_small(Whole) | too_large(Whole)

// Returns a share for each region, given how many points each has available.
pub fn share_out(available: [Count], size: Count, minimum: Count) -> List<Count> {
  starts: List<Count> = available.map(count => count.min(minimum))
  (least, most) = (total(starts), total(available))
  if size.is_below(least) { fail WrongSize.too_small(least) }
  if most.is_below(size) { fail WrongSize.too_large(most) }

  var shares = leap(available, starts, size)
  top_up(edit shares, available, size)
  shares
}

pub fn total(counts: [Count]) -> Count {
  var sum = Whole(0)
  for count in counts { sum = sum.add(count) }
  sum
}

// Gives out nearly all of the points at once, and leaves fewer than there are regions. It searches
// for the highest level whose shares don't add up to more than the size.
fn leap(available: [Count], starts: [Count], size: Count) -> List<Count> {
  most = total(available)

  // Rounding moves a share by at most a half, so any such level above 0 is between these two.
  slack = Whole(available.size).next()
  var low = size.sub(total(starts)).sub(slack).max(Whole(0))
  var high = size.add(slack).min(most.next())
  var shares = copy starts
  while low.next().is_below(high) {
    level = low.add(high).floor_div(Whole(2))
    trial: List<Count> =
      List.filled_by(available.size, at => portion(available[at], level, most).max(starts[at]))
    if size.is_below(total(trial)) {
      high = level
    } else {
      low = level
      shares = trial
    }
  }

  shares
}

// Returns available * level / most, to the nearest whole number. A half goes up.
fn portion(available: Count, level: Whole, most: Whole) -> Whole {
  available.mul(level).mul(Whole(2)).add(most).floor_div(most.mul(Whole(2)))
}

// A region's bid for one more point.
data Bid { region: Size, priority: Whole }

// The quotient is scaled up so far that rounding it down can't make two different ones equal.
fn priority(available: Count, share: Count, most: Count) -> Whole {
  widest = most.add(most).next()
  available.mul(widest.mul(widest)).floor_div(share.add(share).next())
}

fn Bid.beats(self, other: Bid) -> Bool {
  order = @priority.compare(other.priority)
  order > 0 or (order == 0 and @region < other.region)
}

// Gives out the rest of the points, one at a time.
fn top_up(edit shares: List<Count>, available: [Count], size: Count) {
  most = total(available)
  first_bids = List.filled_by(shares.size, region => Bid {
    region,
    priority: priority(available[region], shares[region], most),
  })

  var bids = Heap.of(first_bids, (a, b) => a.beats(b)), given = total(shares)
  while given.is_below(size) {
    region = (bids.pop((a, b) => a.beats(b)) else never).region
    shares[region] = shares[region].next()
    given = given.next()
    bid = Bid { region, priority: priority(available[region], shares[region], most) }
    bids.push(bid, (a, b) => a.beats(b))
  }
}
