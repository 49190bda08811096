import big
import random
import ./model

fn counts(numbers: [Int]) -> List<Count> { numbers.map(n => Whole(n)) }

fn shares_of(available: [Int], size: Int, minimum: Int) -> List<Count> {
  share_out(counts(available), Whole(size), Whole(minimum))
}

expect shares_of([25, 15, 3, 0], 5, minimum: 1) == counts([3, 1, 1, 0])
expect shares_of([0, 0], 0, minimum: 1) == counts([0, 0])

test "a tie goes to the first listed, whether it's the larger or the smaller" {
  expect shares_of([5, 5, 5], 4, minimum: 0) == counts([2, 1, 1])
  expect shares_of([9, 3], 2, minimum: 0) == counts([2, 0])
  expect shares_of([3, 9], 2, minimum: 0) == counts([1, 1])
}

test "every size is shared out as if one point at a time, or refused" (seed: Int) {
  var rng = random.new(seed)
  available = List.filled_by(rng.between(1, 8), _ => rng.below([2, 10, 60][rng.below(3)]))
  minimum = rng.below([2, 5, 70][rng.below(3)])
  (least, most) = (available.sum(count => min(count, minimum)), available.sum())
  for size in 0..=most + 2 {
    shares = shares_of(available, size, minimum) catch wrong {
      expect size < least or size > most
      expect wrong
        == if size < least { WrongSize.too_small(Whole(least)) } else { :too_large(Whole(most)) }
      continue
    }

    expect total(shares) == Whole(size) and size <= most
    expect shares == counts(model.shares(available, size, minimum))
  }
}

fn power_of_ten(zeros: Size) -> Whole { Whole.from_big(big.Integer.from_int(10).pow(zeros)) }

test "quotients are compared exactly" {
  huge = power_of_ten(each(18, 38, 100))
  expect share_out([huge, huge.next()], Whole(1), Whole(0)) == counts([0, 1])
  expect share_out([huge, huge.next()], huge.add(huge), Whole(0)) == [huge, huge]
}

// The regions are nearly multiples of one another, so that quotients tie or nearly do.
test "one more than a huge size gives one more point to the greatest quotient" (seed: Int) {
  var rng = random.new(seed)
  available: List<Count> = List.filled_by(rng.between(1, 6), _ => {
    power_of_ten(40).mul(Whole(rng.between(1, 30))).add(Whole(rng.below(2)))
  })

  minimum = if rng.chance(0.5) { power_of_ten(29) } else { Whole(0) }
  size = power_of_ten(30).add(Whole(rng.below(100)))
  var shares = share_out(available, size, minimum), best = 0
  expect total(shares) == size
  divisors = shares.map(share => share.mul(Whole(2)).next())
  for at, count in available {
    if available[best].mul(divisors[at]).is_below(count.mul(divisors[best])) { best = at }
  }

  shares[best] = shares[best].next()
  expect share_out(available, size.next(), minimum) == shares
}
