test "an urn gives each position once" (total: u8, seed: u64) {
  var urn = Urn(Whole(total), seed), drawn = List<Whole>()
  for _ in 0..total { drawn.push(urn.draw()) }
  drawn.sort_with((a, b) => a.is_below(b))
  expect drawn == List.filled_by(total, i => Whole(i + 1))
}

test "skipping leaves the other positions in the same order" (
  total: u8,
  seed: u64,
  listed: List<u8>,
) {
  skipped = Set.of(listed.filter(n => 1 <= n <= total).map(n => Whole(n)))
  var full = Urn(Whole(total), seed), urn = Urn(Whole(total), seed, skipped)
  for _ in 0..total {
    position = full.draw()
    if not skipped.has(position) { expect urn.draw() == position }
  }
}

// The seeds are fixed, so these two tests don't depend on luck. The margins are four standard
// deviations.
test "every ordered pair is about as likely as any other" {
  var tally = Map<(Whole, Whole), Int>()
  for seed in 0..20_000 {
    var urn = Urn(Whole(5), u64(seed))
    tally.increment((urn.draw(), urn.draw()))
  }

  expect tally.size == 20
  for _, times in tally { expect (times - 1000).abs() <= 123 }
}

test "draws from a huge urn are even in both their high and their low digits" {
  third = Whole.from_big(big.Integer.from_int(2).pow(each(62, 63, 127, 300)))
  var urn = Urn(third.mul(Whole(3)), 1), tally = Map<(Whole, Whole), Int>()
  for _ in 0..6000 {
    rank = urn.draw().previous()
    tally.increment((rank.floor_div(third), rank.div_mod(Whole(2)).1))
  }

  expect tally.size == 6
  for _, times in tally { expect (times - 1000).abs() <= 115 }
}
