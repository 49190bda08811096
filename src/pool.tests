import ./shapes { parse }
import ./territory { Territory }

// The seeds are fixed, and the margin is four standard deviations.
test "a point on a shared border, or in a small region, is as likely as any other" {
  file = "region a\npolygon 0,0 2,0 2,2 0,2\nregion b\npolygon 2,0 3,1 2,2"
  pool = Pool(Catalog(Territory(parse(file))))
  var tally = Map<Text, Int>()
  for seed in 0..5000 {
    pool.sample(Whole(2), u64(seed), line => tally.increment(line))
  }

  expect tally.size == 10
  for _, times in tally { expect (times - 1000).abs() <= 113 }
}
