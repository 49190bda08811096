import ./shapes { parse }
import ./whole { Whole }

// These come from another implementation of SHA-256.
expect region_seed(7, "west") == 14065367808479980173
expect region_seed(0, "Île-北") == 5072364893920574462
expect region_seed(18446744073709551615, "a") == 10868612896344046956
expect region_seed(7, "long".repeat(40)) == 6609272131966669237

// The seeds are fixed, and the margin is four standard deviations.
test "regions of the same shape draw their points evenly, and apart from each other" {
  file = "region a\npolygon 0,0 1,0 0,1\nregion b\npolygon 5,0 6,0 5,1"
  strata = Strata(Territory(parse(file)), list: [], size: Whole(2), minimum: Whole(1))
  var tally = Map<Text, Int>()
  for seed in 0..9000 {
    var pair = ""
    strata.draw(u64(seed), line => pair.add(line))
    tally.increment(pair)
  }

  expect tally.size == 9
  for _, times in tally { expect (times - 1000).abs() <= 119 }
}
