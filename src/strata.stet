// Samples every region, each with its own share of the size.
import io
import sha256
import ./allocation { are_fair, sum_of }
import ./pool { Pool }
import ./refusal { Refusal }
import ./skipping { region_pools }
import ./territory { Territory }
import ./whole { Count }

// Each region's pool, available count and share, in the file's order.
pub type Strata {
  regions: List<Pool>,
  pub readonly available: List<Count>,
  pub readonly shares: List<Count>,
}
  claim @regions.size == @available.size == @shares.size and every at, region in @regions {
    region.catalog.is_region(at)
      and @shares[at].value() <= @available[at].value() == region.unskipped()
  }

pub fn Strata.new(take territory: Territory, list: [u8], size: Count, minimum: Count) -> Strata {
  claim if succeeds { result.shares.size == (old territory).names.size }
  claim if succeeds {
    sum_of(result.shares) == size.value() and are_fair(result.shares, result.available, minimum)
  }

  claim if succeeds {
    if region_pools(old territory, list) returns found { identical(result.regions, found) }
  }

  regions = region_pools(territory, list)
  available: List<Count> = regions.map(region => region.available())
  shares = allocation.share_out(available, size, minimum) catch wrong {
    fail Refusal.cant_share_out(size, wrong)
  }

  Strata { regions, available, shares }
}

// Passes on the lines of each region's own sample, with what's needed to weight them.
pub fn Strata.draw(self, seed: u64, emit: fn(Str) fails io.Error) {
  // Each region is sampled once, in order, for exactly its share, and none of them refuses.
  claim before Pool.sample(region, size, _, _) {
    at = Pool.sample.calls.size
    at < @regions.size and identical(region, @regions[at]) and size.value() == @shares[at].value()
  }

  claim if succeeds { Pool.sample.calls.size == @regions.size }
  claim never (fails Refusal)

  for at, region in @regions {
    weight = "{@available[at]}\t{@shares[at]}"
    own_seed = region_seed(seed, region.catalog.name() else never)
    region.sample(@shares[at], own_seed, line => emit("{line}\t{weight}"))
  }
}

// Audits rely on this, so it must never change.
fn region_seed(seed: u64, name: Str) -> u64 { sha256.sha256("{seed} {name}").load_be64(0) }
