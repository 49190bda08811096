// Samples every region, each with its own share of the size.
import io
import sha256
import ./allocation
import ./catalog { Catalog, Refusal }
import ./shapes { Shapes }
import ./whole { Count }

// Each region's catalog, in the file's order, and its share.
pub type Strata { pub readonly regions: List<Catalog>, pub readonly shares: List<Count> }

pub fn Strata.new(shapes: Shapes, list: [u8], size: Count, minimum: Count) -> Strata {
  regions = regions_skipping(shapes, list)
  shares = allocation.share_out(
    regions.map(region => region.available()),
    size,
    minimum,
  ) catch wrong {
    fail Refusal {
      message: match wrong {
        :too_small(least) => "can't share out only {size}: the starting shares add up to {least}"
        :too_large(most) => "can't share out {size}: the available points add up to {most}"
      },
    }
  }

  Strata { regions, shares }
}

fn regions_skipping(shapes: Shapes, list: [u8]) -> List<Catalog> {
  var (file, regions) = catalog.of_every_scope(shapes)
  for skip in file.read_skips(list) { regions[skip.owner].skip(skip.point) }
  regions
}

// Passes on the lines of each region's own sample, with what's needed to weight them.
pub fn Strata.draw(self, seed: u64, emit: fn(Str) fails io.Error) {
  for at, region in @regions {
    weight = "{region.available()}\t{@shares[at]}"
    own_seed = region_seed(seed, region.name() else never)
    region.sample(@shares[at], own_seed, line => emit("{line}\t{weight}"))
  }
}

// Audits rely on this, so it must never change.
fn region_seed(seed: u64, name: Str) -> u64 { sha256.sha256("{seed} {name}").load_be64(0) }
