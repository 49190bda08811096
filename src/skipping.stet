// Applies a skip list to the regions that are sampled. Whichever those are, its points are checked
// against the whole file.
import ./catalog { Catalog }
import ./choice { Choice }
import ./chosen_plots { ChosenPlots }
import ./plan { Plan, has_exactly_one_region }
import ./point { Point }
import ./pool { Pool }
import ./skip_list { Skip }
import ./territory { Territory }

spec fn is_listed(point: Point, skips: [Skip]) -> Bool {
  any skip in skips { skip.point.value() == point.value() }
}

// Whether a pool skips just those of its own points that are listed.
spec fn skips_just(pool: Pool, skips: [Skip]) -> Bool {
  every point: Point {
    pool.skips(point) == (pool.catalog.has(point) and is_listed(point, skips))
  }
}

// Returns one pool of all the chosen regions' points.
pub fn chosen_pool(take territory: Territory, list: [u8]) -> Pool {
  claim if succeeds {
    result.catalog.is_of((old territory).plan, (old territory).names, (old territory).choice)
  }

  claim if succeeds and list.size == 0 { skips_just(result, []) }
  claim if succeeds and list.size > 0 {
    any WholeFile.read_skips(_, bytes) returned listed {
      bytes == list and skips_just(result, listed)
    }
  }

  // The whole file only has to be numbered if there's a list to check against it.
  if list.is_empty() { return Pool(Catalog(territory)) }

  choice = territory.choice
  file = WholeFile(territory)
  skips = file.read_skips(list)
  var pools: List<Pool> = [Pool(file.narrowed_to(choice))]
  skip_all(edit pools, skips, proof_only((old territory).plan))
  pools.remove(0)
}

// Returns a pool for each of the file's regions.
pub fn region_pools(take territory: Territory, list: [u8]) -> List<Pool> {
  claim if succeeds {
    result.size == (old territory).names.size and every at, pool in result {
      pool.catalog.is_of((old territory).plan, (old territory).names, :one(at))
    }
  }

  claim if succeeds {
    any WholeFile.read_skips(_, bytes) returned listed {
      bytes == list and every pool in result { skips_just(pool, listed) }
    }
  }

  file = WholeFile(territory)
  var pools = file.by_region()
  skip_all(edit pools, file.read_skips(list), file.catalog.plan)
  pools
}

// There's either one pool, or one for each region. Then a point is only looked for in its owner's.
fn skip_all(edit pools: List<Pool>, skips: [Skip], plan: ProofOnly<Plan>) {
  proved require pools.size == 1 or every at, pool in pools { pool.catalog.is_region(at) }
  proved require every pool in pools { identical(pool.catalog.plan, plan) and skips_just(pool, []) }
  proved require every skip in skips { plan.has_point(:assigned(skip.owner), skip.point) }
  claim pools.size == old pools.size and every at, pool in pools {
    identical(pool.catalog, (old pools)[at].catalog) and skips_just(pool, skips)
  }

  for done, skip in skips {
    invariant pools.size == old pools.size and every at, pool in pools {
      identical(pool.catalog, (old pools)[at].catalog) and skips_just(pool, skips[..done])
    }

    place = if pools.size == 1 { 0 } else { skip.owner }
    edit own = pools.get(place) else panic("an edge's region is one of the file's")
    own.skip(skip.point, skip.owner)
    prove every at, pool in pools { skips_just(pool, skips[..done + 1]) } by {
      has_exactly_one_region(
        plan,
        plan.grid.column(skip.point),
        plan.grid.row(skip.point),
        skip.owner,
        at,
      )
    }
  }
}

// The whole file's catalog, and its plots, from which other catalogs are made with no new survey.
type WholeFile { catalog: Catalog, plots: ChosenPlots }
  claim @catalog.choice is :whole_file and @plots.are_of(@catalog.plan, :whole_file)

fn WholeFile.new(take territory: Territory) -> WholeFile {
  claim if succeeds {
    result.catalog.is_of((old territory).plan, (old territory).names, :whole_file)
  }

  plots = ChosenPlots(territory.plan, :whole_file)
  WholeFile { catalog: Catalog.of_plots(plots, territory.names), plots }
}

fn WholeFile.read_skips(self, list: [u8]) -> List<Skip> {
  claim if succeeds {
    every skip in result { @catalog.plan.has_point(:assigned(skip.owner), skip.point) }
  }

  skip_list.parse(list, @catalog.names, points => @catalog.numbering.owners_of(points))
}

fn WholeFile.narrowed_to(take self, choice: Choice) -> Catalog {
  proved require if choice is :one(at) { at < @catalog.names.size }
  claim result.is_of((old self).catalog.plan, (old self).catalog.names, choice)

  if choice is :whole_file { return @catalog }
  Catalog.of_plots(@plots.narrowed_to(choice), @catalog.names)
}

fn WholeFile.by_region(self) -> List<Pool> {
  claim result.size == @catalog.names.size and every at, pool in result {
    pool.catalog.is_of(@catalog.plan, @catalog.names, :one(at)) and skips_just(pool, [])
  }

  var pools = List<Pool>()
  for at, plots in take @plots.by_region(@catalog.names.size) {
    invariant pools.size == at and every i, pool in pools {
      pool.catalog.is_of(@catalog.plan, @catalog.names, :one(i)) and skips_just(pool, [])
    }

    pools.push(Pool(Catalog.of_plots(plots, @catalog.names)))
  }

  pools
}
