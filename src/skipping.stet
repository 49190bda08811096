// Applies a skip list to the regions that are sampled. Whichever those are, its points are checked
// against the whole file.
import ./catalog { Catalog }
import ./choice { Choice }
import ./chosen_plots { ChosenPlots }
import ./plan { has_exactly_one_region }
import ./pool { Pool, is_listed }
import ./skip_list { Skip }
import ./territory { Territory }

// Returns one pool of all the chosen regions' points.
pub fn chosen_pool(take territory: Territory, list: [u8]) -> Pool {
  claim if succeeds {
    result.catalog.is_of((old territory).plan, (old territory).names, (old territory).choice)
  }

  claim if succeeds and list.size == 0 { result.skips_just([]) }
  claim if succeeds and list.size > 0 {
    any WholeFile.read_skips(_, bytes) returned listed {
      bytes == list and result.skips_just(listed)
    }
  }

  // The whole file only has to be numbered if there's a list to check against it.
  if list.is_empty() { return Pool(Catalog(territory)) }

  choice = territory.choice
  file = WholeFile(territory)
  skips = file.read_skips(list)
  Pool(file.narrowed_to(choice), skips)
}

// Returns a pool for each of the file's regions.
pub fn region_pools(take territory: Territory, list: [u8]) -> List<Pool> {
  claim if succeeds {
    result.size == (old territory).names.size and every at, pool in result {
      pool.catalog.is_of((old territory).plan, (old territory).names, :one(at))
    }
  }

  claim if succeeds {
    any WholeFile.read_skips(_, bytes) returned listed {
      bytes == list and every pool in result { pool.skips_just(listed) }
    }
  }

  file = WholeFile(territory)
  var pools = List<Pool>()
  skips = file.read_skips(list)
  by_owner = skips.group_by(skip => skip.owner)
  for at, plots in take file.plots.by_region(file.catalog.names.size) {
    pools.push(Pool(Catalog.of_plots(plots, file.catalog.names), by_owner.get(at) else []))
  }

  pools
}

// The whole file's catalog, and its plots, from which other catalogs are made with no new survey.
type WholeFile { catalog: Catalog, plots: ChosenPlots }
  claim @catalog.choice is :whole_file and @plots.are_of(@catalog.plan, :whole_file)

fn WholeFile.new(take territory: Territory) -> WholeFile {
  claim if succeeds {
    result.catalog.is_of((old territory).plan, (old territory).names, :whole_file)
  }

  plots = ChosenPlots(territory.plan, :whole_file)
  WholeFile { catalog: Catalog.of_plots(plots, territory.names), plots }
}

fn WholeFile.read_skips(self, list: [u8]) -> List<Skip> {
  claim if succeeds {
    every skip in result { @catalog.plan.has_point(:assigned(skip.owner), skip.point) }
  }

  skip_list.parse(list, @catalog.names, points => @catalog.numbering.owners_of(points))
}

fn WholeFile.narrowed_to(take self, choice: Choice) -> Catalog {
  proved require if choice is :one(at) { at < @catalog.names.size }
  claim result.is_of((old self).catalog.plan, (old self).catalog.names, choice)

  if choice is :whole_file { return @catalog }
  Catalog.of_plots(@plots.narrowed_to(choice), @catalog.names)
}
