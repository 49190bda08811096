// Numbers the points in one column of the grid, from the bottom up. They're given as runs of rows,
// in any order.
import ./span { Span }
import ./whole { Index, Whole }

part proofs/column

// Some rows, and the region that their points are assigned to.
pub data Run { rows: Span, owner: Size }

pub spec fn points_under(runs: [Run], row: Int) -> Int { runs.sum(run => run.rows.under(row)) }

pub spec fn size_of(runs: [Run]) -> Int {
  runs.sum(run => max(run.rows.to.value() - run.rows.from.value(), 0))
}

pub spec fn times_in_runs(runs: [Run], row: Int) -> Int {
  opaque

  runs.count(run => run.rows.holds(row))
}

// The runs that have points, from the bottom up, so that they can be searched by halves.
pub type Column {
  pub readonly runs: List<Run>,
  before: List<Whole>,  // how many points are under each run
}
  claim is_stack(@runs) and @before.size == @runs.size
  claim every at, count in @before { count.value() == size_of(@runs[..at]) }

pub fn Column.new(take runs: List<Run>) -> Column {
  proved require every row: Index { times_in_runs(runs, row.value) <= 1 }
  claim size_of(result.runs) == size_of(old runs)
  claim every run in result.runs { (old runs).has(run) }
  claim every run in old runs {
    if run.has_points() { result.runs.has(run) }
  }

  claim every row: Index {
    points_under(result.runs, row.value) == points_under(old runs, row.value)
  }

  runs.retain(run => not run.rows.is_empty())
  sort_upward(edit runs)
  proof sorted_runs_stack(old runs, runs)

  var before = List<Whole>(), total = Whole(0)
  before.reserve(runs.size)
  for at, run in runs {
    invariant total.value() == size_of(runs[..at]) and before.size == at

    before.push(total)
    total = total.add(run.rows.size())
  }

  Column { runs, before }
}

fn sort_upward(edit runs: List<Run>) {
  claim is_permutation(runs, old runs) and start_in_order(runs)

  runs.sort_with((a, b) => a.rows.starts_before(b.rows))
}

// Returns the row of the point that has `rank` points under it.
pub fn Column.row_at(self, rank: Whole) -> Whole {
  proved require 0 <= rank.value() < size_of(@runs)
  claim any run in @runs { run.rows.holds(result.value()) }
  claim points_under(@runs, result.value()) == rank.value()

  at = @before.partition_point(count => count.is_at_most(rank)) - 1
  row = @runs[at].rows.from.add(rank.sub(@before[at]))
  proof under_a_row_of(@runs, at, row.value())
  row
}

// A point's rank in its column or section, and its region.
pub data Place { rank: Whole, owner: Size }

// Returns none if no run has the row.
pub fn Column.place_of(self, row: Whole) -> Place? {
  claim (result is not none) == any run in @runs { run.rows.holds(row.value()) }
  claim if result is some(place) {
    place.rank.value() == points_under(@runs, row.value())
      and any run in @runs { run.rows.holds(row.value()) and run.owner == place.owner }
  }

  at = @runs.partition_point(run => run.rows.to.is_at_most(row))
  run = try @runs.get(at)
  if row.is_below(run.rows.from) { return none }

  proof under_a_row_of(@runs, at, row.value())
  Place { rank: @before[at].add(row.sub(run.rows.from)), owner: run.owner }
}
