// Numbers the points in one column of the grid, from the bottom up. They're given as runs of rows,
// in any order.
import ./span { Span }
import ./whole { Index, Whole }

part proofs/column

// Returns how many of the points are under a row.
pub fn count_under(runs: [Span], row: Whole) -> Whole {
  claim result.value() == runs.sum(run => run.under(row.value()))

  var total = Whole(0)
  for run in runs {
    total = total.add(Span { from: run.from, to: run.to.min(row) }.size())
  }

  total
}

pub spec fn size_of(runs: [Span]) -> Int {
  runs.sum(run => max(run.to.value() - run.from.value(), 0))
}

pub spec fn times_in_runs(runs: [Span], row: Int) -> Int {
  opaque

  runs.count(run => run.holds(row))
}

// Returns the row of the point that has `rank` points under it.
pub fn row_at(runs: [Span], rank: Whole) -> Whole {
  proved require 0 <= rank.value() < size_of(runs)
  proved require every row: Index { times_in_runs(runs, row.value) <= 1 }
  claim any run in runs { run.holds(result.value()) }
  claim runs.sum(run => run.under(result.value())) == rank.value()

  var rising = runs.filter(run => not run.is_empty())
  sort_upward(edit rising)
  proof sorted_runs_stack(runs, rising)

  row = climb(rising, rank)
  proof permutation_sum(
    rising,
    runs.filter(run => not run.is_empty()),
    run => run.under(row.value()),
  )
  row
}

fn sort_upward(edit runs: List<Span>) {
  claim is_permutation(runs, old runs) and start_in_order(runs)

  runs.sort_with((a, b) => a.starts_before(b))
}

fn climb(rising: [Span], rank: Whole) -> Whole {
  proved require 0 <= rank.value() < size_of(rising), is_stack(rising)
  claim any run in rising { run.holds(result.value()) }
  claim rising.sum(run => run.under(result.value())) == rank.value()

  var at = 0, left = rank
  while rising[at].size().is_at_most(left) {
    invariant left.value() + size_of(rising[..at]) == rank.value()
    decreases rising.size - at

    left = left.sub(rising[at].size())
    at += 1
  }

  proof under_a_row_of(rising, at, rising[at].from.value() + left.value())
  rising[at].from.add(left)
}
