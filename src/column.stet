// Numbers the points in one column of the grid, from the bottom up. They're given as runs of rows,
// in any order.
import ./span { Span }
import ./whole { Whole }

part proofs/column

// Returns how many of the points are under a row.
pub fn count_under(runs: [Span], row: Whole) -> Whole {
  claim result.value() == runs.sum(run => run.under(row.value()))

  var total = Whole(0)
  for run in runs {
    total = total.add(Span { from: run.from, to: run.to.min(row) }.size())
  }

  total
}

// Returns the row of the point that has `rank` points under it.
pub fn row_at(runs: [Span], rank: Whole) -> Whole {
  proved require rank.value() >= 0
  claim any run in runs { run.holds(result.value()) }
  claim runs.sum(run => run.under(result.value())) == rank.value()

  var rising = runs.filter(run => not run.is_empty())
  rising.sort_with((a, b) => a.from.is_below(b.from))
  if not are_apart(rising) { panic("a point is in two bands") }

  row = climb(rising, rank)
  proof permutation_sum(
    rising,
    runs.filter(run => not run.is_empty()),
    run => run.under(row.value()),
  )
  row
}

fn climb(rising: [Span], rank: Whole) -> Whole {
  proved require rank.value() >= 0, is_stack(rising)
  claim any run in rising { run.holds(result.value()) }
  claim rising.sum(run => run.under(result.value())) == rank.value()

  var left = rank
  for at, run in rising {
    invariant left.value() + rising[..at].sum(lower => lower.to.value() - lower.from.value())
      == rank.value()

    if left.is_below(run.size()) {
      proof under_a_row_of(rising, at, run.from.value() + left.value())
      return run.from.add(left)
    }

    left = left.sub(run.size())
  }

  panic("the column has fewer points than were counted")
}

fn are_apart(rising: [Span]) -> Bool {
  claim if result {
    every at in 1..rising.size { rising[at - 1].to.value() <= rising[at].from.value() }
  }

  for at in 1..rising.size {
    if rising[at].from.is_below(rising[at - 1].to) { return false }
  }

  true
}
