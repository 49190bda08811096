// Numbers the points in one column of the grid, from the bottom up. They're given as runs of rows,
// in any order.
import ./span { Span }
import ./whole { Whole }

// Returns how many of the points are under a row.
pub fn count_under(runs: [Span], row: Whole) -> Whole {
  var total = Whole(0)
  for run in runs {
    total = total.add(Span { from: run.from, to: run.to.min(row) }.size())
  }

  total
}

// Returns the row of the point that has `rank` points under it.
pub fn row_at(runs: [Span], rank: Whole) -> Whole {
  var rising = runs.filter(run => not run.is_empty())
  rising.sort_with((a, b) => a.from.is_below(b.from))
  if not are_apart(rising) { panic("a point is in two bands") }

  var left = rank
  for run in rising {
    if left.is_below(run.size()) { return run.from.add(left) }
    left = left.sub(run.size())
  }

  panic("the column has fewer points than were counted")
}

fn are_apart(rising: [Span]) -> Bool {
  for at in 1..rising.size {
    if rising[at].from.is_below(rising[at - 1].to) { return false }
  }

  true
}
