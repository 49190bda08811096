part of column

spec fn is_stack(runs: [Span]) -> Bool {
  (every run in runs { run.from.value() < run.to.value() })
    and (every at in 1..runs.size { runs[at - 1].to.value() <= runs[at].from.value() })
}

proof fn earlier_is_lower(runs: [Span], i: Int, j: Int) {
  require is_stack(runs), 0 <= i < j < runs.size
  claim runs[i].to.value() <= runs[j].from.value()
  decreases j

  if i < j - 1 { earlier_is_lower(runs, i, j - 1) }
}

proof fn under_a_row_of(runs: [Span], at: Int, row: Int) {
  require is_stack(runs), 0 <= at < runs.size, runs[at].holds(row)
  claim runs.sum(run => run.under(row))
    == runs[..at].sum(run => run.to.value() - run.from.value()) + row - runs[at].from.value()

  prove every i in 0..at { runs[i].to.value() <= row } by { earlier_is_lower(runs, i, at) }
  prove every i in at + 1..runs.size { row <= runs[i].from.value() } by {
    earlier_is_lower(runs, at, i)
  }

  sum_same(runs[..at], run => run.under(row), run => run.to.value() - run.from.value())
  prove runs[at + 1..].sum(run => run.under(row)) == 0
}
