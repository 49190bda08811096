part of column

spec fn is_stack(runs: [Span]) -> Bool {
  (every run in runs { run.from.value() < run.to.value() })
    and (every at in 1..runs.size { runs[at - 1].to.value() <= runs[at].from.value() })
}

proof fn under_a_row_of(runs: [Span], at: Int, row: Int) {
  require is_stack(runs), 0 <= at < runs.size, runs[at].holds(row)
  claim runs.sum(run => run.under(row)) == size_of(runs[..at]) + row - runs[at].from.value()

  sum_same(runs[..at], run => run.under(row), run => max(run.to.value() - run.from.value(), 0))
  prove runs[at + 1..].sum(run => run.under(row)) == 0
}

spec fn start_in_order(runs: [Span]) -> Bool {
  every at in 1..runs.size { runs[at - 1].from.value() <= runs[at].from.value() }
}

proof fn sorted_runs_stack(runs: [Span], rising: [Span]) {
  require every row: Index { times_in_runs(runs, row.value) <= 1 }
  require is_permutation(rising, runs.filter(run => run.from.value() < run.to.value())),
    start_in_order(rising)
  claim is_stack(rising) and size_of(rising) == size_of(runs)

  prove every at in 1..rising.size { rising[at - 1].to.value() <= rising[at].from.value() } by {
    is_in_one_run(runs, rising, at, Index { value: rising[at].from.value() })
  }
}

proof fn is_in_one_run(runs: [Span], rising: [Span], at: Int, row: Index) {
  require times_in_runs(runs, row.value) <= 1, 0 < at < rising.size
  require is_permutation(rising, runs.filter(run => run.from.value() < run.to.value()))
  claim not (rising[at - 1].holds(row.value) and rising[at].holds(row.value))

  prove rising[..at].count(run => run.holds(row.value))
      + rising[at..].count(run => run.holds(row.value))
    <= 1
}
