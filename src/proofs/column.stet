part of column

spec fn is_stack(runs: [Span]) -> Bool {
  (every run in runs { run.from.value() < run.to.value() })
    and (every at in 1..runs.size { runs[at - 1].to.value() <= runs[at].from.value() })
}

proof fn under_a_row_of(runs: [Span], at: Int, row: Int) {
  require is_stack(runs), 0 <= at < runs.size, runs[at].holds(row)
  claim runs.sum(run => run.under(row))
    == runs[..at].sum(run => run.to.value() - run.from.value()) + row - runs[at].from.value()

  sum_same(runs[..at], run => run.under(row), run => run.to.value() - run.from.value())
  prove runs[at + 1..].sum(run => run.under(row)) == 0
}
