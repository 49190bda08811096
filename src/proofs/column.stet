part of column

spec fn Run.has_points(self) -> Bool { @rows.from.value() < @rows.to.value() }

spec fn is_stack(runs: [Run]) -> Bool {
  (every run in runs { run.has_points() })
    and (every at in 1..runs.size { runs[at - 1].rows.to.value() <= runs[at].rows.from.value() })
}

proof fn under_a_row_of(runs: [Run], at: Int, row: Int) {
  require is_stack(runs), 0 <= at < runs.size, runs[at].rows.holds(row)
  claim points_under(runs, row) == size_of(runs[..at]) + row - runs[at].rows.from.value()

  sum_same(
    runs[..at],
    run => run.rows.under(row),
    run => max(run.rows.to.value() - run.rows.from.value(), 0),
  )
  prove points_under(runs[at + 1..], row) == 0
}

spec fn start_in_order(runs: [Run]) -> Bool {
  every at in 1..runs.size { runs[at - 1].rows.from.value() <= runs[at].rows.from.value() }
}

proof fn sorted_runs_stack(runs: [Run], rising: [Run]) {
  require every row: Index { times_in_runs(runs, row.value) <= 1 }
  require is_permutation(rising, runs.filter(run => run.has_points())), start_in_order(rising)
  claim is_stack(rising) and size_of(rising) == size_of(runs)
  claim every row: Index {
    points_under(rising, row.value) == points_under(runs, row.value)
  }

  prove every at in 1..rising.size {
    rising[at - 1].rows.to.value() <= rising[at].rows.from.value()
  } by {
    is_in_one_run(runs, rising, at, Index { value: rising[at].rows.from.value() })
  }
}

proof fn is_in_one_run(runs: [Run], rising: [Run], at: Int, row: Index) {
  require times_in_runs(runs, row.value) <= 1, 0 < at < rising.size
  require is_permutation(rising, runs.filter(run => run.has_points()))
  claim not (rising[at - 1].rows.holds(row.value) and rising[at].rows.holds(row.value))

  prove rising[..at].count(run => run.rows.holds(row.value))
      + rising[at..].count(run => run.rows.holds(row.value))
    <= 1
}
