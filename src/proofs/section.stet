part of section

pub proof fn one_more_plot(plots: [Frozen<Plot>], plot: Frozen<Plot>) {
  claim count_of(plots + [plot]) == count_of(plots) + plot.band.count.value()
  claim every choice: Choice, x: Index, y: Index {
    times_in(plots + [plot], choice, x.value, y.value)
      == times_in(plots, choice, x.value, y.value)
        + Int(choice.has(plot.owner) and plot.band.holds(x.value, y.value))
  }
}

proof fn counts_add_up(plots: [Frozen<Plot>], from: Int, middle: Int, to: Int) {
  require from <= middle <= to
  claim points_in(plots, from, middle) + points_in(plots, middle, to) == points_in(plots, from, to)
}

proof fn counts_are_not_negative(plots: [Frozen<Plot>], from: Int, to: Int) {
  claim points_in(plots, from, to) >= 0
}

// A point that's held is counted by the next column, but not yet by its own rank.
proof fn rank_is_within_its_column(section: Section, x: Int, y: Int) {
  require section.holds(x, y)
  claim points_in(section.plots, section.columns.from.value(), x)
    <= section.rank(x, y)
    < points_in(section.plots, section.columns.from.value(), x + 1)

  counts_add_up(section.plots, section.columns.from.value(), x, x + 1)
  sum_same(section.plots, plot => plot.band.points_in(x, x + 1), plot => plot.band.height(x))
  prove section.plots.sum(plot => plot.band.under(x, y))
    < section.plots.sum(plot => plot.band.height(x))
}

pub proof fn rank_is_in_range(section: Section, x: Int, y: Int) {
  require section.holds(x, y)
  claim 0 <= section.rank(x, y) < section.count.value()

  rank_is_within_its_column(section, x, y)
  counts_are_not_negative(section.plots, x + 1, section.columns.to.value())
  counts_add_up(section.plots, section.columns.from.value(), x + 1, section.columns.to.value())
}

pub proof fn rank_follows_the_order(section: Section, x1: Int, y1: Int, x2: Int, y2: Int) {
  claim if section.holds(x1, y1) and section.holds(x2, y2) and (x1 < x2 or (x1 == x2 and y1 < y2)) {
    section.rank(x1, y1) < section.rank(x2, y2)
  }

  if section.holds(x1, y1) and section.holds(x2, y2) and x1 < x2 {
    rank_is_within_its_column(section, x1, y1)
    rank_is_within_its_column(section, x2, y2)
    counts_are_not_negative(section.plots, x1 + 1, x2)
    counts_add_up(section.plots, section.columns.from.value(), x1 + 1, x2)
  }
}

pub proof fn holds_what_it_counts(section: Section, x: Int, y: Int) {
  claim section.holds(x, y) == (section.times(:whole_file, x, y) > 0)
}

proof fn plots_are_counted(plots: [Frozen<Plot>], x: Int, y: Int) {
  claim every plot in plots {
    if plot.band.holds(x, y) { times_in(plots, :one(plot.owner), x, y) > 0 }
  }
}

proof fn runs_make_the_column(plots: [Frozen<Plot>], runs: [Run], x: Index) {
  require are_apart(plots), runs.size == plots.size
  require every at, run in runs {
    height = plots[at].band.height(x.value)
    run.rows.to.value() - run.rows.from.value() == height >= 0
      and (height == 0 or run.rows.from.value() == plots[at].band.first_row(x.value))
  }

  claim size_of(runs) == points_in(plots, x.value, x.value + 1)
  claim every y: Index { times_in_runs(runs, y.value) <= 1 } by {
    prove times_in_runs(runs, y.value) == times_in(plots, :whole_file, x.value, y.value)
  }
}
