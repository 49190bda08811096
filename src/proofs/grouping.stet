// Why grouping the plots into sections keeps every point.
part of grouping

spec fn count_from(plots: [Frozen<Plot>], column: Int) -> Int {
  plots.sum(plot => plot.band.points_from(column))
}

spec fn is_part_of(fewer: [Frozen<Plot>], more: [Frozen<Plot>]) -> Bool {
  every x: Index, y: Index {
    times_in(fewer, :whole_file, x.value, y.value) <= times_in(more, :whole_file, x.value, y.value)
  }
}

// Each point of the plots that are done is in a finished section, or in the columns of the one
// that's being gathered.
spec fn Grouping.has_just(self, done: [Frozen<Plot>]) -> Bool {
  (from, to) = (@columns.from.value(), @columns.to.value())
  from <= to
    and go_left_to_right(@finished)
    and (every plot in @current { plot.band.columns.to.value() <= to })
    and is_part_of(@current, done)
    and count_of(done) == count_across(@finished) + count_from(@current, from)
    and every choice: Choice, x: Index, y: Index {
      times_in(done, choice, x.value, y.value)
        == times_across(@finished, choice, x.value, y.value)
          + if x.value >= from { times_in(@current, choice, x.value, y.value) } else { 0 }
    }
}

// Whether the section that's being gathered comes after all of the finished ones.
spec fn Grouping.is_in_order(self) -> Bool {
  every section in @finished { section.precedes(@columns.from.value()) }
}

pub proof fn one_more_section(sections: [Section], section: Section) {
  claim count_across(sections + [section]) == count_across(sections) + section.count.value()
  claim every choice: Choice, x: Index, y: Index {
    times_across(sections + [section], choice, x.value, y.value)
      == times_across(sections, choice, x.value, y.value) + section.times(choice, x.value, y.value)
  }
}

proof fn order_is_ignored(a: [Frozen<Plot>], b: [Frozen<Plot>]) {
  require is_permutation(a, b)
  claim count_of(a) == count_of(b)
  claim every choice: Choice, x: Index, y: Index {
    times_in(a, choice, x.value, y.value) == times_in(b, choice, x.value, y.value)
  }
}

proof fn prefix_is_apart(plots: [Frozen<Plot>], size: Int) {
  require 0 <= size <= plots.size, are_apart(plots)
  claim are_apart(plots[..size])

  prove is_part_of(plots[..size], plots)
}

proof fn rest_goes_on(plots: [Frozen<Plot>], from: Int, end: Int) {
  require from <= end

  spec rest = plots.filter(plot => end < plot.band.columns.to.value())
  claim is_part_of(rest, plots)
  claim count_from(plots, from) == points_in(plots, from, end) + count_from(rest, end)
  claim every choice: Choice, x: Index, y: Index {
    if x.value >= end {
      times_in(rest, choice, x.value, y.value) == times_in(plots, choice, x.value, y.value)
    }
  }

  prove every plot in plots {
    plot.band.points_from(from)
      == plot.band.points_in(from, end)
        + if end < plot.band.columns.to.value() { plot.band.points_from(end) } else { 0 }
  } by {
    splits_at(plot.band, from, end)
  }

  filter_sum(plots, plot => end < plot.band.columns.to.value(), plot => plot.band.points_from(end))
}
