// Groups plots into sections, so that a lookup only has to read one section's.
import ./band { splits_at }
import ./breaks { Breaks }
import ./choice { Choice }
import ./section { Plot, Section, are_apart, count_of, one_more_plot, points_in, times_in }
import ./span { Span }
import ./whole { Index, Whole }

part proofs/grouping

pub spec fn go_left_to_right(sections: [Section]) -> Bool {
  every j in 0..sections.size {
    every i in 0..j { sections[i].precedes(sections[j].columns.from.value()) }
  }
}

pub spec fn count_across(sections: [Section]) -> Int {
  sections.sum(section => section.count.value())
}

// How many of the sections assign a grid point to a chosen region.
pub spec fn times_across(sections: [Section], choice: Choice, x: Int, y: Int) -> Int {
  opaque

  sections.sum(section => section.times(choice, x, y))
}

// The sections so far, and the plots and columns of the one that's being gathered.
data Grouping { finished: List<Section> = [], current: List<Frozen<Plot>> = [], columns: Span }

pub fn group_into_sections(take plots: List<Frozen<Plot>>) -> List<Section> {
  proved require are_apart(plots)

  // Every point is kept, with its region, and none is added.
  claim go_left_to_right(result) and count_across(result) == count_of(old plots)
  claim every choice: Choice, x: Index, y: Index {
    times_across(result, choice, x.value, y.value) == times_in(old plots, choice, x.value, y.value)
  }

  if plots.is_empty() { return [] }

  sort_by_first_column(edit plots)
  spec sorted = plots
  proof order_is_ignored(sorted, old plots)
  breaks = Breaks(plots)
  first = plots[0].band.columns.from
  var grouping = Grouping { columns: Span { from: first, to: first } }
  for at, plot in take plots {
    // Each point so far is in a finished section, or in the one that's being gathered.
    invariant grouping.has_just(sorted[..at]) and grouping.is_in_order()

    proof prefix_is_apart(sorted, at)
    grouping.pass_breaks(breaks, plot.band.columns.from, proof_only(sorted[..at]))
    grouping.add(plot, proof_only(sorted[..at]))
  }

  last = grouping.columns.to
  grouping.pass_breaks(breaks, last, proof_only(sorted))
  grouping.end_section(last, proof_only(sorted))
  grouping.finished
}

fn sort_by_first_column(edit plots: List<Frozen<Plot>>) {
  claim is_permutation(plots, old plots)
  claim every j in 0..plots.size {
    every i in 0..j {
      plots[i].band.columns.from.value() <= plots[j].band.columns.from.value()
    }
  }

  plots.sort_with((a, b) => starts_before(a, b))
}

fn starts_before(a: Plot, b: Plot) -> Bool { a.band.columns.starts_before(b.band.columns) }

fn Grouping.add(edit self, take plot: Frozen<Plot>, done: ProofOnly<List<Frozen<Plot>>>) {
  proved require @has_just(done), @columns.from.value() <= plot.band.columns.from.value()
  claim @has_just(done + [old plot])
  claim identical(@finished, old @finished) and identical(@columns.from, old @columns.from)

  proof one_more_plot(done, plot)
  proof one_more_plot(@current, plot)
  proof splits_at(plot.band, @columns.from.value(), @columns.from.value())
  @columns.to = @columns.to.max(plot.band.columns.to)
  @current.push(plot)
}

// Ends a section at each break, up to and including the column `last`.
fn Grouping.pass_breaks(
  edit self,
  breaks: Breaks,
  last: Whole,
  done: ProofOnly<List<Frozen<Plot>>>,
) {
  proved require are_apart(done), @has_just(done), @is_in_order()
  proved require @columns.from.value() <= last.value()
  claim @has_just(done) and @is_in_order() and @columns.from.value() <= last.value()
  claim @columns.to.value() <= max((old @columns).to.value(), last.value())

  while breaks.first_after(@columns.from) is some(end) and end.is_at_most(last) {
    @end_section(end, done)
  }
}

// Makes a section of the columns before `end`, and keeps the plots that go on past it.
fn Grouping.end_section(edit self, end: Whole, done: ProofOnly<List<Frozen<Plot>>>) {
  proved require are_apart(done), @has_just(done), @is_in_order()
  proved require @columns.from.value() <= end.value()
  claim @has_just(done) and @columns.from.value() == end.value()
  claim @columns.to.value() == max((old @columns).to.value(), end.value())
  claim if (old @columns).from.value() < end.value() { @is_in_order() }
  claim if (old @columns).to.value() <= end.value() { @current.size == 0 }

  section = Section(Span { from: @columns.from, to: end }, @current)
  proof one_more_section(@finished, section)
  @finished.push(section)
  proof rest_goes_on(@current, @columns.from.value(), end.value())
  @current.retain(plot => end.is_below(plot.band.columns.to))
  proof filter_same(
    old @current,
    plot => end.is_below(plot.band.columns.to),
    plot => end.value() < plot.band.columns.to.value(),
  )
  @columns = Span { from: end, to: @columns.to.max(end) }
}
