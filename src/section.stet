// Numbers the points in a range of columns. A point's rank is how many of them come before it.
import ./band { Band }
import ./choice { Choice }
import ./column { Column, Place, Run, points_under, size_of, times_in_runs }
import ./column_guess { Mark, guess_column }
import ./span { Span }
import ./whole { Index, Whole }

part proofs/section

// A band, and the region that its points are assigned to.
pub data Plot { band: Band, owner: Size }

// How many of the plots assign a grid point to a chosen region.
pub spec fn times_in(plots: [Frozen<Plot>], choice: Choice, x: Int, y: Int) -> Int {
  opaque

  claim result >= 0

  plots.count(plot => choice.has(plot.owner) and plot.band.holds(x, y))
}

pub spec fn count_of(plots: [Frozen<Plot>]) -> Int { plots.sum(plot => plot.band.count.value()) }

pub spec fn are_apart(plots: [Frozen<Plot>]) -> Bool {
  every x: Index, y: Index { times_in(plots, :whole_file, x.value, y.value) <= 1 }
}

pub data Cell { column: Whole, row: Whole }

pub fn Plot.has(self, cell: Cell) -> Bool {
  claim result == @band.holds(cell.column.value(), cell.row.value())

  @band.rows_at(cell.column).has(cell.row)
}

// The plots may reach outside the section's columns, but only what's inside is numbered.
pub type Section {
  pub readonly columns: Span,
  pub readonly count: Whole,
  pub readonly plots: List<Frozen<Plot>>,
  kept_column: Frozen<Column>?,  // if the section is one column wide, and has many plots
}
  claim @count.value() == points_in(@plots, @columns.from.value(), @columns.to.value())
  claim @count.value() >= 0
  claim are_apart(@plots)
  claim if @kept_column is some(column) {
    @columns.to.value() == @columns.from.value() + 1
      and are_runs_of(column.runs, @plots, @columns.from.value())
  }

pub spec fn Section.holds(self, x: Int, y: Int) -> Bool {
  @columns.holds(x) and any plot in @plots { plot.band.holds(x, y) }
}

pub spec fn Section.times(self, choice: Choice, x: Int, y: Int) -> Int {
  if @columns.holds(x) { times_in(@plots, choice, x, y) } else { 0 }
}

pub spec fn Section.precedes(self, column: Int) -> Bool {
  @columns.from.value() < column and @columns.to.value() <= column
}

// The points in earlier columns, and those further down the same column.
pub spec fn Section.rank(self, x: Int, y: Int) -> Int {
  points_in(@plots, @columns.from.value(), x) + @plots.sum(plot => plot.band.under(x, y))
}

pub spec fn points_in(plots: [Frozen<Plot>], from: Int, to: Int) -> Int {
  plots.sum(plot => plot.band.points_in(from, to))
}

spec fn Section.has_mark(self, mark: Mark) -> Bool {
  @columns.from.value() <= mark.column.value() <= @columns.to.value()
    and mark.before.value() == points_in(@plots, @columns.from.value(), mark.column.value())
}

// So few plots are as quick to read at each lookup as to search.
pub const most_plots_to_read = 8

pub fn Section.new(columns: Span, take plots: List<Frozen<Plot>>) -> Section {
  proved require are_apart(plots)
  claim identical(result.columns, columns) and identical(result.plots, old plots)

  is_worth_keeping = columns.is_single() and plots.size > most_plots_to_read
  kept_column = if is_worth_keeping { some(column_of(plots, columns.from)) } else { none }
  Section { columns, count: count_in(plots, columns), plots, kept_column }
}

fn count_in(plots: [Frozen<Plot>], columns: Span) -> Whole {
  claim result.value() == points_in(plots, columns.from.value(), columns.to.value())

  // A lookup in a kept column asks for this, and mustn't read its plots.
  if columns.is_empty() { return Whole(0) }

  var total = Whole(0)
  for plot in plots { total = total.add(plot.band.count_in(columns)) }
  total
}

// Whether the runs have just the points that the plots have in column x, with the same owners.
spec fn are_runs_of(runs: [Run], plots: [Frozen<Plot>], x: Int) -> Bool {
  size_of(runs) == points_in(plots, x, x + 1) and every y: Index {
    points_under(runs, y.value) == plots.sum(plot => plot.band.under(x, y.value))
      and (any run in runs { run.rows.holds(y.value) })
        == (any plot in plots { plot.band.holds(x, y.value) })
      and every run in runs {
        if run.rows.holds(y.value) { times_in(plots, :one(run.owner), x, y.value) > 0 }
      }
  }
}

fn column_of(plots: [Frozen<Plot>], x: Whole) -> Frozen<Column> {
  proved require are_apart(plots)
  claim are_runs_of(result.runs, plots, x.value())

  Frozen.of(Column(runs_at(plots, x)))
}

fn runs_at(plots: [Frozen<Plot>], x: Whole) -> List<Run> {
  proved require are_apart(plots)
  claim are_runs_of(result, plots, x.value())
  claim every y: Index { times_in_runs(result, y.value) <= 1 }

  runs = plots.map(plot => Run { rows: plot.band.rows_at(x), owner: plot.owner })
  proof runs_make_the_column(plots, runs, Index { value: x.value() })
  runs
}

// Returns none if the cell isn't one of the section's. The plot at `guess` is tried first. Making a
// column would read every plot, where this can stop at the right one, so it only uses a kept one.
pub fn Section.owner_of(self, cell: Cell, guess: Size? = none) -> Size? {
  claim (result is not none) == @holds(cell.column.value(), cell.row.value())
  claim if result is some(owner) {
    @times(:one(owner), cell.column.value(), cell.row.value()) > 0
  }

  if not @columns.has(cell.column) { return none }
  proof plots_are_counted(@plots, cell.column.value(), cell.row.value())
  if @kept_column is some(column) { return column.place_of(cell.row)?.owner }
  if guess is some(at) and @plots.get(at) is some(plot) and plot.has(cell) { return plot.owner }
  @plots.first_where(plot => plot.has(cell))?.owner
}

// Returns the points in one of the section's columns, which are what ranks are looked up in.
pub fn Section.column_at(self, x: Whole) -> Frozen<Column> {
  proved require @columns.holds(x.value())
  claim are_runs_of(result.runs, @plots, x.value())

  @kept_column else column_of(@plots, x)
}

pub fn Section.count_before(self, x: Whole) -> Whole {
  claim result.value() == points_in(@plots, @columns.from.value(), x.value())

  count_in(@plots, Span { from: @columns.from, to: x })
}

// Returns none if the cell isn't one of the section's.
pub fn Section.place_of(self, cell: Cell) -> Place? {
  claim (result is not none) == @holds(cell.column.value(), cell.row.value())
  claim if result is some(place) {
    place.rank.value() == @rank(cell.column.value(), cell.row.value())
      and @times(:one(place.owner), cell.column.value(), cell.row.value()) > 0
  }

  if not @columns.has(cell.column) { return none }

  place = try @column_at(cell.column).place_of(cell.row)
  Place { rank: @count_before(cell.column).add(place.rank), owner: place.owner }
}

pub fn Section.cell_at(self, rank: Whole) -> Cell {
  require rank.sign() >= 0, rank.is_below(@count)
  claim @holds(result.column.value(), result.row.value())
  claim @rank(result.column.value(), result.row.value()) == rank.value()

  found = @find_column(rank)
  proof counts_add_up(@plots, @columns.from.value(), found.column.value(), found.column.value() + 1)
  row = @column_at(found.column).row_at(rank.sub(found.before))
  Cell { column: found.column, row }
}

// A search nearly always ends within this many probes. After that, every other probe halves the
// range, in case the guesses are no good.
const trusted_probes = 12

// Narrows a range of columns until it has only that of the point with this rank.
fn Section.find_column(self, rank: Whole) -> Mark {
  proved require 0 <= rank.value() < @count.value()
  claim @has_mark(result) and @columns.holds(result.column.value())
  claim result.before.value()
    <= rank.value()
    < points_in(@plots, @columns.from.value(), result.column.value() + 1)

  var low = Mark { column: @columns.from, before: Whole(0) }
  var high = Mark { column: @columns.to, before: @count }
  var dropped: Mark? = none, probes = 0
  while low.column.next().is_below(high.column) {
    invariant @has_mark(low) and @has_mark(high) and low.column.value() < high.column.value()
    invariant low.before.value() <= rank.value() < high.before.value()
    decreases high.column.value() - low.column.value()

    may_guess = probes < trusted_probes or probes % 2 == 1
    probe = @mark_at(next_probe(rank, low, high, if may_guess { dropped } else { none }), low, high)
    if probe.before.is_at_most(rank) {
      dropped = replace(edit low, probe)
    } else {
      dropped = replace(edit high, probe)
    }

    probes += 1
  }

  low
}

// Chooses a column that's strictly between two marks.
fn next_probe(rank: Whole, low: Mark, high: Mark, third: Mark?) -> Whole {
  claim if low.column.value() + 1 < high.column.value() {
    low.column.value() < result.value() < high.column.value()
  }

  guess = if third is some(mark) { guess_column(rank, low, high, mark) } else { none }
  x = guess else low.column.add(high.column).floor_div(Whole(2))
  x.max(low.column.next()).min(high.column.previous())
}

// Counts from whichever mark is nearer, since a short sum takes fewer steps.
fn Section.mark_at(self, x: Whole, low: Mark, high: Mark) -> Mark {
  proved require @has_mark(low),
    @has_mark(high),
    low.column.value() <= x.value() <= high.column.value()
  claim @has_mark(result) and result.column.value() == x.value()

  proof counts_add_up(@plots, @columns.from.value(), low.column.value(), x.value())
  proof counts_add_up(@plots, @columns.from.value(), x.value(), high.column.value())
  (left, right) = (Span { from: low.column, to: x }, Span { from: x, to: high.column })
  if left.size().is_at_most(right.size()) {
    Mark { column: x, before: low.before.add(count_in(@plots, left)) }
  } else {
    Mark { column: x, before: high.before.sub(count_in(@plots, right)) }
  }
}
