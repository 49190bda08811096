// Chooses the columns at which one section ends and the next starts. A bad choice costs time or
// memory, but can't change an answer.
import ./section { Plot, most_plots_to_read }
import ./whole { Whole }

pub type Breaks { columns: List<Whole> }

// A section goes on for as long as its load isn't too heavy, since a plot is listed in each section
// that it reaches. That keeps the lists, in all, within a few times the number of plots. A column
// that's cut up gets a section of its own, which is searched and not read.
pub fn Breaks.new(plots: [Frozen<Plot>]) -> Breaks {
  var columns = List<Whole>()
  var load = Load { ended_before: 0, fewest: plots.size }
  var was_cut_up = false
  for change in Changes(plots) {
    load.fewest = min(load.fewest, change.present())
    if change.is_cut_up() or was_cut_up or load.is_too_heavy_at(change) {
      columns.push(change.column)
      load = Load { ended_before: change.ended, fewest: change.present() }
    }

    was_cut_up = change.is_cut_up()
  }

  Breaks { columns }
}

pub fn Breaks.first_after(self, column: Whole) -> Whole? {
  claim if result is some(found) { column.value() < found.value() }

  @columns.get(@columns.partition_point(other => other.is_at_most(column)))
}

// How many plots ended before a section, and how many its emptiest column has so far.
data Load { ended_before: Size, fewest: SizeDifference }
type SizeDifference = Int where -(1 << 56) <= it <= 1 << 56

// Without these to spare, a map with few plots in each column would have a section for each corner.
const spare_plots = 8

// A lookup reads all of its section's plots, so it may list only about twice as many as it needs.
fn Load.is_too_heavy_at(self, change: Change) -> Bool {
  listed = change.started - @ended_before
  listed > 2 * @fewest + spare_plots
}

// A column where some plots start, or that's just past the end of some.
data Change {
  column: Whole,
  started: Size,  // how many plots start in it or to its left
  ended: Size,    // how many are wholly to its left
  narrow: Size,   // how many are in it and in no other column
}

fn Change.present(self) -> SizeDifference { @started - @ended }

// Corners can cut an upright edge into any number of narrow plots. A section of their own lists the
// wide ones again, so it's only worth it if they outnumber those, and by enough to be searched.
fn Change.is_cut_up(self) -> Bool {
  wide = @present() - @narrow
  @narrow > wide + most_plots_to_read
}

// Gives each change, from left to right.
type Changes { starts: Queue, ends: Queue, narrows: Queue }

fn Changes.new(plots: [Frozen<Plot>]) -> Changes {
  var starts = List<Whole>(), ends = List<Whole>(), narrows = List<Whole>()
  starts.reserve(plots.size)
  ends.reserve(plots.size)
  for plot in plots {
    columns = plot.band.columns
    starts.push(columns.from)
    ends.push(columns.to)
    if columns.is_single() { narrows.push(columns.from) }
  }

  Changes { starts: Queue(starts), ends: Queue(ends), narrows: Queue(narrows) }
}

Changes is Iterator {
  fn next(edit self) -> Change? {
    end = try @ends.first()
    column = (@starts.first() else end).min(end)
    _ = @starts.pass(column)
    _ = @ends.pass(column)
    Change { column, started: @starts.passed, ended: @ends.passed, narrow: @narrows.pass(column) }
  }
}

// Columns from left to right, with repeats.
type Queue { columns: List<Whole>, passed: Size = 0 }

fn Queue.new(take columns: List<Whole>) -> Queue {
  columns.sort_with((a, b) => a.is_below(b))
  Queue { columns }
}

fn Queue.first(self) -> read Whole? { @columns.get(@passed) }

// Passes each copy of a column that's at the front, and returns how many there were.
fn Queue.pass(edit self, column: Whole) -> Size {
  before = @passed
  while @passed < @columns.size and @columns[@passed] == column { @passed += 1 }
  @passed - before
}
