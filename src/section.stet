// Numbers the points in a range of columns. A point's rank is how many of them come before it.
import ./band { Band }
import ./column
import ./span { Span }
import ./whole { Whole }

// A band, and the region that its points are assigned to.
pub data Plot { band: Band, owner: Size }

pub data Cell { column: Whole, row: Whole }

// The plots may reach outside the section's columns, but only what's inside is numbered.
pub type Section {
  pub readonly columns: Span,
  pub readonly count: Whole,
  plots: List<Frozen<Plot>>,
}

pub fn Section.new(columns: Span, take plots: List<Frozen<Plot>>) -> Section {
  Section { columns, count: count_in(plots, columns), plots }
}

fn count_in(plots: [Frozen<Plot>], columns: Span) -> Whole {
  var total = Whole(0)
  for plot in plots { total = total.add(plot.band.count_in(columns)) }
  total
}

fn Section.runs_at(self, x: Whole) -> List<Span> { @plots.map(plot => plot.band.rows_at(x)) }

// Returns none if the cell isn't one of the section's.
pub fn Section.owner_of(self, cell: Cell) -> Size? {
  if not @columns.has(cell.column) { return none }
  @plots.first_where(plot => plot.band.rows_at(cell.column).has(cell.row))?.owner
}

// Returns none if the cell isn't one of the section's.
pub fn Section.rank_of(self, cell: Cell) -> Whole? {
  runs = @runs_at(cell.column)
  if not @columns.has(cell.column) or not runs.any(run => run.has(cell.row)) { return none }

  to_the_left = count_in(@plots, Span { from: @columns.from, to: cell.column })
  to_the_left.add(column.count_under(runs, cell.row))
}

pub fn Section.cell_at(self, rank: Whole) -> Cell {
  require rank.sign() >= 0, rank.is_below(@count)

  (x, to_the_left) = @find_column(rank)
  Cell { column: x, row: column.row_at(@runs_at(x), rank.sub(to_the_left)) }
}

// Returns the column of the point with this rank, and how many points are to its left.
fn Section.find_column(self, rank: Whole) -> (Whole, Whole) {
  var low = @columns.from, high = @columns.to, before_low = Whole(0)
  while low.next().is_below(high) {
    middle = low.add(high).floor_div(Whole(2))
    before_middle = before_low.add(count_in(@plots, Span { from: low, to: middle }))
    if before_middle.is_at_most(rank) {
      (low, before_low) = (middle, before_middle)
    } else {
      high = middle
    }
  }

  (low, before_low)
}
