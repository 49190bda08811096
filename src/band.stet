// A band is a set of grid points that has one run of rows in each of some neighboring columns.
// Every shape is cut into bands, and all counting is done on them.
import ./line { Line }
import ./span { Span }
import ./whole { Index, Whole }

part proofs/band

// In each column, the rows run from the floor of `bottom` up to but not including that of `top`.
pub type Band { pub readonly columns: Span, pub readonly count: Whole, bottom: Line, top: Line }
  claim are_ordered(@columns, @bottom, @top)
  claim @count.value() == gap_total(@bottom, @top, @columns.from.value(), @columns.to.value())

pub spec fn Band.first_row(self, x: Int) -> Int { @bottom.floor(x) }

// How many of the band's points are in column x.
pub spec fn Band.height(self, x: Int) -> Int {
  if @columns.from.value() <= x < @columns.to.value() {
    @top.floor(x) - @bottom.floor(x)
  } else {
    0
  }
}

pub spec fn Band.holds(self, x: Int, y: Int) -> Bool {
  @first_row(x) <= y < @first_row(x) + @height(x)
}

// How many of the band's points are in column x and under row y.
pub spec fn Band.under(self, x: Int, y: Int) -> Int { max(min(y - @first_row(x), @height(x)), 0) }

// How many of the band's points are in these columns, counted one column at a time.
pub spec fn Band.points_in(self, from: Int, to: Int) -> Int {
  range_list(from, to).sum(x => @height(x))
}

pub spec fn is_in_square(x: Int, y: Int, reach: Int) -> Bool {
  -reach <= x < reach and -reach <= y < reach
}

fn Band.new(columns: Span, bottom: Line, top: Line) -> Band {
  proved require are_ordered(columns, bottom, top)

  Band { columns, count: count_between(bottom, top, columns), bottom, top }
}

// The points in these columns that are strictly between two lines.
pub fn Band.between(columns: Span, lower: Line, upper: Line) -> Band {
  proved require every x: Index, y: Index {
    if columns.holds(x.value) {
      lower.side(x.value, y.value) > 0 or upper.side(x.value, y.value) < 0
    }
  }

  claim every x: Index, y: Index {
    result.holds(x.value, y.value)
      == (columns.holds(x.value)
        and lower.side(x.value, y.value) > 0
        and upper.side(x.value, y.value) < 0)
  }

  (bottom, top) = (lower.first_over(), upper.first_not_under())
  prove every x in columns.from.value()..columns.to.value() { bottom.floor(x) <= top.floor(x) } by {
    spec (column, row) = (Index { value: x }, Index { value: top.floor(x) })
    prove lower.side(column.value, row.value) > 0
  }

  Band.new(columns, bottom, top)
}

// The points in these columns that are on a line.
pub fn Band.along(columns: Span, line: Line) -> Band {
  claim every x: Index, y: Index {
    result.holds(x.value, y.value) == (columns.holds(x.value) and line.side(x.value, y.value) == 0)
  }

  Band.new(columns, line.first_not_under(), line.first_over())
}

// The points that are in both these columns and these rows.
pub fn Band.block(columns: Span, rows: Span) -> Band {
  claim every x: Index, y: Index {
    result.holds(x.value, y.value) == (columns.holds(x.value) and rows.holds(y.value))
  }

  Band.new(columns, Line.level(rows.from), Line.level(rows.to.max(rows.from)))
}

fn count_between(bottom: Line, top: Line, columns: Span) -> Whole {
  claim result.value() == gap_total(bottom, top, columns.from.value(), columns.to.value())

  top.floor_total(columns).sub(bottom.floor_total(columns))
}

// Counts the band's points in these columns.
pub fn Band.count_in(self, columns: Span) -> Whole {
  claim result.value() == @points_in(columns.from.value(), columns.to.value())

  proof only_own_columns_count(self, columns.from.value(), columns.to.value())
  common = @columns.overlap(columns)
  if common.is_empty() { return Whole(0) }
  if common == @columns { return @count }
  count_between(@bottom, @top, common)
}

// Returns the rows that the band has in a column.
pub fn Band.rows_at(self, column: Whole) -> Span {
  claim result.to.value() - result.from.value() == @height(column.value()) >= 0
  claim if @height(column.value()) > 0 { result.from.value() == @first_row(column.value()) }

  if not @columns.has(column) { return Span { from: Whole(0), to: Whole(0) } }
  Span { from: @bottom.floor_at(column), to: @top.floor_at(column) }
}

// Of two bands that have all of these columns, the upper one has the greater elevation. It adds up
// every column, since thin bands may be level with each other in nearly all of them.
pub fn Band.elevation(self, columns: Span) -> Whole {
  @bottom.floor_total(columns).add(@top.floor_total(columns))
}

// A band's count is the number of points that it holds.
pub proof fn count_is_exact(band: Band) {
  claim band.count.value() == band.points_in(band.columns.from.value(), band.columns.to.value())
}

pub proof fn holds_nothing(band: Band, x: Int, y: Int) {
  claim if band.count.value() <= 0 { not band.holds(x, y) }

  count_is_exact(band)
  if band.holds(x, y) {
    points_add_up(band, band.columns.from.value(), x, band.columns.to.value())
    points_add_up(band, x, x + 1, band.columns.to.value())
  }
}
