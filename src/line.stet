import ./floor_sum { floor_sum, quotient_sum }
import ./span { Span }
import ./whole { Index, Whole }

// A line that crosses column x of the grid at row (slope * x + intercept) / divisor.
pub data Line { slope: Whole, intercept: Whole, divisor: Whole } where divisor.sign() > 0

pub fn Line.level(row: Whole) -> Line {
  Line { slope: Whole(0), intercept: row, divisor: Whole(1) }
}

// Negative if column x and row y meet under the line, zero if on it, and positive if over it.
pub spec fn Line.side(self, x: Int, y: Int) -> Int {
  y * @divisor.value() - (@slope.value() * x + @intercept.value())
}

// The highest row of column x that isn't over the line.
pub spec fn Line.floor(self, x: Int) -> Int {
  (@slope.value() * x + @intercept.value()).floor_div(@divisor.value())
}

fn Line.numerator(self, column: Whole) -> Whole {
  claim result.value() == @slope.value() * column.value() + @intercept.value()

  @slope.mul(column).add(@intercept)
}

pub fn Line.floor_at(self, column: Whole) -> Whole {
  claim result.value() == @floor(column.value())

  @numerator(column).floor_div(@divisor)
}

// Returns a line whose floor, in each column, is the lowest row over this one.
pub fn Line.first_over(self) -> Line {
  claim every x: Index, y: Index {
    (y.value >= result.floor(x.value)) == (@side(x.value, y.value) > 0)
  }

  Line { ..self, intercept: @intercept.add(@divisor) }
}

// Returns a line whose floor, in each column, is the lowest row on or over this one.
pub fn Line.first_not_under(self) -> Line {
  claim every x: Index, y: Index {
    (y.value >= result.floor(x.value)) == (@side(x.value, y.value) >= 0)
  }

  Line { ..self, intercept: @intercept.add(@divisor).previous() }
}

// Counts the points under the line, by adding up its floor in each of the columns.
pub fn Line.floor_total(self, columns: Span) -> Whole {
  claim result.value() == range_list(columns.from.value(), columns.to.value()).sum(x => @floor(x))

  proof floors_are_quotients(self, columns.from.value(), columns.to.value())
  floor_sum(columns.size(), @slope, @numerator(columns.from), @divisor)
}

proof fn floors_are_quotients(line: Line, from: Int, to: Int) {
  claim range_list(from, to).sum(x => line.floor(x)) == quotient_sum(
    max(to - from, 0),
    line.slope.value(),
    line.slope.value() * from + line.intercept.value(),
    line.divisor.value(),
  )
  decreases to - from

  if from < to { floors_are_quotients(line, from, to - 1) }
}
