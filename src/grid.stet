// Converts between the coordinates of the shapes and the grid's own columns and rows.
import ./edge { Edge }
import ./line { Line }
import ./point { Point, Spot }
import ./span { Span }
import ./whole { Index, Whole }

pub type Spacing = Whole where it.sign() > 0

// The grid's lines along one axis. The one with index i is at offset + i * spacing.
pub data Axis { spacing: Spacing, offset: Whole }

// An index along x is called a column, and one along y is called a row.
pub data Grid { x: Axis, y: Axis }

pub spec fn Axis.at(self, index: Int) -> Int { @offset.value() + index * @spacing.value() }

pub spec fn Grid.at(self, column: Int, row: Int) -> Spot {
  Spot { x: @x.at(column), y: @y.at(row) }
}

// The last index whose coordinate is at most this one.
pub spec fn Axis.floor(self, coordinate: Int) -> Int {
  (coordinate - @offset.value()).floor_div(@spacing.value())
}

pub spec fn Grid.column(self, point: Point) -> Int { @x.floor(point.x.value()) }

pub spec fn Grid.row(self, point: Point) -> Int { @y.floor(point.y.value()) }

pub spec fn Grid.has(self, point: Point) -> Bool {
  @at(@column(point), @row(point)) == point.value()
}

pub fn Axis.coordinate(self, index: Whole) -> Whole {
  claim result.value() == @at(index.value()) and @floor(result.value()) == index.value()

  @offset.add(index.mul(@spacing))
}

// Returns none if the coordinate is between two of the grid's lines.
pub fn Axis.index(self, coordinate: Whole) -> Whole? {
  claim (result is not none) == (@at(@floor(coordinate.value())) == coordinate.value())
  claim if result is some(found) { found.value() == @floor(coordinate.value()) }
  claim every i: Index {
    (@at(i.value) == coordinate.value()) == (result is some(found) and found.value() == i.value)
  }

  (index, rest) = coordinate.sub(@offset).div_mod(@spacing)
  if rest.sign() == 0 { index } else { none }
}

// The first index whose coordinate is greater than this one.
pub fn Axis.first_after(self, coordinate: Whole) -> Whole {
  claim @at(result.value() - 1) <= coordinate.value() < @at(result.value())
  claim every i: Index {
    (i.value >= result.value()) == (@at(i.value) > coordinate.value())
  }

  coordinate.sub(@offset).floor_div(@spacing).next()
}

// The first index whose coordinate is at least this one.
pub fn Axis.first_from(self, coordinate: Whole) -> Whole {
  claim every i: Index {
    (i.value >= result.value()) == (@at(i.value) >= coordinate.value())
  }

  @first_after(coordinate.previous())
}

// The indexes whose coordinates are strictly between these two.
pub fn Axis.between(self, low: Whole, high: Whole) -> Span {
  claim every i: Index {
    result.holds(i.value) == (low.value() < @at(i.value) < high.value())
  }

  Span { from: @first_after(low), to: @first_from(high) }
}

// Returns an edge's line, in columns and rows.
pub fn Grid.line(self, edge: Edge) -> Line {
  require not edge.is_vertical()

  // Every grid point is on the same side of the line as it is of the real edge.
  claim every column: Index, row: Index {
    result.side(column.value, row.value) == edge.height(@at(column.value, row.value))
  }

  origin = Point { x: @x.offset, y: @y.offset }
  Line {
    slope: edge.direction.y.mul(@x.spacing),
    intercept: edge.direction.cross(edge.from.sub(origin)),
    divisor: edge.direction.x.mul(@y.spacing),
  }
}

pub proof fn keeps_the_order(axis: Axis, a: Int, b: Int) {
  claim (axis.at(a) - axis.at(b)).sign() == (a - b).sign()
}
