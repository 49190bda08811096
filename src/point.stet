import ./whole { Whole, equal_by_value }

pub data Point { x: Whole, y: Whole }

// A point or a vector, as claims see it.
pub spec data Spot { x: Int, y: Int }

pub spec fn Point.value(self) -> Spot { Spot { x: @x.value(), y: @y.value() } }

pub spec fn Spot.is_before(self, other: Spot) -> Bool {
  @x < other.x or (@x == other.x and @y < other.y)
}

pub spec fn Spot.is_between(self, from: Spot, to: Spot) -> Bool {
  from.is_before(self) and @is_before(to)
}

// Whether this vector leads to a later spot.
pub spec fn Spot.is_forward(self) -> Bool { @x > 0 or (@x == 0 and @y > 0) }

pub spec fn Spot.cross(self, other: Spot) -> Int {
  opaque

  @x * other.y - @y * other.x
}

// Positive if this spot is to the left of the line from one spot to another, and zero if it's on
// it.
pub spec fn Spot.left_of(self, from: Spot, to: Spot) -> Int {
  (to.x - from.x) * (@y - from.y) - (to.y - from.y) * (@x - from.x)
}

pub Point is Shown {
  fn text(self) -> Text { "{@x},{@y}" }
}

pub Point is FromText {
  misfit = "must be two whole numbers, as in 30,-40"

  fn read(text: Str) -> Point? {
    (x, y) = text.cut(',')
    Point { x: try Whole.read(x), y: try Whole.read(try y) }
  }
}

pub fn Point.new(x: Int, y: Int) -> Point { Point { x: Whole(x), y: Whole(y) } }

// Points are ordered by x, and then by y.
pub fn Point.is_before(self, other: Point) -> Bool {
  claim result == @value().is_before(other.value())
  claim never panics
  claim terminates

  proof equal_by_value(@x, other.x)
  if @x == other.x { @y.is_below(other.y) } else { @x.is_below(other.x) }
}

pub fn Point.sub(self, other: Point) -> Point { Point { x: @x.sub(other.x), y: @y.sub(other.y) } }

// Positive if `other` points to the left of this vector, negative to the right, and otherwise 0.
pub fn Point.cross(self, other: Point) -> Whole { @x.mul(other.y).sub(@y.mul(other.x)) }

pub proof fn same_spot(a: Point, b: Point) {
  claim (a == b) == (a.value() == b.value())

  equal_by_value(a.x, b.x)
  equal_by_value(a.y, b.y)
}
