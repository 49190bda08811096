import ./whole { Whole }

pub data Point { x: Whole, y: Whole }

pub Point is Shown {
  fn text(self) -> Text { "{@x},{@y}" }
}

pub Point is FromText {
  misfit = "must be two whole numbers, as in 30,-40"

  fn read(text: Str) -> Point? {
    (x, y) = text.cut(',')
    Point { x: try Whole.read(x), y: try Whole.read(try y) }
  }
}

pub fn Point.new(x: Int, y: Int) -> Point { Point { x: Whole(x), y: Whole(y) } }

// Points are ordered by x, and then by y.
pub fn Point.is_before(self, other: Point) -> Bool {
  if @x == other.x { @y.is_below(other.y) } else { @x.is_below(other.x) }
}

pub fn Point.sub(self, other: Point) -> Point { Point { x: @x.sub(other.x), y: @y.sub(other.y) } }

// Positive if `other` points to the left of this vector, negative to the right, and otherwise 0.
pub fn Point.cross(self, other: Point) -> Whole { @x.mul(other.y).sub(@y.mul(other.x)) }
