type Near = Int where -12 <= it <= 12
type Divisor = Int where 1 <= it <= 7
data Slant { slope: Near, intercept: Near, divisor: Divisor }

fn Slant.line(self) -> Line {
  Line { slope: Whole(@slope), intercept: Whole(@intercept), divisor: Whole(@divisor) }
}

fn Slant.side(self, x: Int, y: Int) -> Int { y * @divisor - @slope * x - @intercept }

fn span(from: Int, to: Int) -> Span { Span { from: Whole(from), to: Whole(to) } }

// Visits every point that a band in these tests could hold.
fn expect_points(band: Band, is_held: fn(Int, Int) -> Bool) {
  var total = 0
  for x in -13..13 {
    expect band.count_in(span(-20, x)) == Whole(total)
    rows = band.rows_at(Whole(x))
    for y in -160..160 {
      expect rows.has(Whole(y)) == is_held(x, y)
      total += Int(is_held(x, y))
    }
  }

  expect band.count == Whole(total)
}

test "the points between two lines" (a: Slant, b: Slant) {
  apart =
    List.filled_by(25, i => i - 12).filter(x => a.side(x, 0) * b.divisor > b.side(x, 0) * a.divisor)
  (from, to) = if apart.is_empty() { (0, 0) } else { (apart[0], apart[0] + apart.size) }
  expect_points(
    Band.between(span(from, to), a.line(), b.line()),
    (x, y) => from <= x < to and a.side(x, y) > 0 and b.side(x, y) < 0,
  )
}

test "the points on a line" (from: Near, to: Near, slant: Slant) {
  expect_points(
    Band.along(span(from, to), slant.line()),
    (x, y) => from <= x < to and slant.side(x, y) == 0,
  )
}

test "the points in a block" (left: Near, right: Near, low: Near, high: Near) {
  expect_points(
    Band.block(span(left, right), span(low, high)),
    (x, y) => left <= x < right and low <= y < high,
  )
}
