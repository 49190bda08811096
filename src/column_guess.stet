// Guesses which column a point is in. A bad guess costs time, but can't change an answer.
import ./whole { Whole }

// A column, and how many points are to its left.
pub data Mark { column: Whole, before: Whole }

// Between two straight edges, the count to the left of a column is very nearly a quadratic in that
// column. This fits one through three marks, and returns the column in which it passes `rank`.
// The third mark is outside the other two, on either side.
pub fn guess_column(rank: Whole, low: Mark, high: Mark, third: Mark) -> Whole? {
  // Measured from `low`, the quadratic is (a * x^2 + b * x) / scale.
  (x1, y1) = (high.column.sub(low.column), high.before.sub(low.before))
  (x2, y2) = (third.column.sub(low.column), third.before.sub(low.before))
  a = y2.mul(x1).sub(y1.mul(x2))
  b = y1.mul(x2).mul(x2).sub(y2.mul(x1).mul(x1))
  scale = x1.mul(x2).mul(x2.sub(x1))

  // It aims for rank + 1/2, which is inside the column. This form of the root allows `a` to be 0.
  twice_target = rank.sub(low.before).mul(Whole(2)).next().mul(scale)
  root = try square_root(b.mul(b).add(a.mul(twice_target).mul(Whole(2))))
  divisor = b.add(root)
  if divisor.sign() <= 0 { return none }
  low.column.add(twice_target.floor_div(divisor))
}

fn square_root(n: Whole) -> Whole? {
  if n.sign() < 0 { none } else { Whole.from_big(n.to_big().magnitude.sqrt().to_integer()) }
}
