type Divisor = u16 where it > 0

test "the sum is what adding one term at a time gives" (
  terms: u8,
  step: i32,
  start: i32,
  divisor: Divisor,
) {
  var expected = 0
  for i in 0..Int(terms) { expected += (step * i + start).floor_div(divisor) }
  expect floor_sum(Whole(terms), Whole(step), Whole(start), Whole(divisor)) == Whole(expected)
}

// For a and m with no common factor, the first m terms add up to (a - 1) * (m - 1) / 2. Neighboring
// Fibonacci numbers have none, and take Euclid's algorithm the most steps.
test "a sum with a 200-digit number of terms" {
  var a = Whole(1), m = Whole(2)
  for _ in 0..1000 { (a, m) = (m, a.add(m)) }
  expect floor_sum(m, a, Whole(0), m).mul(Whole(2)) == a.previous().mul(m.previous())
}
