// Adds up a long run of rounded-down quotients, in as many steps as Euclid's algorithm takes.
import ./whole { Whole }

part proofs/floor_sum

// The sum of (a * i + b) / m, rounded down, for each i from 0 up to but not including n.
pub spec fn quotient_sum(n: Int, a: Int, b: Int, m: Int) -> Int {
  require m > 0
  decreases n

  if n <= 0 {
    0
  } else {
    quotient_sum(n - 1, a, b, m) + (a * (n - 1) + b).floor_div(m)
  }
}

// The sum counts the grid points under a line. Each round takes off the whole part of the line's
// slope and height, and then counts what's left by rows instead of by columns. That's a sum of the
// same kind, with the slope turned upside down.
pub fn floor_sum(terms: Whole, step: Whole, start: Whole, divisor: Whole) -> Whole {
  require terms.sign() >= 0, divisor.sign() > 0
  claim result.value() == quotient_sum(terms.value(), step.value(), start.value(), divisor.value())
  claim terminates

  var n = terms, a = step, b = start, m = divisor, total = Whole(0)
  loop {
    invariant total.value() + quotient_sum(n.value(), a.value(), b.value(), m.value())
      == quotient_sum(terms.value(), step.value(), start.value(), divisor.value())
    decreases m.value()

    (whole_a, rest_a) = a.div_mod(m)
    (whole_b, rest_b) = b.div_mod(m)
    total = total.add(whole_a.mul(sum_below(n))).add(whole_b.mul(n))
    proof whole_parts(
      n.value(),
      whole_a.value(),
      rest_a.value(),
      whole_b.value(),
      rest_b.value(),
      m.value(),
    )
    proof by_rows(n.value(), rest_a.value(), rest_b.value(), m.value())

    end = rest_a.mul(n).add(rest_b)
    if end.is_below(m) { return total }

    (n, b) = end.div_mod(m)
    (a, m) = (m, rest_a)
  }
}

spec fn triangle(n: Int) -> Int {
  decreases n
  claim if n >= 0 { 2 * result == n * (n - 1) }

  if n <= 0 { 0 } else { triangle(n - 1) + n - 1 }
}

// Returns 0 + 1 + … + (n - 1).
fn sum_below(n: Whole) -> Whole {
  claim if n.value() >= 0 { result.value() == triangle(n.value()) }

  n.mul(n.previous()).floor_div(Whole(2))
}
