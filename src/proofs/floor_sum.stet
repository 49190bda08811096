// Why a round of `floor_sum` keeps the sum the same.
part of floor_sum

proof fn whole_parts(n: Int, whole_a: Int, a: Int, whole_b: Int, b: Int, m: Int) {
  require n >= 0, m > 0
  claim quotient_sum(n, whole_a * m + a, whole_b * m + b, m)
    == whole_a * triangle(n) + whole_b * n + quotient_sum(n, a, b, m)
  decreases n

  if n > 0 {
    whole_parts(n - 1, whole_a, a, whole_b, b, m)
    add_multiple(a * (n - 1) + b, whole_a * (n - 1) + whole_b, m)
  }
}

proof fn add_multiple(n: Int, times: Int, m: Int) {
  require m > 0
  claim (n + times * m).floor_div(m) == n.floor_div(m) + times
}

// The points under a line of slope a / m that ends at height end / m, counted by rows.
spec fn row_sum(end: Int, a: Int, m: Int) -> Int {
  require a > 0, m > 0
  decreases end

  if end < m { 0 } else { row_sum(end - m, a, m) + (end - m).floor_div(a) }
}

proof fn by_rows(n: Int, a: Int, b: Int, m: Int) {
  require n >= 0, 0 <= a < m, 0 <= b < m
  claim if a * n + b < m {
    quotient_sum(n, a, b, m) == 0
  } else {
    a > 0
      and quotient_sum(n, a, b, m)
        == quotient_sum((a * n + b).floor_div(m), m, (a * n + b).floor_mod(m), a)
  }

  if a > 0 {
    columns_are_rows(n, a, b, m)
    rows_are_quotients((a * n + b).floor_div(m), (a * n + b).floor_mod(m), a, m)
  }
}

proof fn columns_are_rows(n: Int, a: Int, b: Int, m: Int) {
  require n >= 0, 0 < a < m, 0 <= b < m
  claim quotient_sum(n, a, b, m) == row_sum(a * n + b, a, m)
  decreases n

  if n > 0 {
    columns_are_rows(n - 1, a, b, m)
    one_more_column(a * (n - 1) + b, a, m)
  }
}

proof fn one_more_column(end: Int, a: Int, m: Int) {
  require end >= 0, 0 < a < m
  claim row_sum(end + a, a, m) == row_sum(end, a, m) + end.floor_div(m)
  decreases end

  if end >= m { one_more_column(end - m, a, m) }
}

proof fn rows_are_quotients(rows: Int, rest: Int, a: Int, m: Int) {
  require rows >= 0, a > 0, 0 <= rest < m
  claim row_sum(rows * m + rest, a, m) == quotient_sum(rows, m, rest, a)
  decreases rows

  if rows > 0 { rows_are_quotients(rows - 1, rest, a, m) }
}
