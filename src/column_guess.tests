fn mark(column: Int, before: Int) -> Mark { Mark { column: Whole(column), before: Whole(before) } }

test "the guess is right when the counts are a quadratic, or a straight line" {
  third = each(-10, 2000)
  squares = [10, 1000, third].map(x => mark(x, x * x))
  expect guess_column(Whole(250_500), squares[0], squares[1], squares[2]) == Whole(500)
  expect guess_column(Whole(3503), mark(10, 70), mark(1000, 7000), mark(third, 7 * third))
    == Whole(500)
}
