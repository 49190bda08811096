// The only region is everything from x = 0 on.
fn points_in(file: [u8]) -> Text {
  skips = parse(file, ["hill,upper"], points => {
    List.filled(points.find_where(point => point.x.sign() < 0) else points.size, Size(0))
  })

  skips.map(skip => "{skip.point}").join(" ")
}

fn refusal_of(file: [u8]) -> Text {
  points_in(file) catch wrong { "{wrong}" }
}

expect points_in("") == ""
expect points_in(" \t\n# 1,2\n") == ""
expect points_in("\u{feff}1,2\n9\t3,-4\twest\n  9 \t5,6  west 25 3 \n") == "1,2 3,-4 5,6"
expect points_in("1,2#wet\r3,4 # or 5,6") == "1,2 3,4"
expect points_in("any 7,8 words at all") == "7,8"
expect points_in("1 1,2 hill,upper\n2 3,4 hill,upper 9 2") == "1,2 3,4"

expect refusal_of("1 2,3") == "skip list line 1: expected 1, 3 or 5 fields, but found 2"
expect refusal_of(concat(["1,2 # ", [u8(0xff)]])) == "skip list line 1: this line isn't UTF-8"

expect refusal_of("0,0\n\n-1,0\nnonsense")
  == "skip list line 3: -1,0 isn't a grid point that's assigned to any region"

expect refusal_of("0,0\n\nnonsense\n-1,0")
  == "skip list line 3: expected two whole numbers, as in 30,-40, but found 'nonsense'"

test "any other line is refused, by the same number whatever the line endings" {
  line = each(
    "1,2 3,4",
    "1, 2",
    "1,2,3",
    "1.5,2",
    "1,2 a b",
    "1 1,2 a 5",
    "1 1,2 a 5 5 5",
    "1\u{c}1,2 a",
    "1,2 3,4 5,6",
    "1,000 1,2 a",
    "1 1,2 Hill,upper",
    "1 1,2 hill,upper3,4",
    "hill,upper 1,2 a",
    "1 1,2 a hill,upper 5",
    "1 1,2 hill,upper 5 53,4",
  )
  (first, second) = (each("\n", "\r", "\r\n"), each("\n", "\r", "\r\n"))
  expect points_in("1,2{first}# note{second}{second}{line}{first}") fails WrongLine { line: 4, .. }
}

test "any bytes are read or refused" (file: List<u8>) {
  _ = points_in(file) catch wrong {
    expect 1 <= wrong.line <= file.size
    return
  }
}
