fn parsed(text: Str) -> Whole { Whole.read(text) else panic("not a number") }

// Numbers on both sides of each point at which the arithmetic changes its method.
fn awkward_numbers() -> List<big.Integer> {
  var numbers = List<big.Integer>()
  for bits in [0, 32, 63, 64, 126, 127, 128, 200] {
    for step in -1..=1 {
      number = big.Integer.from_int(1).shl(bits).add_int(step)
      numbers.extend([number, number.neg()])
    }
  }

  numbers
}

test "the arithmetic agrees with the big-number library's" {
  for a in awkward_numbers() {
    for b in awkward_numbers() {
      (x, y) = (Whole.from_big(a), Whole.from_big(b))
      expect x.add(y) == Whole.from_big(a.add(b))
      expect x.sub(y) == Whole.from_big(a.sub(b))
      expect x.mul(y) == Whole.from_big(a.mul(b))
      expect x.compare(y) == a.compare(b)
      if b.sign() > 0 and a.div_rem_floor(b) is some(division) {
        expect x.div_mod(y)
          == (Whole.from_big(division.quotient), Whole.from_big(division.remainder))
      }
    }
  }
}

test "a number reads back from its text" {
  for number in awkward_numbers() {
    expect "{Whole.from_big(number)}" == number.decimal()
    expect parsed(number.decimal()) == Whole.from_big(number)
  }
}

test "there's no limit on the number of digits" {
  expect "{parsed("9".repeat(6000)).next()}" == "1" + "0".repeat(6000)
}

test "only whole numbers are read" {
  expect Whole.read(each("", "-", "1.5", "1e3", "1_000", " 1", "--1")) is none
}
