// Whole numbers of any size. Those that fit in 128 bits, as nearly all do, need no allocation.
import big
import system

// Each number has only one form, so `==` compares values.
type Form = small(i128) | large(Frozen<Large>)
type Large = big.Integer where it.to_i128() is none

pub type Whole { form: Form }
pub type Count = Whole where it.sign() >= 0, "can't be negative"

pub spec fn Whole.value(self) -> Int {
  match @form {
    :small(n) => n
    :large(n) => n.value()
  }
}

// Any column or row at all, for claims to range over. A Whole would leave out those that no memory
// could hold.
pub spec data Index { value: Int }

pub fn Whole.new(n: i128) -> Whole {
  claim result.value() == n

  Whole { form: :small(n) }
}

pub fn Whole.from_big(take n: big.Integer) -> Whole {
  claim result.value() == (old n).value()

  if n.to_i128() is some(small) { Whole(small) } else { Whole { form: :large(Frozen.of(n)) } }
}

pub fn Whole.to_big(self) -> big.Integer {
  claim result.value() == @value()

  match @form {
    :small(n) => big.Integer.from_i128(n)
    :large(n) => n
  }
}

pub Whole is Shown {
  fn text(self) -> Text {
    match @form {
      :small(n) => "{n}"
      :large(n) => n.decimal()
    }
  }
}

pub Whole is FromText {
  misfit = "must be a whole number"

  fn read(text: Str) -> Whole? {
    Whole.from_big(try big.Integer.parse_decimal(text, system.no_limit))
  }
}

pub fn Whole.add(self, other: Whole) -> Whole {
  claim result.value() == @value() + other.value()

  if @form is :small(a) and other.form is :small(b) and a.checked_add(b) is some(sum) {
    return Whole(sum)
  }

  Whole.from_big(@to_big().add(other.to_big()))
}

pub fn Whole.sub(self, other: Whole) -> Whole {
  claim result.value() == @value() - other.value()

  if @form is :small(a) and other.form is :small(b) and a.checked_sub(b) is some(difference) {
    return Whole(difference)
  }

  Whole.from_big(@to_big().sub(other.to_big()))
}

pub fn Whole.mul(self, other: Whole) -> Whole {
  claim result.value() == @value() * other.value()

  if @form is :small(a) and other.form is :small(b) and a.checked_mul(b) is some(product) {
    return Whole(product)
  }

  Whole.from_big(@to_big().mul(other.to_big()))
}

pub fn Whole.next(self) -> Whole {
  claim result.value() == @value() + 1

  @add(Whole(1))
}

pub fn Whole.previous(self) -> Whole {
  claim result.value() == @value() - 1

  @sub(Whole(1))
}

// Returns the quotient, rounded down, and the remainder.
pub fn Whole.div_mod(self, divisor: Whole) -> (Whole, Whole) {
  require divisor.sign() > 0
  claim result.0.value() * divisor.value() + result.1.value() == @value()
  claim 0 <= result.1.value() < divisor.value()

  if @form is :small(a) and divisor.form is :small(b) {
    return (Whole(a.floor_div(b)), Whole(a.floor_mod(b)))
  }

  division = @to_big().div_rem_floor(divisor.to_big()) else panic("the divisor is positive")
  (Whole.from_big(division.quotient), Whole.from_big(division.remainder))
}

pub fn Whole.floor_div(self, divisor: Whole) -> Whole {
  require divisor.sign() > 0
  claim result.value() == @value().floor_div(divisor.value())

  @div_mod(divisor).0
}

// Returns -1, 0 or 1, as this number is less than, equal to or greater than the other.
pub fn Whole.compare(self, other: Whole) -> Int {
  claim result == (@value() - other.value()).sign()

  if @form is :small(a) and other.form is :small(b) { return Int(a > b) - Int(a < b) }
  @to_big().compare(other.to_big())
}

pub fn Whole.sign(self) -> Int {
  claim result == @value().sign()

  @compare(Whole(0))
}

pub fn Whole.abs(self) -> Whole {
  claim result.value() == @value().abs()

  if @sign() < 0 { Whole(0).sub(self) } else { self }
}

pub fn Whole.is_below(self, other: Whole) -> Bool {
  claim result == (@value() < other.value())

  @compare(other) < 0
}

pub fn Whole.is_at_most(self, other: Whole) -> Bool {
  claim result == (@value() <= other.value())

  @compare(other) <= 0
}

pub fn Whole.min(self, other: Whole) -> Whole {
  claim result.value() == min(@value(), other.value())

  if other.is_below(self) { other } else { self }
}

pub fn Whole.max(self, other: Whole) -> Whole {
  claim result.value() == max(@value(), other.value())

  if @is_below(other) { other } else { self }
}

pub proof fn equal_by_value(a: Whole, b: Whole) {
  claim (a == b) == (a.value() == b.value())

  if a.form is :large(x) and b.form is :large(y) { x.equals_by_value(y) }
}
