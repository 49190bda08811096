import ./whole { Whole }

// The columns or rows from `from` up to but not including `to`. It's empty unless `from` is less.
pub data Span { from: Whole, to: Whole }

pub spec fn Span.holds(self, index: Int) -> Bool { @from.value() <= index < @to.value() }

// How many of the span's indexes are less than this one.
pub spec fn Span.under(self, index: Int) -> Int { max(min(@to.value(), index) - @from.value(), 0) }

pub fn Span.only(index: Whole) -> Span { Span { from: index, to: index.next() } }

pub fn Span.is_empty(self) -> Bool { @to.is_at_most(@from) }

pub fn Span.is_single(self) -> Bool {
  claim result == (@to.value() == @from.value() + 1)

  @from.next().compare(@to) == 0
}

pub fn Span.has(self, index: Whole) -> Bool { @from.is_at_most(index) and index.is_below(@to) }

// A sort's order is only proved if its comparison always returns.
pub fn Span.starts_before(self, other: Span) -> Bool {
  claim result == (@from.value() < other.from.value())
  claim never panics
  claim terminates

  @from.is_below(other.from)
}

pub fn Span.size(self) -> Whole {
  claim result.value() == max(@to.value() - @from.value(), 0)

  @to.sub(@from).max(Whole(0))
}

pub fn Span.overlap(self, other: Span) -> Span {
  Span { from: @from.max(other.from), to: @to.min(other.to) }
}
