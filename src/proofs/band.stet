part of band

spec fn are_ordered(columns: Span, bottom: Line, top: Line) -> Bool {
  every x in columns.from.value()..columns.to.value() { bottom.floor(x) <= top.floor(x) }
}

spec fn gap_total(bottom: Line, top: Line, from: Int, to: Int) -> Int {
  range_list(from, to).sum(x => top.floor(x)) - range_list(from, to).sum(x => bottom.floor(x))
}

proof fn only_own_columns_count(band: Band, from: Int, to: Int) {
  claim band.points_in(from, to) == gap_total(
    band.bottom,
    band.top,
    max(from, band.columns.from.value()),
    min(to, band.columns.to.value()),
  )
  decreases to - from

  if from < to { only_own_columns_count(band, from, to - 1) }
}

proof fn points_add_up(band: Band, from: Int, middle: Int, to: Int) {
  require from <= middle <= to
  claim band.points_in(from, middle) + band.points_in(middle, to) == band.points_in(from, to)
  claim band.points_in(from, middle) >= 0 and band.points_in(middle, to) >= 0
}

pub spec fn Band.fits(self, reach: Int) -> Bool {
  every x: Index, y: Index {
    if @holds(x.value, y.value) { is_in_square(x.value, y.value, reach) }
  }
}

spec fn Band.reach_at(self, x: Int) -> Int { x.abs() + @first_row(x).abs() + @height(x).abs() }

// The reach of a square that the band fits in, though far from the smallest.
pub spec fn Band.reach(self) -> Int {
  opaque

  claim result >= 0

  range_list(@columns.from.value(), @columns.to.value()).sum(x => @reach_at(x))
}

pub proof fn is_within_its_reach(band: Band, x: Int, y: Int) {
  claim if band.holds(x, y) { is_in_square(x, y, band.reach()) } by {
    term_is_in_sum(
      range_list(band.columns.from.value(), band.columns.to.value()),
      i => band.reach_at(i),
      x - band.columns.from.value(),
    )
  }
}

pub proof fn term_is_in_sum<T: Exact>(items: [T], term: fn(T) -> Int, at: Int) {
  require 0 <= at < items.size, every item in items { term(item) >= 0 }
  claim term(items[at]) <= items.sum(term)
}

proof fn column_fits(band: Band, reach: Int, x: Int) {
  require band.fits(reach)

  spec (bottom, top) = (band.first_row(x), band.first_row(x) + band.height(x) - 1)
  claim band.height(x) >= 0
  claim if band.height(x) > 0 {
    is_in_square(x, bottom, reach) and is_in_square(x, top, reach)
  }
}

proof fn rows_under(band: Band, x: Int, from: Int, to: Int) {
  claim range_list(from, to).sum(y => Int(band.holds(x, y)))
    == max(band.under(x, to) - band.under(x, from), 0)
  decreases to - from

  if from < to { rows_under(band, x, from, to - 1) }
}

pub proof fn rows_make_its_height(band: Band, reach: Int, x: Int) {
  require band.fits(reach)
  claim range_list(-reach, reach).sum(y => Int(band.holds(x, y))) == band.height(x)

  column_fits(band, reach, x)
  rows_under(band, x, -reach, reach)
}

proof fn only_near_columns_count(band: Band, reach: Int, from: Int, to: Int) {
  require band.fits(reach)
  claim band.points_in(from, to) == band.points_in(max(from, -reach), min(to, reach))
  decreases to - from

  if from < to {
    column_fits(band, reach, to - 1)
    only_near_columns_count(band, reach, from, to - 1)
  }
}

pub proof fn counts_its_points(band: Band, reach: Int) {
  require band.fits(reach)
  claim band.points_in(-reach, reach) == band.count.value()

  spec (from, to) = (band.columns.from.value(), band.columns.to.value())
  count_is_exact(band)
  only_near_columns_count(band, reach, from, to)
  only_own_columns_count(band, -reach, reach)
}

// How many of the band's points are in this column or a later one.
pub spec fn Band.points_from(self, column: Int) -> Int {
  opaque

  @points_in(column, @columns.to.value())
}

pub proof fn splits_at(band: Band, from: Int, to: Int) {
  claim if from <= to {
    band.points_from(from) == band.points_in(from, to) + band.points_from(to)
  }

  claim if from <= band.columns.from.value() { band.points_from(from) == band.count.value() }
  claim if to >= band.columns.to.value() { band.points_from(to) == 0 }

  spec end = band.columns.to.value()
  only_own_columns_count(band, from, end)
}
