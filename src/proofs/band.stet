part of band

spec fn are_ordered(columns: Span, bottom: Line, top: Line) -> Bool {
  every x in columns.from.value()..columns.to.value() { bottom.floor(x) <= top.floor(x) }
}

spec fn gap_total(bottom: Line, top: Line, from: Int, to: Int) -> Int {
  range_list(from, to).sum(x => top.floor(x)) - range_list(from, to).sum(x => bottom.floor(x))
}

proof fn only_own_columns_count(band: Band, from: Int, to: Int) {
  claim band.points_in(from, to) == gap_total(
    band.bottom,
    band.top,
    max(from, band.columns.from.value()),
    min(to, band.columns.to.value()),
  )
  decreases to - from

  if from < to { only_own_columns_count(band, from, to - 1) }
}

proof fn points_add_up(band: Band, from: Int, middle: Int, to: Int) {
  require from <= middle <= to
  claim band.points_in(from, middle) + band.points_in(middle, to) == band.points_in(from, to)
  claim band.points_in(from, middle) >= 0 and band.points_in(middle, to) >= 0
}
