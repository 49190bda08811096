part of piece

proof fn meets_a_column_once(edge: Edge, a: Spot, b: Spot) {
  claim if not edge.is_vertical() and a.x == b.x and edge.height(a) == edge.height(b) { a.y == b.y }
}

proof fn one_more_band(bands: [Band], band: Band) {
  claim every c: Index, row: Index {
    (i, j) = (c.value, row.value)
    times_held(bands + [band], i, j) == times_held(bands, i, j) + Int(band.holds(i, j))
  }
}
