part of section

proof fn counts_add_up(plots: [Frozen<Plot>], from: Int, middle: Int, to: Int) {
  require from <= middle <= to
  claim points_in(plots, from, middle) + points_in(plots, middle, to) == points_in(plots, from, to)
}
