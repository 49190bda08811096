// Looks up many points at once, as a skip list needs.
part of numbering

// Returns the points' positions. Each column's plots are only read once, however many it has.
pub fn Numbering.positions_of(self, points: Set<Point>) -> Set<Whole> {
  proved require every point in points { @has(point) }
  claim @numbers_only(points, result)

  var positions = Set<Whole>()
  for x, group in points.keys().group_by(point => point.x) {
    invariant @numbers_only(points, positions)

    prove every point in group { points.has(point) and point.x.value() == x.value() } by {
      equal_by_value(point.x, x)
    }

    positions.extend(@positions_in_column(group))
  }

  positions
}

fn Numbering.positions_in_column(self, points: [Point]) -> List<Whole> {
  proved require points.size > 0
  proved require every point in points { @has(point) and point.x.value() == points[0].x.value() }

  claim result.size == points.size
  claim every at, position in result { @numbers(points[at], position.value()) }

  proof some_stage_has_it(self, @grid.column(points[0]), @grid.row(points[0]))
  x = @grid.x.index(points[0].x) else never
  stage = @stage_at(x) else never
  before = stage.before.add(stage.section.count_before(x))
  column = stage.section.column_at(x)
  var positions = List<Whole>()
  for at, point in points {
    invariant positions.size == at
      and every i, position in positions { @numbers(points[i], position.value()) }

    proof some_stage_has_it(self, @grid.column(point), @grid.row(point))
    prove @grid.column(point) == x.value() and stage.section.holds(x.value(), @grid.row(point))
    place = column.place_of(@grid.y.index(point.y) else never) else never
    positions.push(before.add(place.rank).next())
  }

  positions
}

// Returns each point's region, and stops at the first point that isn't numbered. Among many edges,
// that's far quicker than asking about each alone.
pub fn Numbering.owners_of(self, points: [Point]) -> List<Size> {
  claim result.size <= points.size and every at, owner in result { @assigns(points[at], owner) }
  claim result.size == points.size or not @has(points[result.size])

  guesses = @guess_plots(points)
  var owners = List<Size>()
  for point in points { owners.push(@owner_of(point, guesses) else break) }

  owners
}

fn Numbering.guess_plots(self, points: [Point]) -> PlotGuesses {
  var by_section = Map<Span, List<Cell>>()
  for point in points {
    cell = @cell_of(point) else continue
    stage = @stage_at(cell.column) else continue
    if stage.section.plots.size > most_to_pair_off {
      by_section.get_or_insert(stage.section.columns, []).push(cell)
    }
  }

  var guesses = PlotGuesses()
  for stage in @stages {
    cells = by_section.swap_remove(stage.section.columns) else continue
    add_guesses(edit guesses, stage.section.plots, cells)
  }

  guesses
}
