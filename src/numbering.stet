// Gives grid points the positions 1, 2, 3 and so on, by x and then by y.
import ./grid { Grid }
import ./plan { Plan }
import ./plots { Survey }
import ./point { Point }
import ./section { Cell, Plot, Section, rank_follows_the_order, rank_is_in_range }
import ./span { Span }
import ./whole { Whole }

// A section, and how many points the earlier ones have.
type Stage { section: Section, before: Whole }

pub type Numbering { grid: Grid, stages: List<Stage> = [], pub readonly total: Whole = Whole(0) }
  claim are_in_order(@stages, @total.value())

spec fn Stage.end(self) -> Int { @before.value() + @section.count.value() }

spec fn are_in_order(stages: [Stage], total: Int) -> Bool {
  total == points_before(stages, stages.size)
    and (every i in 0..stages.size {
      stages[i].before.value() == points_before(stages, i)
        and 0 <= stages[i].before.value()
        and stages[i].end() <= total
    })
    and (every j in 0..stages.size {
      every i in 0..j {
        stages[i].precedes(stages[j].section.columns.from.value())
          and stages[i].end() <= stages[j].before.value()
      }
    })
}

spec fn points_before(stages: [Stage], at: Int) -> Int {
  require 0 <= at <= stages.size

  if at == 0 { 0 } else { stages[at - 1].end() }
}

spec fn Stage.precedes(self, column: Int) -> Bool {
  @section.columns.from.value() < column and @section.columns.to.value() <= column
}

// Whether this stage gives a cell this position.
spec fn Stage.numbers(self, column: Int, row: Int, position: Int) -> Bool {
  @section.holds(column, row) and position == @before.value() + @section.rank(column, row) + 1
}

spec fn Numbering.numbers(self, point: Point, position: Int) -> Bool {
  (column, row) = (@grid.x.floor(point.x.value()), @grid.y.floor(point.y.value()))
  @grid.x.at(column) == point.x.value()
    and @grid.y.at(row) == point.y.value()
    and any stage in @stages { stage.numbers(column, row, position) }
}

// Numbers the points that are assigned to one region, or to any if none is given.
pub fn Numbering.new(plan: Plan, region: Size?) -> Numbering {
  var found = List<Frozen<Plot>>(), survey = Survey(plan)
  while not survey.is_done() {
    for patch in survey.advance() {
      owner = patch.standing.owner
      if region is none or region == some(owner) {
        found.push(Frozen.of(Plot { band: patch.band, owner }))
      }
    }
  }

  from_plots(plan.grid, found)
}

const least_new_plots = 8

// A lookup only reads one section's plots, so sections should be short. But a plot is listed in
// each section that it reaches. Ending a section once it has more new plots than inherited ones
// keeps the lists, in all, within three times the number of plots.
fn from_plots(grid: Grid, take all_plots: List<Frozen<Plot>>) -> Numbering {
  var numbering = Numbering { grid }
  if all_plots.is_empty() { return numbering }

  all_plots.sort_with((a, b) => a.band.columns.from.is_below(b.band.columns.from))
  var columns = copy all_plots[0].band.columns, current = List<Frozen<Plot>>(), inherited = 0
  for plot in take all_plots {
    invariant every stage in numbering.stages { stage.precedes(columns.from.value()) }

    start = plot.band.columns.from
    if current.size >= 2 * inherited + least_new_plots and columns.from.is_below(start) {
      numbering.add(Section(Span { from: columns.from, to: start }, current))
      current.retain(earlier => start.is_below(earlier.band.columns.to))
      inherited = current.size
      columns.from = start
    }

    columns.to = columns.to.max(plot.band.columns.to)
    current.push(plot)
  }

  numbering.add(Section(columns, current))
  numbering
}

fn Numbering.add(edit self, take section: Section) {
  proved require every stage in @stages { stage.precedes(section.columns.from.value()) }

  before = @total
  @total = before.add(section.count)
  @stages.push(Stage { section, before })
}

// Returns none unless the position is from 1 to the total.
pub fn Numbering.point_at(self, position: Whole) -> Point? {
  claim (result is not none) == (1 <= position.value() <= @total.value())
  claim if result is some(point) { @numbers(point, position.value()) }

  if position.sign() <= 0 or @total.is_below(position) { return none }

  stage = @stages[@stages.partition_point(stage => stage.before.is_below(position)) - 1]
  cell = stage.section.cell_at(position.previous().sub(stage.before))
  Point { x: @grid.x.coordinate(cell.column), y: @grid.y.coordinate(cell.row) }
}

// Returns none unless the point is one of those that are numbered.
pub fn Numbering.position_of(self, point: Point) -> Whole? {
  claim if result is some(position) { @numbers(point, position.value()) }
  claim every position: Whole {
    if @numbers(point, position.value()) {
      result is some(found) and found.value() == position.value()
    }
  }

  cell = try @cell_of(point)
  stage = try @stage_at(cell.column)
  stage.before.add(try stage.section.rank_of(cell)).next()
}

// Returns the region that a point is assigned to, or none unless it's one of those that are
// numbered.
pub fn Numbering.owner_of(self, point: Point) -> Size? {
  cell = try @cell_of(point)
  (try @stage_at(cell.column)).section.owner_of(cell)
}

fn Numbering.cell_of(self, point: Point) -> Cell? {
  Cell { column: try @grid.x.index(point.x), row: try @grid.y.index(point.y) }
}

fn Numbering.stage_at(self, column: Whole) -> read Stage? {
  claim if result is some(found) {
    any stage in @stages { identical(stage, found) }
  }

  claim every stage in @stages {
    if stage.section.columns.has(column) { result is some(found) and identical(found, stage) }
  }

  @stages.get(@stages.partition_point(stage => stage.section.columns.from.is_at_most(column)) - 1)
}

// Turning a position into a point and back gives the same position.
pub proof fn position_comes_back(numbering: Numbering, position: Whole, point: Point) {
  claim if numbering.point_at(position) returns found and found == some(point) {
    if numbering.position_of(point) returns back {
      back is some(same) and same.value() == position.value()
    }
  }
}

// Later points have later positions. So no two points share a position, and no point has two.
pub proof fn positions_follow_the_order(
  numbering: Numbering,
  a: Point,
  b: Point,
  at_a: Int,
  at_b: Int,
) {
  require numbering.numbers(a, at_a), numbering.numbers(b, at_b)
  claim 1 <= at_a <= numbering.total.value()
  claim if a.x.value() < b.x.value() or (a.x.value() == b.x.value() and a.y.value() < b.y.value()) {
    at_a < at_b
  }

  spec (x1, y1) = (numbering.grid.x.floor(a.x.value()), numbering.grid.y.floor(a.y.value()))
  spec (x2, y2) = (numbering.grid.x.floor(b.x.value()), numbering.grid.y.floor(b.y.value()))
  spec i = numbering.stages.find_where(stage => stage.numbers(x1, y1, at_a)) else 0
  spec j = numbering.stages.find_where(stage => stage.numbers(x2, y2, at_b)) else 0
  rank_is_in_range(numbering.stages[i].section, x1, y1)
  rank_is_in_range(numbering.stages[j].section, x2, y2)
  rank_follows_the_order(numbering.stages[i].section, x1, y1, x2, y2)
}
