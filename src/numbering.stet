// Gives grid points the positions 1, 2, 3 and so on, by x and then by y.
import ./choice { Choice }
import ./chosen_plots { ChosenPlots, role_in }
import ./grid { Grid, keeps_the_order }
import ./grouping { count_across, group_into_sections, one_more_section, times_across }
import ./plot_guesses { PlotGuesses, add_guesses, most_to_pair_off }
import ./plan { Plan }
import ./point { Point, same_spot }
import ./section { Cell, Section, holds_what_it_counts, rank_follows_the_order, rank_is_in_range }
import ./span { Span }
import ./whole { Index, Whole, equal_by_value }

part bulk_lookups, proofs/numbering

// A section, and how many points the earlier ones have.
type Stage { section: Section, before: Whole }

pub type Numbering {
  pub readonly grid: Grid,
  stages: List<Stage> = [],
  pub readonly total: Whole = Whole(0),
}
  claim are_in_order(@stages, @total.value())

spec fn Stage.end(self) -> Int { @before.value() + @section.count.value() }

spec fn are_in_order(stages: [Stage], total: Int) -> Bool {
  total == points_before(stages, stages.size)
    and (every i in 0..stages.size {
      stages[i].before.value() == points_before(stages, i)
        and 0 <= stages[i].before.value()
        and stages[i].end() <= total
    })
    and (every j in 0..stages.size {
      every i in 0..j {
        stages[i].section.precedes(stages[j].section.columns.from.value())
          and stages[i].end() <= stages[j].before.value()
      }
    })
}

spec fn points_before(stages: [Stage], at: Int) -> Int {
  require 0 <= at <= stages.size

  if at == 0 { 0 } else { stages[at - 1].end() }
}

// Whether this stage gives a cell this position.
spec fn Stage.numbers(self, column: Int, row: Int, position: Int) -> Bool {
  @section.holds(column, row) and position == @before.value() + @section.rank(column, row) + 1
}

pub spec fn Numbering.numbers(self, point: Point, position: Int) -> Bool {
  @grid.has(point) and any stage in @stages {
    stage.numbers(@grid.column(point), @grid.row(point), position)
  }
}

// Whether each of the positions is that of one of the points.
pub spec fn Numbering.numbers_only(self, points: Set<Point>, positions: Set<Whole>) -> Bool {
  every position in positions {
    any point in points { @numbers(point, position.value()) }
  }
}

// Whether a point is numbered.
pub spec fn Numbering.has(self, point: Point) -> Bool {
  @grid.has(point) and @times(:whole_file, @grid.column(point), @grid.row(point)) > 0
}

// Whether a point is numbered as belonging to this region.
pub spec fn Numbering.assigns(self, point: Point, owner: Size) -> Bool {
  @grid.has(point) and @times(:one(owner), @grid.column(point), @grid.row(point)) > 0
}

// How many times a grid point is numbered as belonging to a chosen region.
pub spec fn Numbering.times(self, choice: Choice, x: Int, y: Int) -> Int {
  opaque

  claim result >= 0

  @stages.sum(stage => stage.section.times(choice, x, y))
}

// Each chosen point is numbered once, with its own region, and no other point is numbered.
pub spec fn Numbering.is_of(self, plan: Plan, choice: Choice) -> Bool {
  identical(@grid, plan.grid)
    and plan.has_count(role_in(choice), @total.value())
    and (every x: Index, y: Index {
      @times(:whole_file, x.value, y.value) == Int(plan.has(role_in(choice), x.value, y.value))
    })
    and every owner: Size, x: Index, y: Index {
      @times(:one(owner), x.value, y.value) <= Int(plan.has(:assigned(owner), x.value, y.value))
    }
}

// Numbers the points that are assigned to the chosen regions.
pub fn Numbering.new(take chosen: ChosenPlots) -> Numbering {
  claim result.is_of((old chosen).plan, (old chosen).choice)

  var numbering = Numbering { grid: chosen.grid }
  sections = group_into_sections(chosen.into_list())
  spec all = sections
  for at, section in take sections {
    invariant identical(numbering.grid, (old chosen).grid) and numbering.stages.size == at
    invariant every i, stage in numbering.stages { identical(stage.section, all[i]) }
    invariant numbering.total.value() == count_across(all[..at])
    invariant every choice: Choice, x: Index, y: Index {
      numbering.times(choice, x.value, y.value) == times_across(all[..at], choice, x.value, y.value)
    }

    proof one_more_section(all[..at], section)
    numbering.add(section)
  }

  numbering
}

fn Numbering.add(edit self, take section: Section) {
  proved require every stage in @stages { stage.section.precedes(section.columns.from.value()) }
  claim identical(@grid, old @grid)
    and @total.value() == (old @total).value() + (old section).count.value()
  claim identical(@stages, old @stages + [Stage { section: old section, before: old @total }])
  claim every choice: Choice, x: Index, y: Index {
    @times(choice, x.value, y.value)
      == (old self).times(choice, x.value, y.value) + (old section).times(choice, x.value, y.value)
  }

  before = @total
  @total = before.add(section.count)
  @stages.push(Stage { section, before })
}

// Returns none unless the position is from 1 to the total.
pub fn Numbering.point_at(self, position: Whole) -> Point? {
  claim (result is not none) == (1 <= position.value() <= @total.value())
  claim if result is some(point) { @numbers(point, position.value()) }
  claim terminates

  if position.sign() <= 0 or @total.is_below(position) { return none }

  stage = @stages[@stages.partition_point(stage => stage.before.is_below(position)) - 1]
  cell = stage.section.cell_at(position.previous().sub(stage.before))
  Point { x: @grid.x.coordinate(cell.column), y: @grid.y.coordinate(cell.row) }
}

// A point, its position and the region that it's assigned to.
pub data Entry { position: Whole, point: Point, owner: Size }

// Returns none unless the point is one of those that are numbered.
pub fn Numbering.entry_of(self, point: Point) -> Entry? {
  claim (result is not none) == @has(point)
  claim terminates
  claim if result is some(entry) {
    identical(entry.point, point)
      and @numbers(point, entry.position.value())
      and @assigns(point, entry.owner)
  }

  claim every position: Whole {
    if @numbers(point, position.value()) {
      result is some(entry) and entry.position.value() == position.value()
    }
  }

  proof some_stage_has_it(self, @grid.column(point), @grid.row(point))
  cell = try @cell_of(point)
  stage = try @stage_at(cell.column)
  place = try stage.section.place_of(cell)
  Entry { position: stage.before.add(place.rank).next(), point, owner: place.owner }
}

// Returns the region that a point is assigned to, or none unless it's one of those that are
// numbered.
pub fn Numbering.owner_of(self, point: Point, guesses: PlotGuesses = PlotGuesses()) -> Size? {
  claim (result is not none) == @has(point)
  claim if result is some(owner) { @assigns(point, owner) }

  proof some_stage_has_it(self, @grid.column(point), @grid.row(point))
  cell = try @cell_of(point)
  (try @stage_at(cell.column)).section.owner_of(cell, guesses.get(cell))
}

fn Numbering.cell_of(self, point: Point) -> Cell? {
  Cell { column: try @grid.x.index(point.x), row: try @grid.y.index(point.y) }
}

fn Numbering.stage_at(self, column: Whole) -> read Stage? {
  claim if result is some(found) {
    any stage in @stages { identical(stage, found) }
  }

  claim every stage in @stages {
    if stage.section.columns.has(column) { result is some(found) and identical(found, stage) }
  }

  @stages.get(@stages.partition_point(stage => stage.section.columns.from.is_at_most(column)) - 1)
}

// Turning a position into a point and back gives the same position.
pub proof fn position_comes_back(numbering: Numbering, position: Whole, point: Point) {
  claim if numbering.point_at(position) returns found and found == some(point) {
    if numbering.entry_of(point) returns back {
      back is some(entry) and entry.position.value() == position.value()
    }
  }
}

// Later points have later positions. So no two points share a position, and no point has two.
pub proof fn positions_follow_the_order(
  numbering: Numbering,
  a: Point,
  b: Point,
  at_a: Int,
  at_b: Int,
) {
  require numbering.numbers(a, at_a), numbering.numbers(b, at_b)
  claim 1 <= at_a <= numbering.total.value()
  claim if a.x.value() < b.x.value() or (a.x.value() == b.x.value() and a.y.value() < b.y.value()) {
    at_a < at_b
  }

  spec (x1, y1) = (numbering.grid.column(a), numbering.grid.row(a))
  spec (x2, y2) = (numbering.grid.column(b), numbering.grid.row(b))
  keeps_the_order(numbering.grid.x, x1, x2)
  keeps_the_order(numbering.grid.y, y1, y2)
  spec i = numbering.stages.find_where(stage => stage.numbers(x1, y1, at_a)) else 0
  spec j = numbering.stages.find_where(stage => stage.numbers(x2, y2, at_b)) else 0
  rank_is_in_range(numbering.stages[i].section, x1, y1)
  rank_is_in_range(numbering.stages[j].section, x2, y2)
  rank_follows_the_order(numbering.stages[i].section, x1, y1, x2, y2)
}

// Just the points that are assigned to the chosen regions have positions, each with its own region.
pub proof fn follows_the_plan(numbering: Numbering, plan: Plan, choice: Choice, point: Point) {
  require numbering.is_of(plan, choice)
  claim numbering.has(point) == plan.has_point(role_in(choice), point)
  claim every owner: Size {
    if numbering.assigns(point, owner) { plan.has_point(:assigned(owner), point) }
  }
}

// A region's points are all numbered if it's chosen. If it isn't, none is, even on the border of
// one that is.
pub proof fn owner_decides(
  numbering: Numbering,
  plan: Plan,
  choice: Choice,
  point: Point,
  owner: Size,
) {
  require numbering.is_of(plan, choice), plan.has_point(:assigned(owner), point)
  claim numbering.has(point) == choice.has(owner)

  follows_the_plan(numbering, plan, choice, point)
}
