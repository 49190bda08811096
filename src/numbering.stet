// Gives grid points the positions 1, 2, 3 and so on, by x and then by y.
import ./grid { Grid }
import ./plots
import ./point { Point }
import ./section { Cell, Plot, Section }
import ./shapes { Shapes }
import ./span { Span }
import ./whole { Whole }

// A section, and how many points the earlier ones have.
type Stage { section: Section, before: Whole }

pub type Numbering { grid: Grid, stages: List<Stage> = [], pub readonly total: Whole = Whole(0) }

// Numbers the points that are assigned to one region, or to any if none is given.
pub fn Numbering.new(shapes: Shapes, region: Size?) -> Numbering {
  var found = List<Frozen<Plot>>()
  plots.for_each_plot(shapes, (band, standing) => {
    if region is none or region == some(standing.owner) {
      found.push(Frozen.of(Plot { band, owner: standing.owner }))
    }
  })

  from_plots(shapes.grid, found)
}

const least_new_plots = 8

// A lookup only reads one section's plots, so sections should be short. But a plot is listed in
// each section that it reaches. Ending a section once it has more new plots than inherited ones
// keeps the lists, in all, within three times the number of plots.
fn from_plots(grid: Grid, take all_plots: List<Frozen<Plot>>) -> Numbering {
  var numbering = Numbering { grid }
  if all_plots.is_empty() { return numbering }

  all_plots.sort_with((a, b) => a.band.columns.from.is_below(b.band.columns.from))
  var columns = copy all_plots[0].band.columns, current = List<Frozen<Plot>>(), inherited = 0
  for plot in take all_plots {
    start = plot.band.columns.from
    if current.size >= 2 * inherited + least_new_plots and columns.from.is_below(start) {
      numbering.add(Section(Span { from: columns.from, to: start }, current))
      current.retain(earlier => start.is_below(earlier.band.columns.to))
      inherited = current.size
      columns.from = start
    }

    columns.to = columns.to.max(plot.band.columns.to)
    current.push(plot)
  }

  numbering.add(Section(columns, current))
  numbering
}

fn Numbering.add(edit self, take section: Section) {
  before = @total
  @total = before.add(section.count)
  @stages.push(Stage { section, before })
}

// Returns none unless the position is from 1 to the total.
pub fn Numbering.point_at(self, position: Whole) -> Point? {
  if position.sign() <= 0 or @total.is_below(position) { return none }

  stage = @stages[@stages.partition_point(stage => stage.before.is_below(position)) - 1]
  cell = stage.section.cell_at(position.previous().sub(stage.before))
  Point { x: @grid.x.coordinate(cell.column), y: @grid.y.coordinate(cell.row) }
}

// Returns none unless the point is one of those that are numbered.
pub fn Numbering.position_of(self, point: Point) -> Whole? {
  cell = try @cell_of(point)
  stage = try @stage_at(cell.column)
  stage.before.add(try stage.section.rank_of(cell)).next()
}

// Returns the region that a point is assigned to, or none unless it's one of those that are
// numbered.
pub fn Numbering.owner_of(self, point: Point) -> Size? {
  cell = try @cell_of(point)
  (try @stage_at(cell.column)).section.owner_of(cell)
}

fn Numbering.cell_of(self, point: Point) -> Cell? {
  Cell { column: try @grid.x.index(point.x), row: try @grid.y.index(point.y) }
}

fn Numbering.stage_at(self, column: Whole) -> read Stage? {
  @stages.get(@stages.partition_point(stage => stage.section.columns.to.is_at_most(column)))
}
