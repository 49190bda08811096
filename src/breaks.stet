// Chooses the columns at which one section ends and the next starts. A bad choice costs time or
// memory, but can't change an answer.
import ./section { Plot, spare_plots }
import ./span { Span }
import ./whole { Whole }

pub type Breaks { columns: List<Whole> }

// A lookup reads all of its section's plots, so a section may list only twice as many as its
// emptiest column has, and a few to spare. It goes on for as long as that allows, since a plot is
// listed in each section that it reaches. That keeps the lists, in all, within a few times the
// number of plots.
//
// Corners can cut an upright edge into any number of plots, all in one column. So a column that has
// mostly such plots gets a section of its own, which is searched and not read.
pub fn Breaks.new(plots: [Frozen<Plot>]) -> Breaks {
  starts = ascending(plots.map(plot => plot.band.columns.from))
  ends = ascending(plots.map(plot => plot.band.columns.to))
  singles = ascending(plots.filter_map(plot => only_index(plot.band.columns)))
  var columns = List<Whole>(), started = 0, ended = 0
  var ended_before_section = 0, fewest = plots.size
  var singles_passed = 0, was_crowded = false
  while ended < ends.size {
    column = if started < starts.size { starts[started].min(ends[ended]) } else { ends[ended] }
    while started < starts.size and starts[started] == column { started += 1 }
    while ended < ends.size and ends[ended] == column { ended += 1 }

    singles_before = singles_passed
    while singles_passed < singles.size and singles[singles_passed] == column {
      singles_passed += 1
    }

    is_crowded = 2 * (singles_passed - singles_before) > started - ended + spare_plots

    fewest = min(fewest, started - ended)
    if is_crowded or was_crowded or started - ended_before_section > 2 * fewest + spare_plots {
      columns.push(column)
      ended_before_section = ended
      fewest = started - ended
    }

    was_crowded = is_crowded
  }

  Breaks { columns }
}

fn only_index(span: Span) -> Whole? {
  if span.is_single() { span.from } else { none }
}

fn ascending(take columns: List<Whole>) -> List<Whole> {
  columns.sort_with((a, b) => a.is_below(b))
  columns
}

pub fn Breaks.first_after(self, column: Whole) -> Whole? {
  claim if result is some(found) { column.value() < found.value() }

  @columns.get(@columns.partition_point(other => other.is_at_most(column)))
}
