// Chooses the columns at which one section ends and the next starts. A bad choice costs time or
// memory, but can't change an answer.
import ./section { Plot }
import ./whole { Whole }

pub type Breaks { columns: List<Whole> }

const spare_plots = 8

// A lookup reads all of its section's plots, so a section may list only twice as many as its
// emptiest column has, and a few to spare. It goes on for as long as that allows, since a plot is
// listed in each section that it reaches. That keeps the lists, in all, within four times the
// number of plots.
pub fn Breaks.new(plots: [Frozen<Plot>]) -> Breaks {
  starts = ascending(plots.map(plot => plot.band.columns.from))
  ends = ascending(plots.map(plot => plot.band.columns.to))
  var columns = List<Whole>(), started = 0, ended = 0
  var ended_before_section = 0, fewest = plots.size
  while ended < ends.size {
    column = if started < starts.size { starts[started].min(ends[ended]) } else { ends[ended] }
    while started < starts.size and starts[started] == column { started += 1 }
    while ended < ends.size and ends[ended] == column { ended += 1 }

    fewest = min(fewest, started - ended)
    if started - ended_before_section > 2 * fewest + spare_plots {
      columns.push(column)
      ended_before_section = ended
      fewest = started - ended
    }
  }

  Breaks { columns }
}

fn ascending(take columns: List<Whole>) -> List<Whole> {
  columns.sort_with((a, b) => a.is_below(b))
  columns
}

pub fn Breaks.first_after(self, column: Whole) -> Whole? {
  claim if result is some(found) { column.value() < found.value() }

  @columns.get(@columns.partition_point(other => other.is_at_most(column)))
}
