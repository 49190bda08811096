// Guesses which plot each of many cells is in, without trying every plot for every cell. A bad
// guess costs time, but can't change an answer.
import ./section { Cell, Plot }
import ./span { Span }

// For each cell, a position among its section's plots.
pub type PlotGuesses = Map<Cell, Size>

data Candidate { at: Size, plot: Frozen<Plot> }

// With so few plots or cells, trying each pair is quicker than sorting.
pub const most_to_pair_off = 32

// Adds a guess for each of the cells that one of a section's plots holds.
pub fn add_guesses(
  edit guesses: PlotGuesses,
  plots: [Frozen<Plot>],
  take cells: List<Cell>,
  leaf_size: Size = most_to_pair_off,
) {
  cells.sort_with((a, b) => a.column.is_below(b.column))
  candidates = List.filled_by(plots.size, at => Candidate { at, plot: plots[at] })
  search(edit guesses, candidates, cells, leaf_size)
}

// The cells go from left to right. Plots that reach across all of their columns lie one over
// another, and can be searched by halves. The other plots are left to each half of the cells.
fn search(edit guesses: PlotGuesses, candidates: [Candidate], cells: [Cell], leaf_size: Size) {
  if cells.is_empty() { return }

  columns = Span { from: cells[0].column, to: cells[cells.size - 1].column.next() }
  var across = List<Candidate>(), partway = List<Candidate>()
  for candidate in candidates {
    common = candidate.plot.band.columns.overlap(columns)
    if common == columns {
      across.push(candidate)
    } else if not common.is_empty() {
      partway.push(candidate)
    }
  }

  if min(cells.size, across.size + partway.size) <= leaf_size {
    near = across + partway
    for cell in cells {
      if near.first_where(candidate => candidate.plot.has(cell)) is some(found) {
        guesses[cell] = found.at
      }
    }

    return
  }

  rising = from_the_bottom_up(across, columns)
  var missed = List<Cell>()
  for cell in cells {
    under = rising.partition_point(
      candidate => candidate.plot.band.rows_at(cell.column).to.is_at_most(cell.row)
    )
    if rising.get(under) is some(found) and found.plot.has(cell) {
      guesses[cell] = found.at
    } else {
      missed.push(cell)
    }
  }

  search(edit guesses, partway, missed[..missed.size / 2], leaf_size)
  search(edit guesses, partway, missed[missed.size / 2..], leaf_size)
}

fn from_the_bottom_up(across: [Candidate], columns: Span) -> List<Candidate> {
  var ranked = across.map(candidate => (candidate.plot.band.elevation(columns), candidate))
  ranked.sort_with((a, b) => a.0.is_below(b.0))
  ranked.map(pair => pair.1)
}
