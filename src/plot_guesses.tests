import random
import ./model
import ./plan { Plan }
import ./plots { Survey }
import ./shapes { parse }
import ./whole { Whole }

fn plots_of(file: Str) -> List<Frozen<Plot>> {
  var survey = Survey(Plan(parse(file))), found = List<Frozen<Plot>>()
  while not survey.is_done() {
    for patch in survey.advance() {
      found.push(Frozen.of(Plot { band: patch.band, owner: patch.standing.owner }))
    }
  }

  found
}

// A missing guess would give the right answer, but slowly.
test "every cell that a plot holds is guessed right, whichever others are asked about" (seed: Int) {
  var rng = random.new(seed)
  plots = plots_of(model.random_scene(seed).file())
  for _ in 0..10 {
    (left, width) = (rng.between(-20, 15), rng.between(1, 12))
    cells = List.filled_by(rng.between(1, 200), _ => Cell {
      column: Whole(left + rng.below(width)),
      row: Whole(rng.between(-25, 25)),
    })

    var guesses = PlotGuesses()
    add_guesses(edit guesses, plots, cells, leaf_size: Size(rng.below(4)))
    for cell in cells {
      expect guesses.get(cell) == plots.find_where(plot => plot.has(cell)).map(at => Size(at))
    }
  }
}
