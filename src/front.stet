// The walls that the sweep is in the middle of, from bottom to top.
import ./edge { Edge }
import ./piece { Cut, Fill }
import ./point { Point }
import ./wall { Flaw, Wall, walls_from }

// A wall, and where the strip over it starts.
type Level { wall: Wall, strip_start: Point }

pub type Front { levels: List<Box<Level>> = [] }

pub fn Front.new() -> Front { Front {} }

// Replaces the walls that reach a corner with those that leave it, and returns the pieces that end
// there.
pub fn Front.pass(edit self, corner: Point, starting: [Frozen<Edge>]) -> List<Cut> {
  (low, high) = @reaching(corner)
  leaving =
    walls_from(corner, passing_edges(@levels[low..high], corner) + starting, @fill_under(low))
  @check_neighbors(low, high, leaving)

  var cuts = @ending(low, high, corner)
  cuts.push(Cut { piece: :corner(corner), fills: @fills_around(low, high, leaving) })
  replace_levels(edit @levels, low, high, leaving, corner)
  cuts
}

// Returns the range of the walls that a corner is on.
fn Front.reaching(self, corner: Point) -> (Int, Int) {
  low = @levels.partition_point(level => level.wall.edge().side(corner) > 0)
  var high = low
  while high < @levels.size and @edge(high).side(corner) == 0 { high += 1 }
  (low, high)
}

fn Front.edge(self, at: Int) -> read Frozen<Edge> { @levels[at].wall.edge() }

fn Front.fill_under(self, at: Int) -> Fill {
  if at == 0 { none } else { @levels[at - 1].wall.fill }
}

// Returns the filled strips and the stretches that end at a corner.
fn Front.ending(self, low: Int, high: Int, corner: Point) -> List<Cut> {
  var cuts = List<Cut>()
  for at in low..high + 1 {
    if @fill_under(at) is not none {
      from = @levels[at - 1].strip_start
      cuts.push(Cut {
        piece: :strip(@edge(at - 1), @edge(at), from, corner),
        fills: [@fill_under(at)],
      })
    }
  }

  for at in low..high {
    wall = @levels[at].wall
    cuts.push(Cut {
      piece: :stretch(wall.edge(), wall.start, corner),
      fills: [@fill_under(at), wall.fill],
    })
  }

  cuts
}

fn Front.fills_around(self, low: Int, high: Int, leaving: [Wall]) -> List<Fill> {
  List.filled_by(high + 1 - low, i => @fill_under(low + i)) + leaving.map(wall => wall.fill)
}

// Two walls become neighbors before they cross, unless they cross at a corner. So this finds a
// crossing while the walls are still in order.
fn Front.check_neighbors(self, low: Int, high: Int, leaving: [Wall]) {
  (has_under, has_over) = (low > 0, high < @levels.size)
  if leaving.is_empty() {
    if has_under and has_over { check_pair(@edge(low - 1), @edge(high)) }
    return
  }

  if has_under { check_pair(@edge(low - 1), leaving[0].edge()) }
  if has_over { check_pair(leaving[leaving.size - 1].edge(), @edge(high)) }
}

fn check_pair(lower: Frozen<Edge>, upper: Frozen<Edge>) {
  if lower.crosses(upper) { fail Flaw.crossing(lower, upper) }
}

// Most corners replace one wall with another, and then the rest don't have to move.
fn replace_levels(
  edit levels: List<Box<Level>>,
  low: Int,
  high: Int,
  take walls: List<Wall>,
  corner: Point,
) {
  if low > 0 { levels[low - 1].strip_start = corner }

  var at = low
  for wall in take walls {
    level = Box.of(Level { wall, strip_start: corner })
    if at < high { levels[at] = level } else { levels.insert(at, level) }
    at += 1
  }

  if at < high { levels.remove_range(at, high) }
}

// Returns the edges that go on past a corner that these walls reach.
fn passing_edges(levels: [Box<Level>], corner: Point) -> List<Frozen<Edge>> {
  passing = levels.flat_map(level => level.wall.edges.filter(edge => edge.to != corner))
  if passing.first_where(edge => edge.turn_to(passing[0]) != 0) is some(edge) {
    fail Flaw.crossing(passing[0], edge)
  }

  passing
}
