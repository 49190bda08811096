// The walls that the sweep is in the middle of, from bottom to top.
import ./area {
  Probe, are_around, depth, has_fill, is_kept, is_near, is_outside, is_right, step_under,
}
import ./block_list { BlockList }
import ./edge { Edge, PolygonId, has_its_ends, is_end, stays_under, turns_add_up, turns_back }
import ./piece { Cut, Fill, times_cut }
import ./point { Point, Spot, same_spot }
import ./wall {
  Flaw, Wall, are_filled, counts_as_one, fan_out, fill_before, is_straight, leads, walls_from,
}

part proofs/front, proofs/front_around, proofs/front_fills, proofs/front_once

// A wall, and where the strip over it starts.
type Level { wall: Wall, strip_start: Point }

pub type Front {
  levels: BlockList<Box<Level>> = BlockList(),
  pub readonly edges: ProofOnly<List<Frozen<Edge>>>,  // all that are being swept
  pub readonly now: ProofOnly<Spot>,                  // the last corner that it passed
}
  claim every level in @levels.items { level.is_open(@edges, @now) }
  claim every at in 1..@levels.items.size { @levels.items[at - 1].supports(@levels.items[at]) }
  claim have_stayed_apart(@levels.items, @now)
  claim fills_follow(@levels.items) and has_every_edge(@levels.items, @edges, @now)
  claim have_been_right(@levels.items, @edges, @now)

pub fn Front.new(edges: ProofOnly<List<Frozen<Edge>>>, now: ProofOnly<Spot>) -> Front {
  proved require every edge in edges { now.is_before(edge.from.value()) }
  claim identical(result.edges, edges) and result.now == now
  claim every spot: Spot { result.is_ahead(spot) or is_outside(edges, spot) }

  prove every spot: Spot { now.is_before(spot) or is_outside(edges, spot) } by {
    no_edge_reaches(edges, spot)
  }

  Front { edges, now }
}

// Whether the front can go on to this spot without skipping a corner.
pub spec fn Front.can_reach(self, spot: Spot) -> Bool {
  @now.is_before(spot) and every edge in @edges {
    not edge.from.value().is_between(@now, spot) and not edge.to.value().is_between(@now, spot)
  }
}

pub spec fn starting_at(edges: [Frozen<Edge>], spot: Spot) -> List<Frozen<Edge>> {
  edges.filter(edge => edge.from.value() == spot)
}

// Whether a spot is yet to be given out: it's after the last corner, or in a piece that hasn't
// ended.
pub spec fn Front.is_ahead(self, spot: Spot) -> Bool {
  opaque

  @now.is_before(spot) or is_in_open_piece(@levels.items, spot)
}

// Replaces the walls that reach a corner with those that leave it, and returns the pieces that end
// there.
pub fn Front.pass(edit self, corner: Point, starting: [Frozen<Edge>]) -> List<Cut> {
  proved require @can_reach(corner.value())
  proved require identical(starting, starting_at(@edges, corner.value()))
  claim identical(@edges, old @edges)
  claim if succeeds { @now == corner.value() } else { identical(self, old self) }
  claim if succeeds {
    every cut in result { is_right(@edges, cut) }
  }

  // A spot is only given out once, and is then left behind for good.
  claim if succeeds {
    every spot: Spot {
      is_kept(
        @edges,
        spot,
        times_cut(result, spot) + Int(@is_ahead(spot)),
        (old self).is_ahead(spot),
      )
    }
  }

  (low, high) = @reaching(corner)
  leaving = @leaving(low, high, corner, starting)
  @check_neighbors(low, high, leaving)

  var cuts = @ending(low, high, corner)
  fills = @fills_around(low, high, leaving)

  spec walls = leaving
  replace_levels(edit @levels, low, high, leaving, corner)
  proof stays_in_order(old self, @levels.items, low, high, walls, corner.value())
  proof fills_still_follow(old self, @levels.items, low, high, walls, corner.value())
  proof keeps_every_edge(old self, @levels.items, low, high, walls, corner.value())
  proof stay_apart(old self, @levels.items, low, high, walls, corner.value())
  proof stay_right(old self, @levels.items, low, high, walls, corner.value())
  @now = proof_only(corner.value())

  proof corner_is_right(old self, self, low, high, walls, fills)
  add(edit cuts, Cut { piece: :corner(corner), fills })
  prove every spot: Spot {
    is_kept(@edges, spot, times_cut(cuts, spot) + Int(@is_ahead(spot)), (old self).is_ahead(spot))
  } by {
    is_left_behind(old self, self, low, high, walls, spot)
  }

  cuts
}

// Returns the range of the walls that a corner is on.
fn Front.reaching(self, corner: Point) -> (Int, Int) {
  proved require @can_reach(corner.value())
  claim @meets(result.0, result.1, corner.value())

  proof heights_fall(self, corner.value())
  var low = 0, high = @levels.size()
  while low < high {
    invariant 0 <= low <= high <= @levels.items.size
    invariant low == 0 or @line(low - 1).height(corner.value()) > 0
    invariant high == @levels.items.size or @line(high).height(corner.value()) <= 0

    middle = low + (high - low) / 2
    if @edge(middle).side(corner) > 0 { low = middle + 1 } else { high = middle }
  }

  while high < @levels.size() and @edge(high).side(corner) == 0 {
    invariant low <= high <= @levels.items.size
    invariant every at in low..high { @line(at).height(corner.value()) == 0 }

    high += 1
  }

  (low, high)
}

fn Front.leaving(self, low: Int, high: Int, corner: Point, starting: [Frozen<Edge>]) -> List<Wall> {
  proved require @can_reach(corner.value()), @meets(low, high, corner.value())
  proved require identical(starting, starting_at(@edges, corner.value()))
  claim if succeeds { fan_out(result, @edges, corner.value()) }
  claim if succeeds { @is_continued_by(result, low, high, corner.value()) }

  prove every level in @levels.items[low..high] {
    every edge in level.wall.edges {
      if edge.to != corner {
        edge.leaves(corner.value()) and is_end(@edges, edge.to.value())
      }
    }
  } by {
    is_straight(level.wall, corner.value())
    same_spot(edge.to, corner)
  }

  prove every edge in starting { edge.leaves(corner.value()) } by { has_its_ends(edge) }
  passing = passing_edges(@levels, low, high, corner)
  prove every edge in passing {
    edge.leaves(corner.value()) and is_end(@edges, edge.to.value())
  }

  walls = walls_from(corner, passing + starting, @fill_under(low))

  top = if walls.last() is some(wall) { wall.fill } else { @fill_under(low) }
  if top != @fill_under(high) { panic("a ring leaves each corner as often as it reaches it") }
  walls
}

fn Front.edge(self, at: Int) -> read Frozen<Edge> {
  proved require 0 <= at < @levels.items.size

  @levels.item(at).wall.edge()
}

fn Front.fill_under(self, at: Int) -> Fill {
  proved require 0 <= at <= @levels.items.size

  if at == 0 { none } else { @levels.item(at - 1).wall.fill }
}

// Returns the filled strips and the stretches that end at a corner.
fn Front.ending(self, low: Int, high: Int, corner: Point) -> List<Cut> {
  proved require @can_reach(corner.value()), @meets(low, high, corner.value())
  claim every cut in result { is_right(@edges, cut) }
  claim every spot: Spot {
    is_kept(@edges, spot, times_cut(result, spot), @ends(low, high + 1, high, corner.value(), spot))
  }

  var cuts = List<Cut>()
  cuts.reserve(2 * (high + 1 - low))  // This leaves room for the corner.
  for at in low..high + 1 {
    invariant every spot: Spot {
      is_kept(@edges, spot, times_cut(cuts, spot), @ends(low, at, low, corner.value(), spot))
    }

    proof one_more_strip(self, low, at, corner.value())
    proof pieces_are_right(self, at, corner.value())
    if @fill_under(at) is not none { add(edit cuts, @strip_under(at, corner)) }
  }

  for at in low..high {
    invariant every spot: Spot {
      is_kept(@edges, spot, times_cut(cuts, spot), @ends(low, high + 1, at, corner.value(), spot))
    }

    proof one_more_stretch(self, low, high + 1, at, corner.value())
    add(edit cuts, @stretch(at, corner))
  }

  cuts
}

fn add(edit cuts: List<Cut>, take cut: Cut) {
  claim identical(cuts, old cuts + [old cut])
  claim every spot: Spot {
    times_cut(cuts, spot) == times_cut(old cuts, spot) + Int((old cut).piece.holds(spot))
  }

  cuts.push(cut)
}

fn Front.strip_under(self, at: Int, corner: Point) -> Cut {
  proved require @can_reach(corner.value()), 0 < at < @levels.items.size
  claim is_right(@edges, result)
  claim every spot: Spot {
    result.piece.holds(spot)
      == (spot.is_before(corner.value()) and is_just_under(@levels.items, at, spot))
  }

  proof pieces_are_right(self, at, corner.value())
  from = @levels.item(at - 1).strip_start
  Cut { piece: :strip(@edge(at - 1), @edge(at), from, corner), fills: [@fill_under(at)] }
}

fn Front.stretch(self, at: Int, corner: Point) -> Cut {
  proved require @can_reach(corner.value()),
    0 <= at < @levels.items.size,
    @line(at).height(corner.value()) == 0
  claim is_right(@edges, result)
  claim every spot: Spot {
    result.piece.holds(spot) == (spot.is_before(corner.value()) and is_on(@levels.items, at, spot))
  }

  proof pieces_are_right(self, at, corner.value())
  wall = @levels.item(at).wall
  Cut { piece: :stretch(wall.edge(), wall.start, corner), fills: [@fill_under(at), wall.fill] }
}

fn Front.fills_around(self, low: Int, high: Int, leaving: [Wall]) -> List<Fill> {
  proved require 0 <= low <= high <= @levels.items.size
  claim @lists(result, low, high, leaving)

  count = high + 1 - low
  List.filled_by(count + leaving.size, i => if i < count {
    @fill_under(low + i)
  } else {
    leaving[i - count].fill
  })
}

// Two walls become neighbors before they cross, unless they cross at a corner. So this finds a
// crossing while the walls are still in order.
fn Front.check_neighbors(self, low: Int, high: Int, leaving: [Wall]) {
  proved require 0 <= low <= high <= @levels.items.size
  claim if succeeds { @admits(low, high, leaving) }

  (has_under, has_over) = (low > 0, high < @levels.size())
  if leaving.is_empty() {
    if has_under and has_over { check_pair(@edge(low - 1), @edge(high)) }
    return
  }

  if has_under { check_pair(@edge(low - 1), leaving[0].edge()) }
  if has_over { check_pair(leaving[leaving.size - 1].edge(), @edge(high)) }
}

fn check_pair(lower: Frozen<Edge>, upper: Frozen<Edge>) {
  if lower.crosses(upper) { fail Flaw.crossing(lower, upper) }
}

// Most corners replace one wall with another, and then the rest don't have to move.
fn replace_levels(
  edit levels: BlockList<Box<Level>>,
  low: Int,
  high: Int,
  take walls: List<Wall>,
  corner: Point,
) {
  proved require 0 <= low <= high <= levels.items.size
  claim is_replaced((old levels).items, levels.items, low, high, old walls, corner.value())

  if low > 0 {
    levels.set(low - 1, Box.of(Level { wall: levels.item(low - 1).wall, strip_start: corner }))
  }

  spec before = levels.items
  var at = low
  for done, wall in take walls {
    invariant at == low + done and levels.items.size == before.size + max(at - high, 0)
    invariant every i in 0..low { identical(levels.items[i], before[i]) }
    invariant every i in low..at {
      identical(levels.items[i].wall, (old walls)[i - low])
        and levels.items[i].strip_start.value() == corner.value()
    }

    invariant every i in max(at, high)..levels.items.size {
      identical(levels.items[i], before[i - max(at - high, 0)])
    }

    level = Box.of(Level { wall, strip_start: corner })
    if at < high { levels.set(at, level) } else { levels.insert(at, level) }
    at += 1
  }

  spec filled = levels.items
  for gone in at..high {
    invariant identical(levels.items, filled[..at] + filled[gone..])

    levels.remove(at)
  }
}

// Returns the edges that go on past a corner that these walls reach.
fn passing_edges(
  levels: BlockList<Box<Level>>,
  low: Int,
  high: Int,
  corner: Point,
) -> List<Frozen<Edge>> {
  proved require 0 <= low <= high <= levels.items.size
  claim if succeeds {
    identical(result, going_past(levels.items[low..high], corner.value()))
  }

  var passing = List<Frozen<Edge>>()
  for at in low..high {
    invariant identical(passing, edges_in(levels.items[low..at]))

    passing.extend(levels.item(at).wall.edges)
  }

  prove every edge in passing { (edge.to != corner) == (edge.to.value() != corner.value()) } by {
    same_spot(edge.to, corner)
  }

  passing.retain(edge => edge.to != corner)
  if passing.first_where(edge => edge.turn_to(passing[0]) != 0) is some(edge) {
    fail Flaw.crossing(passing[0], edge)
  }

  passing
}
