// Cuts polygons into corners, stretches of edge and vertical strips, no two of which share a point.
//
// The sweep visits the corners by x and then by y, and keeps the edges that it's in the middle of
// in order from bottom to top. A corner only ends the strips that it touches, so n corners make a
// few times n pieces.
import ./area { is_kept, is_outside, is_right }
import ./edge { Edge }
import ./front { Front, nothing_is_left }
import ./piece { Cut, times_cut }
import ./point { Point, Spot, same_spot }

part proofs/sweep

pub type Sweep {
  pub readonly edges: List<Frozen<Edge>>,
  corners: List<Point>,
  started: Size = 0,  // how many of the edges it has reached
  passed: Size = 0,   // how many of the corners it has visited
  front: Front,
}
  claim identical(@front.edges, @edges) and are_corners(@corners, @edges)
  claim @passed <= @corners.size and @started <= @edges.size
  claim every i, corner in @corners { (i >= @passed) == @front.now.is_before(corner.value()) }
  claim every i, edge in @edges { (i >= @started) == @front.now.is_before(edge.from.value()) }
  claim start_in_order(@edges)

pub fn Sweep.new(take edges: List<Frozen<Edge>>) -> Sweep {
  proved require start_in_order(edges)
  claim identical(result.edges, old edges)
  claim every spot: Spot { result.is_ahead(spot) or is_outside(result.edges, spot) }

  corners = corners_of(edges)
  front = Front(proof_only(edges), proof_only(spot_before(corners)))
  Sweep { edges, corners, front }
}

pub spec fn start_in_order(edges: [Frozen<Edge>]) -> Bool {
  every j in 0..edges.size {
    every i in 0..j { not edges[j].from.value().is_before(edges[i].from.value()) }
  }
}

pub fn sort_by_start(edit edges: List<Frozen<Edge>>) {
  claim is_permutation(edges, old edges) and start_in_order(edges)

  proof starts_compare(edges)
  edges.sort_with((a, b) => a.from.is_before(b.from))
}

fn corners_of(edges: [Frozen<Edge>]) -> List<Point> {
  claim are_corners(result, edges)

  var corners = edges.flat_map(edge => [edge.from, edge.to])
  prove every edge in edges {
    has_spot(corners, edge.from.value()) and has_spot(corners, edge.to.value())
  }

  prove every a in corners {
    every b in corners {
      a.is_before(b) returns _ and a.is_before(b) == a.value().is_before(b.value())
    }
  }

  prove is_strict_weak_order(corners, (a, b) => a.is_before(b))
  corners.sort_with((a, b) => a.is_before(b))

  proof without_repeats(corners)
  corners.dedup()
  corners
}

pub fn Sweep.is_done(self) -> Bool {
  claim if result {
    every spot: Spot {
      if @is_ahead(spot) { is_outside(@edges, spot) }
    }
  }

  prove every spot: Spot {
    if @passed == @corners.size and @is_ahead(spot) { is_outside(@edges, spot) }
  } by {
    nothing_is_left(@front, spot)
  }

  @passed == @corners.size
}

// Whether a spot may still be given out.
pub spec fn Sweep.is_ahead(self, spot: Spot) -> Bool { @front.is_ahead(spot) }

// Visits the next corner, and returns the pieces that end there. Some call fails with a Flaw unless
// the edges enclose every spot once or not at all.
pub fn Sweep.advance(edit self) -> List<Cut> {
  require not @is_done()
  claim identical(@edges, old @edges)
  claim if succeeds {
    every cut in result { is_right(@edges, cut) }
  } else {
    identical(self, old self)
  }

  // No spot is in two pieces, whether of one call or of two, and none is lost unless it's outside.
  claim if succeeds {
    every spot: Spot {
      is_kept(
        @edges,
        spot,
        times_cut(result, spot) + Int(@is_ahead(spot)),
        (old self).is_ahead(spot),
      )
    }
  }

  corner = @corners[@passed]
  var end = @started
  while end < @edges.size and @edges[end].from == corner {
    invariant every i in @started..end { @edges[i].from.value() == corner.value() }

    end += 1
  }

  proof if end < @edges.size { same_spot(@edges[end].from, corner) }
  prove @front.can_reach(corner.value())
  proof filter_is_a_run(@edges, edge => edge.from.value() == corner.value(), @started, end)
  cuts = @front.pass(corner, @edges[@started..end])
  @started = end
  @passed += 1
  cuts
}
