// Finds the edges of a file's shapes, and explains what's wrong with those that make no sense.
import ./edge { Edge, PolygonId, double_area, ring_edges }
import ./shapes { Mistake, Polygon, Region, Ring }
import ./sweep { Sweep, sort_by_start }
import ./wall { Flaw }
import ./whole { Whole }

// Fails if a ring is wrong in itself, or a polygon has no area left. Any other flaw in how the
// rings lie together is found by their sweep.
pub fn edges_of(regions: [Region]) -> List<Frozen<Edge>> {
  var edges = List<Frozen<Edge>>(), emptied: PolygonId? = none
  for position, region in regions {
    for polygon in region.polygons {
      id = PolygonId { line: polygon.outline.line, region: position }
      edges.append(checked_edges(polygon.outline, id, is_hole: false))
      for hole in polygon.holes { edges.append(checked_edges(hole, id, is_hole: true)) }
      if emptied is none and holes_add_up_to_outline(polygon) { emptied = id }
    }
  }

  if emptied is some(polygon) {
    // Holes that overlap or lie outside can add up to the same area, so that's ruled out first.
    check_for_flaws(edges) catch flaw { fail explain(flaw) }
    fail Mistake { line: polygon.line, message: "this polygon's holes leave none of its area" }
  }

  edges
}

fn holes_add_up_to_outline(polygon: Polygon) -> Bool {
  if polygon.holes.is_empty() { return false }

  var total = Whole(0)
  for hole in polygon.holes { total = total.add(double_area(hole).abs()) }
  total == double_area(polygon.outline).abs()
}

// Each ring is first swept alone. Otherwise a twist in a hole could make up for one in its polygon,
// or add area outside it.
fn checked_edges(ring: Ring, id: PolygonId, is_hole: Bool) -> List<Frozen<Edge>> {
  name = if is_hole { "hole" } else { "polygon" }
  check_for_flaws(ring_edges(ring, id, is_hole: false)) catch flaw {
    place = match flaw {
      :crossing(a, b) => "where the edge {a} meets the edge {b}"
      :overlap(_, _, near) | :uncovered(_, near) => "near {near}"
    }

    fail Mistake { line: ring.line, message: "this {name} crosses itself, {place}" }
  }

  if double_area(ring).sign() == 0 {
    fail Mistake { line: ring.line, message: "this {name} encloses no area" }
  }

  ring_edges(ring, id, is_hole)
}

fn check_for_flaws(take edges: List<Frozen<Edge>>) {
  sort_by_start(edit edges)
  var sweep = Sweep(edges)
  while not sweep.is_done() { _ = sweep.advance() }
}

pub fn explain(flaw: Flaw) -> Mistake {
  match flaw {
    :crossing(a, b) if a.polygon == b.polygon => Mistake {
      line: a.polygon.line,
      message: "a hole of this polygon crosses its outline or another hole, where the edge {a} meets the edge {b}",
    }
    :crossing(a, b) => Mistake {
      line: a.polygon.line,
      message: "this polygon's edge {a} crosses the edge {b} of the polygon on line {b.polygon.line}",
    }
    :overlap(a, b, near) => Mistake {
      line: max(a.line, b.line),
      message: "this polygon overlaps the one on line {min(a.line, b.line)}, near {near}",
    }
    :uncovered(polygon, near) => Mistake {
      line: polygon.line,
      message: "a hole of this polygon is outside it or overlaps another hole, near {near}",
    }
  }
}
