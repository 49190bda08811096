// Cuts up the shapes of a file, and explains what's wrong with those that make no sense.
import ./edge { Edge, PolygonId, double_area, ring_edges }
import ./piece { Fill, Piece }
import ./shapes { Mistake, Region, Ring }
import ./sweep { Flaw }

// Passes each piece to `visit`, with the fill of each area that it's in or next to.
pub fn cut_regions(regions: [Region], visit: fn(Piece, [Fill])) {
  var edges = List<Frozen<Edge>>()
  for position, region in regions {
    for polygon in region.polygons {
      id = PolygonId { line: polygon.outline.line, region: position }
      edges.append(checked_edges(polygon.outline, id, is_hole: false))
      for hole in polygon.holes { edges.append(checked_edges(hole, id, is_hole: true)) }
    }
  }

  sweep.cut(edges, visit) catch flaw { fail explain(flaw) }
}

// Each ring is first swept alone. Otherwise a twist in a hole could make up for one in its polygon,
// or add area outside it.
fn checked_edges(ring: Ring, id: PolygonId, is_hole: Bool) -> List<Frozen<Edge>> {
  name = if is_hole { "hole" } else { "polygon" }
  sweep.cut(ring_edges(ring, id, is_hole: false), (_, _) => {}) catch flaw {
    place = match flaw {
      :crossing(a, b) => "where the edge {a} meets the edge {b}"
      :overlap(_, _, near) | :uncovered(_, near) => "near {near}"
    }

    fail Mistake { line: ring.line, message: "this {name} crosses itself, {place}" }
  }

  if double_area(ring).sign() == 0 {
    fail Mistake { line: ring.line, message: "this {name} encloses no area" }
  }

  ring_edges(ring, id, is_hole)
}

fn explain(flaw: Flaw) -> Mistake {
  match flaw {
    :crossing(a, b) if a.polygon == b.polygon => Mistake {
      line: a.polygon.line,
      message: "a hole of this polygon crosses its outline or another hole, where the edge {a} meets the edge {b}",
    }
    :crossing(a, b) => Mistake {
      line: a.polygon.line,
      message: "this polygon's edge {a} crosses the edge {b} of the polygon on line {b.polygon.line}",
    }
    :overlap(a, b, near) => Mistake {
      line: max(a.line, b.line),
      message: "this polygon overlaps the one on line {min(a.line, b.line)}, near {near}",
    }
    :uncovered(polygon, near) => Mistake {
      line: polygon.line,
      message: "a hole of this polygon is outside it or overlaps another hole, near {near}",
    }
  }
}
