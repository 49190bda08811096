import ./edge { PolygonId, ring_edges }
import ./shapes { Ring }

// Each ring is a polygon of its own, in a region of its own.
fn pieces(rings: [Str]) -> List<Text> {
  var edges = List<Frozen<Edge>>(), lines = List<Text>()
  for region, text in rings {
    corners = text.words().map(word => Point.read(word) else panic("not a point"))
    edges.append(
      ring_edges(Ring { line: region, corners }, PolygonId { line: region, region }, false)
    )
  }

  sort_by_start(edit edges)
  var sweep = Sweep(edges), cuts = List<Cut>()
  while not sweep.is_done() { cuts.append(sweep.advance()) }

  for cut in cuts {
    beside =
      cut.fills.map(fill => if fill is some(polygon) { "{polygon.region}" } else { "-" }).join("")
    lines.push(match cut.piece {
      :corner(at) => "corner {at} {beside}"
      :stretch(_, from, to) => "stretch {from} {to} {beside}"
      :strip(_, _, from, to) => "strip {from} {to} {beside}"
    })
  }

  lines
}

test "a triangle, whichever way its corners go" {
  expect pieces([each("0,0 4,1 2,3", "2,3 4,1 0,0", "0,0 4,1 4,1 2,3 0,0")]) == [
    "corner 0,0 -0-",
    "strip 0,0 2,3 0",
    "stretch 0,0 2,3 0-",
    "corner 2,3 0--",
    "strip 2,3 4,1 0",
    "stretch 0,0 4,1 -0",
    "stretch 2,3 4,1 0-",
    "corner 4,1 -0-",
  ]
}

test "a shared border is cut once, at the corners of both sides" {
  stretches = pieces(["0,0 9,0 5,-5", "3,0 6,0 4,4"]).filter(line => line.starts_with("stretch"))
  expect stretches.filter(line => line.count(",0 ") == 2)
    == ["stretch 0,0 3,0 0-", "stretch 3,0 6,0 01", "stretch 6,0 9,0 0-"]
}

test "edges may not cross" {
  expect pieces(["0,0 4,4 4,0 0,5"]) fails :crossing(_, _)

  // A third polygon keeps the two edges apart until the very point at which they cross.
  expect pieces(["0,0 8,8 8,7", "0,8 8,0 1,8", "-1,3 4,4 -1,5"]) fails :crossing(_, _)
}

test "polygons may not overlap" {
  expect pieces(["0,0 9,0 0,9", each("1,1 2,1 1,2", "0,0 9,0 0,9", "0,0 2,1 1,2")]) fails :overlap(
    _, _, _,
  )
}
