import random
import ./census
import ./model
import ./plan { Plan }
import ./shapes

const square = "polygon 0,0 9,0 9,9 0,9"

// The lines start at line 2.
fn verdict(lines: [Str]) -> Text {
  parsed = shapes.parse("region a\n" + lines.join("\n"))
  _ = census.count_regions(Plan(parsed)) catch mistake { return "{mistake}" }
  "accepted"
}

test "rings may touch, at a point or along an edge" {
  expect verdict([square, "hole 0,4 3,3 3,5"]) == "accepted"
  expect verdict([square, "hole 0,0 3,0 0,3", "hole 3,0 3,3 0,3"]) == "accepted"
  expect verdict([square, "region b", "polygon 9,2 12,2 9,20"]) == "accepted"
  expect verdict(["polygon 0,0 4,0 2,2 6,2 4,0 8,0 4,9"]) == "accepted"
}

test "a hole may hold an island" {
  expect verdict([square, "hole 1,1 8,1 8,8 1,8", "polygon 2,2 7,2 2,7", "hole 3,3 4,3 3,4"])
    == "accepted"
}

test "a ring has to enclose something" {
  expect verdict(["polygon {each("", "1,1", "1,1 2,2", "0,0 1,1 5,5")}"])
    == "line 2: this polygon encloses no area"
  expect verdict([square, "hole 1,1 2,2 1,1"]) == "line 3: this hole encloses no area"
}

test "a ring may not cross itself" {
  expect verdict(["polygon 0,0 4,4 4,0 0,4"])
    == "line 2: this polygon crosses itself, where the edge from 0,0 to 4,4 meets the edge from 0,4 to 4,0"
  expect verdict(["polygon 0,0 2,2 4,4 4,0 2,2 0,4"])
    == "line 2: this polygon crosses itself, near 2,2"
  expect verdict(["polygon 0,0 4,0 0,4 0,0 4,0 0,4"])
    == "line 2: this polygon crosses itself, near 0,0"
}

test "a twisted hole doesn't add area outside its polygon" {
  expect verdict([square, "hole 5,2 9,4 10,5 10,3 9,4 5,6"])
    == "line 3: this hole crosses itself, near 9,4"
}

test "a hole has to be in its own polygon, and clear of the other holes" {
  misplaced = "line 2: a hole of this polygon is outside it or overlaps another hole, near"
  expect verdict([square, "hole 20,0 21,0 20,1"]) == "{misplaced} 20,0"
  expect verdict([square, "hole 1,1 8,1 1,8", "hole 2,2 3,2 2,3"]) == "{misplaced} 2,2"
  expect verdict(["polygon 20,0 21,0 20,1", "hole 1,1 2,1 1,2", square]) == "{misplaced} 1,1"
  expect verdict([square, "hole 5,5 12,5 5,6"])
    == "line 2: a hole of this polygon crosses its outline or another hole, where the edge from 9,0 to 9,9 meets the edge from 5,5 to 12,5"
}

test "holes have to leave some of their polygon, even if an island fills them" {
  expect verdict([
    square,
    "hole 0,9 9,9 9,0 0,0",
    each("", "region b"),
    each(square, "polygon 1,1 2,1 1,2"),
  ]) == "line 2: this polygon's holes leave none of its area"
}

test "misplaced holes are reported as such, even if their area is the polygon's" {
  misplaced = "line 2: a hole of this polygon is outside it or overlaps another hole, near"
  expect verdict([square, "hole 20,0 29,0 29,9 20,9"]) == "{misplaced} 20,0"
  expect verdict([square, "hole 0,0 9,0 9,9", "hole 0,0 9,0 9,9"]) == "{misplaced} 0,0"
  expect verdict([square, "hole 0,0 9,0 9,9 0,9", "hole 1,1 2,1 1,2"]) == "{misplaced} 1,1"
  expect verdict([square, "hole 0,0 9,0 9,9 0,9", "hole 20,0 21,0 20,1"]) == "{misplaced} 20,0"
}

test "polygons may not overlap, in one region or in two" {
  expect verdict([square, each("", "region b"), "polygon 1,1 2,1 1,2"])
    == "line 4: this polygon overlaps the one on line 2, near 1,1"
  expect verdict([square, "polygon 5,12 12,5 12,12"])
    == "line 2: this polygon's edge from 0,9 to 9,9 crosses the edge from 5,12 to 12,5 of the polygon on line 3"
}

fn is_accepted(file: Str) -> Bool {
  _ = census.count_regions(Plan(shapes.parse(file))) catch _ { return false }
  true
}

test "it refuses exactly what the model does" (seed: Int) {
  _ = model.grow_scene(seed, (scene, is_valid) => {
    expect (scene.file(), is_accepted(scene.file())) == (scene.file(), is_valid)
  })
}

// With so few places for corners, nearly every ring has a spike, a repeat or a shared edge.
fn small_ring(corners: [Int]) -> List<model.Spot> {
  corners.map(n => model.Spot { x: n / 3, y: n % 3 })
}

fn expect_model_verdict(all_shapes: [model.Shape]) {
  unit = model.Spot { x: 1, y: 1 }
  scene = model.Scene { spacing: unit, offset: unit, shapes: all_shapes }
  expect (scene.file(), is_accepted(scene.file())) == (scene.file(), scene.is_valid())
}

test "every ring of four corners on nine points gets the model's verdict" {
  for n in 0..9 * 9 * 9 * 9 {
    outline = small_ring([n % 9, n / 9 % 9, n / 81 % 9, n / 729])
    expect_model_verdict([model.Shape { region: 0, outline, holes: [] }])
  }
}

test "every two triangles on nine points get the model's verdict" {
  var triangles = List<List<model.Spot>>()
  for c in 0..9 {
    for b in 0..c {
      for a in 0..b { triangles.push(small_ring([a, b, c])) }
    }
  }

  is_hole = each(false, true)
  for first in triangles {
    for second in triangles {
      shape = model.Shape { region: 0, outline: first, holes: [] }
      if is_hole {
        expect_model_verdict([model.Shape { ..shape, holes: [second] }])
      } else {
        expect_model_verdict([shape, model.Shape { region: 1, outline: second, holes: [] }])
      }
    }
  }
}

test "enlarging a scene doesn't change its verdict" (seed: Int, digits: u8) {
  _ = model.grow_scene(seed, (scene, is_valid) => {
    file = scene.file("0".repeat(Int(digits) % 50))
    expect (file, is_accepted(file)) == (file, is_valid)
  })
}

// Cuts a ring of three corners in two, from one of them to the middle of the opposite side.
fn halves(ring: [model.Spot], at: Int) -> List<List<model.Spot>> {
  (a, b, c) = (ring[at], ring[(at + 1) % 3], ring[(at + 2) % 3])
  if (b.x + c.x) % 2 != 0 or (b.y + c.y) % 2 != 0 { return [copy ring] }
  middle = model.Spot { x: (b.x + c.x) / 2, y: (b.y + c.y) / 2 }
  [[a, b, middle], [a, c, middle]]
}

// Random rings hardly ever fill a polygon between them, so these are cut from it.
test "a polygon that's cut up into holes is accepted just if a piece is left" (
  seed: Int,
  digits: u8,
) {
  var rng = random.new(seed)
  outline = [(-8, -8), (8, -8), (-8, 8)].map(((x, y)) => model.Spot { x, y })
  var pieces: List<List<model.Spot>> = [outline]
  for _ in 0..rng.below(8) {
    pieces.append(halves(pieces.swap_remove(rng.below(pieces.size)), rng.below(3)))
  }

  rng.shuffle(edit pieces)
  islands = pieces[1..rng.between(1, pieces.size)].map(piece => model.Shape {
    region: 0,
    outline: piece,
    holes: [],
  })

  unit = model.Spot { x: 1, y: 1 }
  for kept in [0, 1] {
    field = model.Shape { region: 0, outline, holes: pieces[kept..] }
    scene = model.Scene { spacing: unit, offset: unit, shapes: islands + [field] }
    file = scene.file("0".repeat(Int(digits) % 50))
    expect (file, is_accepted(file), scene.is_valid()) == (file, kept > 0, kept > 0)
  }
}
