// A slow and obvious version of the rules, for small shapes. It looks at every grid point and its
// surroundings, and shares no code with the program.
import random

pub data Spot { x: Int, y: Int }
pub data Shape { region: Int, outline: List<Spot>, holes: List<List<Spot>> }
pub data Scene { spacing: Spot, offset: Spot, shapes: List<Shape> }

// A grid point that's in or on some region.
pub data Member { spot: Spot, interior_of: Int?, touches: List<Int>, owner: Int }

// Corners are at most this far from 0,0 along each axis.
const reach = 12

// A probe is a spot very near a whole one, so its coordinates are scaled up by this much.
const scale = 100_000_000

fn turn(a: Spot, b: Spot, c: Spot) -> Int {
  ((b.x - a.x) * (c.y - a.y) - (b.y - a.y) * (c.x - a.x)).sign()
}

fn sides(ring: [Spot]) -> List<(Spot, Spot)> {
  List.filled_by(ring.size, i => (ring[i], ring[(i + 1) % ring.size]))
}

fn Scene.rings(self) -> List<List<Spot>> {
  @shapes.flat_map(shape => shape.holes + [shape.outline])
}

// Returns a probe in each of the areas that meet at a spot. No probe is on an edge.
fn probes(spot: Spot, edges: [(Spot, Spot)]) -> List<Spot> {
  var directions = Set.of([(1, 0)])
  for (a, b) in edges {
    if a != b and turn(a, b, spot) == 0 {
      directions.extend([(b.x - a.x, b.y - a.y), (a.x - b.x, a.y - b.y)])
    }
  }

  directions.map(((x, y)) => Spot {
    x: spot.x * scale + x * 10_000 - y,
    y: spot.y * scale + y * 10_000 + x,
  })
}

// How many times a ring goes counterclockwise around a probe.
fn winding(ring: [Spot], probe: Spot) -> Int {
  var turns = 0
  for (a, b) in sides(ring) {
    side = (b.x - a.x) * (probe.y - a.y * scale) - (b.y - a.y) * (probe.x - a.x * scale)
    if a.y * scale <= probe.y < b.y * scale and side > 0 { turns += 1 }
    if b.y * scale <= probe.y < a.y * scale and side < 0 { turns -= 1 }
  }

  turns
}

fn Shape.covers(self, probe: Spot) -> Bool {
  winding(@outline, probe) != 0 and @holes.all(hole => winding(hole, probe) == 0)
}

pub fn Scene.is_valid(self) -> Bool {
  edges = @rings().flat_map(ring => sides(ring))
  for (a, b) in edges {
    if edges.any(
      ((c, d)) => turn(a, b, c) * turn(a, b, d) < 0 and turn(c, d, a) * turn(c, d, b) < 0
    ) {
      return false
    }
  }

  // No edges cross, so every area has a corner.
  near_corners = Set.of(edges.map(edge => edge.0)).keys().flat_map(corner => probes(corner, edges))
  for ring in @rings() {
    windings = Set.of(near_corners.map(probe => winding(ring, probe)))
    if windings != Set.of([0, 1]) and windings != Set.of([0, -1]) { return false }
  }

  if not @shapes.all(shape => near_corners.any(probe => shape.covers(probe))) { return false }

  near_corners.all(probe => {
    @shapes.count(shape => shape.covers(probe)) <= 1 and @shapes.all(shape => {
      shape.holes.count(hole => winding(hole, probe) != 0) <= winding(shape.outline, probe).abs()
    })
  })
}

// Returns the members by x and then by y.
pub fn Scene.members(self) -> List<Member> {
  edges = @rings().flat_map(ring => sides(ring))
  var members = List<Member>()
  for x in -reach..=reach {
    for y in -reach..=reach {
      if (x - @offset.x) % @spacing.x != 0 or (y - @offset.y) % @spacing.y != 0 { continue }

      spot = Spot { x, y }
      around =
        probes(spot, edges).map(probe => @shapes.first_where(shape => shape.covers(probe))?.region)
      touches = around.filter_map(region => region)
      owner = touches.min() else continue
      interior_of = if around.all(region => region == some(owner)) { some(owner) } else { none }
      members.push(Member { spot, interior_of, touches, owner })
    }
  }

  members
}

pub fn Scene.region_count(self) -> Int { (@shapes.map(shape => shape.region).max() else -1) + 1 }

// The scene as a shapes file, in which the regions are named r0, r1 and so on. `zeros` is
// put after each corner's coordinates, to enlarge the shapes but not the grid.
pub fn Scene.file(self, zeros: Str = "") -> Text {
  var file = "spacing {@spacing.x},{@spacing.y}\noffset {@offset.x},{@offset.y}\n"
  for region in 0..@region_count() {
    file += "region r{region}\n"
    for shape in @shapes.filter(each_shape => each_shape.region == region) {
      file += "polygon {corner_words(shape.outline, zeros)}\n"
      for hole in shape.holes { file += "hole {corner_words(hole, zeros)}\n" }
    }
  }

  file
}

fn corner_words(ring: [Spot], zeros: Str) -> Text {
  ring.map(spot => "{spot.x}{zeros},{spot.y}{zeros}").join(" ")
}

pub fn random_scene(seed: Int) -> Scene {
  grow_scene(seed, (_, _) => {})
}

// Builds a valid scene by trying to add one random ring after another, and shows `on_try` each
// attempt. Corners come from few places, so rings often touch and share edges.
pub fn grow_scene(seed: Int, on_try: fn(Scene, Bool)) -> Scene {
  var rng = random.new(seed)
  step = rng.between(1, 4)
  var scene = Scene {
    spacing: Spot { x: rng.between(1, 3), y: rng.between(1, 3) },
    offset: Spot { x: rng.between(-20, 20), y: rng.between(-20, 20) },
    shapes: [],
  }

  var tries = 0
  while tries < 30 or scene.shapes.is_empty() {
    tries += 1
    var attempt = scene
    ring = random_ring(edit rng, step, scene.rings().flat_map(corners => corners))
    if attempt.shapes.size > 0 and rng.chance(0.5) {
      attempt.shapes[rng.below(scene.shapes.size)].holes.push(ring)
    } else {
      attempt.shapes.push(Shape {
        region: rng.below(scene.region_count() + 1),
        outline: ring,
        holes: [],
      })
    }

    is_valid = attempt.is_valid()
    on_try(attempt, is_valid)
    if is_valid { scene = attempt }
  }

  scene
}

fn random_ring(edit rng: random.Rng, step: Int, used: [Spot]) -> List<Spot> {
  if used.is_empty() and rng.chance(0.4) {
    return [(-9, -12), (12, -12), (12, 6), (-9, 12)].map(((x, y)) => Spot { x, y })
  }

  var ring = List<Spot>()
  for _ in 0..if rng.chance(0.6) { 3 } else { rng.between(4, 6) } {
    (x, y) = (rng.between(-3, 3) * step, rng.between(-3, 3) * step)
    ring.push(if rng.chance(0.4) and rng.choice(used) is some(spot) { spot } else { Spot { x, y } })
  }

  ring
}

// Each region's share of a sample, given out one point at a time.
pub fn shares(available: [Int], size: Int, minimum: Int) -> List<Int> {
  var given = available.map(count => min(count, minimum))
  while given.sum() < size {
    var best = 0
    for at, count in available {
      if count * (2 * given[best] + 1) > available[best] * (2 * given[at] + 1) { best = at }
    }

    given[best] += 1
  }

  given
}
