import big
import random
import ./model
import ./shapes { Mistake, parse }

fn counts(interior: Int, boundary: Int, assigned: Int) -> Counts {
  Counts { interior: Whole(interior), boundary: Whole(boundary), assigned: Whole(assigned) }
}

fn count_file(file: Str) -> List<Counts> { count_regions(Plan(parse(file))) }

test "a square with a hole" {
  expect count_file("region a\npolygon 0,0 4,0 4,4 0,4\nhole 1,1 3,1 3,3 1,3")
    == [counts(0, 24, 24)]
}

test "a shared border goes to the first region, right to its ends" {
  (left, right) = ("polygon 0,0 2,0 2,2 0,2", "polygon 2,0 4,0 4,2 2,2")
  (first, second) = each((left, right), (right, left))
  expect count_file("region a\n{first}\nregion b\n{second}") == [counts(1, 8, 9), counts(1, 8, 6)]
}

test "a seam between two polygons of one region is interior" {
  expect count_file("region a\npolygon 0,0 2,0 2,2 0,2\npolygon 2,0 4,0 4,2 2,2")
    == [counts(3, 12, 15)]
}

test "a spike with no width holds no points" {
  expect count_file("region a\npolygon 0,0 2,0 9,0 2,0 2,2 0,2") == [counts(1, 8, 9)]
}

test "the counts are those of visiting every point" (seed: Int) {
  scene = model.random_scene(seed)
  members = scene.members()
  expected = List.filled_by(
    scene.region_count(),
    region => counts(
      members.count(member => member.interior_of == some(region)),
      members.count(member => member.interior_of is none and member.touches.has(region)),
      members.count(member => member.owner == region),
    ),
  )
  expect (scene.file(), count_file(scene.file())) == (scene.file(), expected)
}

// Pick's theorem: twice the area is 2 * interior + boundary - 2. The triangle is stretched and
// moved along with its grid, which changes no count.
test "huge triangles obey Pick's theorem" (seed: Int) {
  var rng = random.new(seed)
  size = rng.between(1, 40)
  n = List.filled_by(8, _ => big.Integer.from_signed_bytes(rng.bytes(size)))
  (step_x, step_y) = (n[4].abs().add_int(1), n[5].abs().add_int(1))
  double_area = n[0].mul(n[3]).sub(n[1].mul(n[2])).abs()
  if double_area.is_zero() { return }

  corners =
    [0, 2].map(i => "{n[i].mul(step_x).add(n[6])},{n[i + 1].mul(step_y).add(n[7])}").join(" ")
  file =
    "spacing {step_x},{step_y}\noffset {n[6]},{n[7]}\nregion a\npolygon {n[6]},{n[7]} {corners}"
  [found] = count_file(file) else panic("one region")
  boundary = n[0].magnitude.gcd(n[1].magnitude)
    .add(n[2].magnitude.gcd(n[3].magnitude))
    .add(n[0].sub(n[2]).magnitude.gcd(n[1].sub(n[3]).magnitude))
    .to_integer()
  expect found.boundary.to_big() == boundary
  expect found.interior.to_big().mul_int(2) == double_area.sub(boundary).add_int(2)
}

// Ehrhart's theorem: if the corners are grid points, each count is a quadratic in the factor that
// the shapes are enlarged by. So three small scenes give the counts of a huge one.
test "a huge scene's counts follow from those of small ones" (seed: Int, digits: u8) {
  scene = model.Scene { ..model.random_scene(seed), spacing: model.Spot { x: 1, y: 1 } }

  power = Size(Int(digits) % 50 + 3)
  found = [0, 1, 2, power].map(zeros => count_file(scene.file("0".repeat(zeros)))
    .flat_map(own => [own.interior.to_big(), own.boundary.to_big(), own.assigned.to_big()]))

  // Lagrange's formula for the factors 1, 10 and 100, multiplied by 8,910.
  factor = big.Integer.from_int(10).pow(power)
  (a, b, c) = (factor.add_int(-1), factor.add_int(-10), factor.add_int(-100))
  for at, huge in found[3] {
    expect huge.mul_int(8910)
      == found[0][at]
        .mul(b)
        .mul(c)
        .mul_int(10)
        .sub(found[1][at].mul(a).mul(c).mul_int(11))
        .add(found[2][at].mul(a).mul(b))
  }
}

// Counting starts before the whole file has been checked.
test "a flawed scene is refused, wherever its flaw is" (seed: Int) {
  _ = model.grow_scene(seed, (scene, is_valid) => {
    if not is_valid { expect count_file(scene.file()) fails Mistake { .. } }
  })
}
