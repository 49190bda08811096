import big
import random
import ./model
import ./plots { Survey }
import ./shapes { parse }

fn number(file: Str, choice: Choice = :whole_file) -> Numbering {
  Numbering(ChosenPlots(Plan(parse(file)), choice))
}

test "positions follow the model's list of points, and no other point has one" (
  seed: Int,
  picks: [u8; 3],
  pick_count: u8,
) {
  scene = model.random_scene(seed)
  regions: List<Size> = picks[..Int(pick_count) % 4].map(n => Size(Int(n) % scene.region_count()))
  choice: Choice = match regions {
    [] => :whole_file
    [region] => :one(region)
    else => :several(Set.of(regions))
  }

  numbering = number(scene.file(), choice)
  members = scene.members().filter(member => regions.is_empty() or regions.has(Size(member.owner)))
  expect_members(numbering, members)
}

fn expect_members(numbering: Numbering, members: [model.Member]) {
  expect numbering.total == Whole(members.size)
  expect numbering.point_at(Whole(0)) is none
  expect numbering.point_at(Whole(members.size + 1)) is none
  for at, member in members {
    expect numbering.point_at(Whole(at + 1)) == Point(member.spot.x, member.spot.y)
  }

  every_other = List.filled_by(members.size / 2, at => members[2 * at + 1].spot)
  expect numbering.positions_of(Set.of(every_other.map(spot => Point(spot.x, spot.y))))
    == Set.of(List.filled_by(every_other.size, at => Whole(2 * at + 2)))

  for x in -14..=14 {
    for y in -14..=14 {
      found = members.find_where(member => member.spot == model.Spot { x, y })
      entry = found.map(at => Entry {
        position: Whole(at + 1),
        point: Point(x, y),
        owner: Size(members[at].owner),
      })

      expect numbering.entry_of(Point(x, y)) == entry
      expect numbering.owner_of(Point(x, y)) == entry?.owner
    }
  }
}

test "many points get their owners at once, as far as the first that has none" (seed: Int) {
  var rng = random.new(seed), file = ""
  for lane in 0..50 {
    file += "region r{lane}\n" + lot(lane, rng.below(10), rng.between(20, 30))
  }

  numbering = number(file)

  lanes = List.filled_by(rng.below(200), _ => Size(rng.below(50)))
  var points = lanes.map(lane => Point(rng.between(10, 20), 9 * lane + rng.between(0, 5)))
  expect numbering.owners_of(points) == lanes

  at = rng.between(0, points.size)
  points.insert(at, [Point(15, 7), Point(-1, 0), Point(99, 0)][rng.below(3)])
  expect numbering.owners_of(points) == lanes[..at]
}

test "a region that the grid misses has no positions" {
  numbering = number("spacing 10,10\nregion a\npolygon 1,1 9,1 1,9")
  expect numbering.total == Whole(0)
  expect numbering.point_at(Whole(1)) is none
  expect numbering.entry_of(Point(0, 0)) is none
}

// Column x of this triangle has the rows 0 to x, so x * (x + 1) / 2 points come before it.
test "the positions in a huge triangle follow its formula" (seed: Int) {
  var rng = random.new(seed)
  side = big.Integer.from_int(10).pow(50)
  numbering = number("region a\npolygon 0,0 {side},0 {side},{side}")
  x = Whole.from_big(big.Nat.from_bytes(rng.bytes(rng.between(0, 20))).to_integer())
  y = [Whole(0), x.floor_div(Whole(3)), x][rng.below(3)]
  position = x.mul(x.next()).floor_div(Whole(2)).add(y).next()

  expect numbering.entry_of(Point { x, y })?.position == position
  expect numbering.point_at(position) == Point { x, y }
}

// Enlarging the shapes adds countless points, but each old one keeps its owner and its place in the
// order.
test "a huge scene agrees with the small one that it was enlarged from" (seed: Int, digits: u8) {
  every_point = model.Spot { x: 1, y: 1 }
  scene = model.Scene { ..model.random_scene(seed), spacing: every_point }
  zeros = "0".repeat(Int(digits) % 50)
  numbering = number(scene.file(zeros))

  var previous = Whole(0)
  for at, member in scene.members() {
    point = Point.read("{member.spot.x}{zeros},{member.spot.y}{zeros}") else panic("not a point")
    expect numbering.owner_of(point) == some(Size(member.owner))
    if at % 16 != 0 { continue }

    position = numbering.entry_of(point)?.position else panic("{point} has no position")
    expect previous.is_below(position)
    expect numbering.point_at(position) == point
    previous = position
  }
}

// A slip here would give the right answers, but slowly or with far more memory.
test "sections are short, and don't list long plots over and over" {
  long_count = each(0, 100)
  var file = "region a\n"
  for i in 0..long_count {
    file += "polygon 0,{9 * i + 9} 5000,{9 * i + 9} 0,{9 * i + 15}\n"
  }

  for i in 0..500 { file += "polygon {9 * i},0 {9 * i + 5},0 {9 * i},5\n" }

  var survey = Survey(Plan(parse(file))), plot_count = 0
  while not survey.is_done() { plot_count += survey.advance().size }

  sizes = number(file).stages.map(stage => stage.section.plots.size)
  expect sizes.sum() <= 3 * plot_count
  expect sizes.all(size => size <= 16 + 6 * long_count)
}

// A rectangle from one x to another. Those in different lanes don't touch.
fn lot(lane: Int, from: Int, to: Int) -> Text {
  (bottom, top) = (9 * lane, 9 * lane + 5)
  "polygon {from},{bottom} {to},{bottom} {to},{top} {from},{top}\n"
}

fn Numbering.plots_read_at(self, column: Int) -> Int {
  (@stage_at(Whole(column)) else panic("no section has this column")).section.plots.size
}

test "a lookup doesn't read the small lots that ended far to its left" {
  var file = "region a\n" + lot(0, 0, 1_000_000)
  for lane in 1..=300 { file += lot(lane, 0, 10) }
  expect number(file).plots_read_at(500_000) <= 22
}

// A rectangle has at most three plots in a column. Their ends come from few places, so that many
// start or end at once.
test "a lookup reads about as many plots as its own column has" (seed: Int) {
  var rng = random.new(seed)
  places = List.filled_by(rng.between(1, 30), _ => rng.below(200))
  spans = List.filled_by(rng.between(1, 100), _ => {
    (a, b) = (places[rng.below(places.size)], places[rng.below(places.size)])
    (min(a, b), max(a, b) + 1)
  })

  var file = "region a\n" + lot(-1, 0, 200)
  for lane, (from, to) in spans { file += lot(lane, from, to) }
  numbering = number(file)
  for column in 0..=200 {
    rectangles = 1 + spans.count(((from, to)) => from <= column <= to)
    expect numbering.plots_read_at(column) <= 2 * 3 * rectangles + 8
  }

  // That isn't bought by listing each of a rectangle's nine plots over and over.
  expect numbering.stages.sum(stage => stage.section.plots.size) <= 4 * 9 * (spans.size + 1)
}

// Lots of any height stand on both sides of an upright road, and any of them may be listed first.
fn village(edit rng: random.Rng) -> model.Scene {
  width = rng.between(1, 4)
  var boxes: List<(Int, Int, Int, Int)> = [(0, -12, width, 12)]
  for (left, right) in [(-rng.between(1, 3), 0), (width, width + rng.between(1, 3))] {
    var bottom = -12
    while bottom < 12 {
      top = min(bottom + rng.between(1, 3), 12)
      if rng.chance(0.8) { boxes.push((left, bottom, right, top)) }
      bottom = top
    }
  }

  rng.shuffle(edit boxes)
  shapes = List.filled_by(boxes.size, at => {
    (a, b, c, d) = boxes[at]
    outline = [(a, b), (c, b), (c, d), (a, d)].map(((x, y)) => model.Spot { x, y })
    model.Shape { region: at % 3, outline, holes: [] }
  })

  spacing = model.Spot { x: rng.between(1, 2), y: rng.between(1, 2) }
  model.Scene { spacing, offset: model.Spot { x: 0, y: 0 }, shapes }
}

test "a column that's crowded with corners follows the model too" (seed: Int) {
  var rng = random.new(seed)
  scene = village(edit rng)
  (plots, members) = (ChosenPlots(Plan(parse(scene.file())), :whole_file), scene.members())
  file = Numbering(plots)
  expect file.stages.any(
    stage => stage.section.columns.is_single() and stage.section.plots.size > 8
  )
  expect_members(file, members)
  for at, own in plots.by_region(Size(scene.region_count())) {
    expect_members(Numbering(own), members.filter(member => member.owner == at))
  }
}
