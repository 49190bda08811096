// Answers questions about positions in the words that the user sees.
import io
import ./choice { Choice, read_choice }
import ./chosen_plots { ChosenPlots, role_in }
import ./numbering { Numbering, has_enough_points, has_one_position, has_room, owner_decides }
import ./plan { Plan, has_exactly_one_region }
import ./point { Point, same_spot }
import ./refusal { Refusal }
import ./shapes { Shapes }
import ./skip_list { Skip }
import ./urn { Urn }
import ./whole { Count, Whole, equal_by_value }

// The points that are assigned to the chosen regions.
pub type Catalog {
  pub readonly numbering: Numbering,
  pub readonly names: Frozen<List<Text>>,
  pub readonly choice: Choice,
  skipped: Set<Point> = Set(),  // the points that a sample passes over
  plan: ProofOnly<Plan>,
}
  claim @numbering.is_of(@plan, @choice)
  claim if @choice is :one(at) { at < @names.size }
  claim every point in @skipped { @numbering.has(point) }

// What one line of output says.
data Entry { position: Whole, point: Point, owner: Size }

// The point is one of the catalog's, has this position, and is assigned to this region.
spec fn Catalog.lists(self, entry: Entry) -> Bool {
  @plan.has_point(role_in(@choice), entry.point)
    and @numbering.numbers(entry.point, entry.position.value())
    and @plan.has_point(:assigned(entry.owner), entry.point)
}

spec fn Catalog.is_of(self, plan: Plan, region: Int) -> Bool {
  identical(@plan, plan) and @is_region(region)
}

pub spec fn Catalog.is_region(self, region: Int) -> Bool { @choice is :one(at) and at == region }

spec fn Catalog.has(self, point: Point) -> Bool { @plan.has_point(role_in(@choice), point) }

spec fn Catalog.skips(self, point: Point) -> Bool {
  any listed in @skipped { listed.value() == point.value() }
}

proof fn skips_by_value(catalog: Catalog, point: Point) {
  claim catalog.skips(point) == catalog.skipped.has(point)

  prove every listed in catalog.skipped {
    (listed == point) == (listed.value() == point.value())
  } by {
    same_spot(listed, point)
  }
}

pub fn Catalog.new(shapes: Shapes, region_option: Text?) -> Catalog {
  // It's of these shapes, and of the regions that the option names.
  claim if succeeds {
    if Plan(shapes) returns plan { identical(result.plan, plan) }
  }

  claim if succeeds { result.names == shapes.regions.map(region => region.name) }
  claim if succeeds { result.choice.follows(region_option, result.names) }

  names = shapes.regions.map(region => region.name)
  choice = read_choice(region_option, names)
  plan = Plan(shapes)
  Catalog {
    numbering: Numbering(ChosenPlots(plan, choice)),
    names: Frozen.of(names),
    choice,
    plan: proof_only(plan),
  }
}

// Like `new`, but a sample passes over the points of a skip list.
pub fn Catalog.skipping(shapes: Shapes, region_option: Text?, list: [u8]) -> Catalog {
  claim if succeeds {
    if Plan(shapes) returns plan { identical(result.plan, plan) }
  }

  claim if succeeds { result.names == shapes.regions.map(region => region.name) }
  claim if succeeds { result.choice.follows(region_option, result.names) }

  claim if succeeds and list.size == 0 { result.skipped.size == 0 }
  claim if succeeds and list.size > 0 {
    any Catalog.read_skips(_, bytes) returned listed { bytes == list and result.skips_just(listed) }
  }

  // The whole file only has to be numbered if there's a list to check against it.
  if list.is_empty() { return Catalog(shapes, region_option) }

  names = Frozen.of(shapes.regions.map(region => region.name))
  choice = read_choice(region_option, names)
  if choice is :whole_file {
    var file = Catalog(shapes, none)
    file.skip_all(file.read_skips(list))
    return file
  }

  plan = Plan(shapes)
  plots = ChosenPlots(plan, :whole_file)
  (own, of_file) = (Numbering(plots.narrowed_to(choice)), Numbering(plots))
  file = Catalog { numbering: of_file, names, choice: :whole_file, plan: proof_only(plan) }
  var chosen = Catalog { numbering: own, names, choice, plan: proof_only(plan) }
  chosen.skip_all(file.read_skips(list))
  chosen
}

// Returns each region's catalog, with the points of a skip list skipped.
pub fn regions_skipping(shapes: Shapes, list: [u8]) -> List<Catalog> {
  claim if succeeds {
    result.size == shapes.regions.size and every at, own in result { own.is_region(at) }
  }

  claim if succeeds {
    if Plan(shapes) returns plan {
      every own in result { identical(own.plan, plan) }
    }
  }

  claim if succeeds {
    every own in result { own.names == shapes.regions.map(region => region.name) }
  }

  claim if succeeds {
    any Catalog.read_skips(_, bytes) returned listed {
      bytes == list and every own in result { own.skips_just(listed) }
    }
  }

  var (file, regions) = file_and_regions(shapes)
  skip_in_owners(edit regions, file.read_skips(list), file.plan)
  regions
}

// Whether this is the whole file's catalog and those are its regions', with nothing skipped yet.
spec fn Catalog.is_split_into(self, regions: [Catalog]) -> Bool {
  @choice is :whole_file and @skipped.size == 0 and every at, own in regions {
    own.is_of(@plan, at) and own.names == @names and own.skipped.size == 0
  }
}

// Returns the whole file's catalog and each region's, in little more time than one takes.
fn file_and_regions(shapes: Shapes) -> (Catalog, List<Catalog>) {
  claim if succeeds {
    if Plan(shapes) returns plan { identical(result.0.plan, plan) }
  }

  claim if succeeds {
    result.1.size == shapes.regions.size and result.0.is_split_into(result.1)
  }

  claim if succeeds { result.0.names == shapes.regions.map(region => region.name) }

  names = Frozen.of(shapes.regions.map(region => region.name))
  plan = Plan(shapes)
  plots = ChosenPlots(plan, :whole_file)
  by_region = plots.by_region(names.size).map(own => Numbering(own))
  file = Numbering(plots)
  var regions = List<Catalog>()
  for at, own in take by_region {
    invariant regions.size == at and every i, done in regions {
      done.is_of(plan, i) and done.names == names and done.skipped.size == 0
    }

    regions.push(Catalog { numbering: own, names, choice: :one(at), plan: proof_only(plan) })
  }

  (Catalog { numbering: file, names, choice: :whole_file, plan: proof_only(plan) }, regions)
}

// The name of a catalog that's of one region.
pub fn Catalog.name(self) -> Str? {
  :one(at) = @choice else return none
  @names[at]
}

fn Catalog.read_skips(self, list: [u8]) -> List<Skip> {
  claim if succeeds {
    every skip in result { @plan.has_point(:assigned(skip.owner), skip.point) }
  }

  skip_list.parse(list, @names, points => @numbering.owners_of(points))
}

// A point that isn't one of the catalog's, or that's already skipped, changes nothing.
fn Catalog.skip(edit self, point: Point, owner: Size) {
  proved require @plan.has_point(:assigned(owner), point)
  claim identical(@plan, old @plan) and identical(@choice, old @choice) and @names == old @names
  claim every other: Point {
    @skips(other) == ((old self).skips(other) or (other.value() == point.value() and @has(other)))
  }

  // A point only counts once, however often it's listed.
  claim @skipped.size == old @skipped.size + Int(@has(point) and not (old self).skips(point))

  proof skips_by_value(self, point)
  proof owner_decides(@numbering, @plan, @choice, point, owner)
  if @choice.has(owner) { @skipped.add(point) }
}

spec fn is_listed(point: Point, skips: [Skip]) -> Bool {
  any skip in skips { skip.point.value() == point.value() }
}

// Whether it skips just those of its own points that are listed.
spec fn Catalog.skips_just(self, skips: [Skip]) -> Bool {
  every point: Point { @skips(point) == (@has(point) and is_listed(point, skips)) }
}

fn Catalog.skip_all(edit self, skips: [Skip]) {
  proved require @skipped.size == 0
  proved require every skip in skips { @plan.has_point(:assigned(skip.owner), skip.point) }
  claim identical(@plan, old @plan) and identical(@choice, old @choice) and @names == old @names
  claim @skips_just(skips)

  for skip in skips { @skip(skip.point, skip.owner) }
}

// Does what `skip_all` would for each region, but only looks for a point in its owner.
fn skip_in_owners(edit regions: List<Catalog>, skips: [Skip], plan: ProofOnly<Plan>) {
  proved require every at, own in regions { own.is_of(plan, at) and own.skipped.size == 0 }
  proved require every skip in skips { plan.has_point(:assigned(skip.owner), skip.point) }
  claim regions.size == old regions.size
  claim every at, own in regions { own.names == (old regions)[at].names }
  claim every at, own in regions { own.is_of(plan, at) and own.skips_just(skips) }

  for done, skip in skips {
    invariant every at, own in regions { own.is_of(plan, at) and own.skips_just(skips[..done]) }

    edit owner = regions.get(skip.owner) else panic("an edge's region is one of the file's")
    owner.skip(skip.point, skip.owner)
    prove every at, own in regions { own.skips_just(skips[..done + 1]) } by {
      has_exactly_one_region(
        plan,
        plan.grid.column(skip.point),
        plan.grid.row(skip.point),
        skip.owner,
        at,
      )
    }
  }
}

pub spec fn Catalog.unskipped(self) -> Int { @numbering.total.value() - @skipped.size }

// How many points a sample can draw.
pub fn Catalog.available(self) -> Count {
  claim result.value() == @unskipped()

  proof has_room(@numbering, @skipped)
  @numbering.total.sub(Whole(@skipped.size))
}

pub fn Catalog.line_at(self, position: Whole) -> Text {
  claim succeeds == (1 <= position.value() <= @numbering.total.value())
  claim if succeeds {
    any Catalog.line(_, entry) returned line {
      entry.position.value() == position.value() and line == result
    }
  }

  point = @numbering.point_at(position) else fail Refusal.no_such_position(self, position)
  @line(@entry(position, point))
}

pub fn Catalog.line_of(self, point: Point) -> Text {
  claim succeeds == @plan.has_point(role_in(@choice), point)
  claim if succeeds {
    any Catalog.line(_, entry) returned line {
      entry.point.value() == point.value() and line == result
    }
  }

  position = @numbering.position_of(point) else fail Refusal.no_such_point(self, point)
  @line(@entry(position, point))
}

// Passes on each line as it's drawn, so a smaller sample is the start of a larger one.
pub fn Catalog.sample(self, size: Whole, seed: u64, emit: fn(Str) fails io.Error) {
  require size.sign() >= 0

  // It gives exactly as many points as were asked for, or none if there aren't that many.
  claim (fails Refusal) == (size.value() > @unskipped())
  claim if succeeds { Catalog.give.calls.size == size.value() }
  claim if fails Refusal { Catalog.give.calls.size == 0 }

  // It only stops partway if a line couldn't be written.
  claim if fails io.Error { Catalog.give failed _ }

  // No skipped point is given.
  claim before Catalog.give(_, entry, _) { not @skips(entry.point) }

  // No point is given twice.
  claim before Catalog.give(_, entry, _) {
    every Catalog.give(_, earlier, _) returned _ { earlier.point.value() != entry.point.value() }
  }

  if @available().is_below(size) { fail Refusal.too_few_points(self, size, @available()) }

  var urn = Urn(@numbering.total, seed, @positions_to_leave_out(size)), given = Whole(0)
  spec var passed = urn.removed
  while given.is_below(size) {
    // Each position that's out of the urn was given, or is a skipped point's. So some are left.
    invariant urn.removed.size == given.value() + passed.size
      and identical(urn.total, @numbering.total)
    invariant @numbering.numbers_only(@skipped, passed)
      and every position in passed { urn.removed.has(position) }
    invariant Catalog.give.calls.size == given.value() <= size.value()
    invariant every Catalog.give(_, earlier, _) returned _ {
      urn.removed.has(earlier.position)
        and @numbering.numbers(earlier.point, earlier.position.value())
    }

    proof has_enough_points(@numbering, @skipped, passed)
    position = urn.draw()
    point = @numbering.point_at(position) else never
    proof has_one_position(@numbering, point, position)
    proof skips_by_value(self, point)
    if @skipped.has(point) {
      spec passed.add(position)
      continue
    }

    @give(@entry(position, point), emit)
    given = given.next()
  }
}

// Finding one point takes as long as numbering up to about this many columns.
const columns_per_lookup = 8

// A sample meets about the same part of the skipped points as it draws of the available ones.
// That's usually too few to be worth numbering their columns first. The lines are the same either
// way.
fn Catalog.positions_to_leave_out(self, size: Whole) -> Set<Whole> {
  claim @numbering.numbers_only(@skipped, result)

  columns = Set.of(@skipped.map(point => point.x)).size
  met = size.mul(Whole(@skipped.size)).floor_div(@available().next())
  if met.is_at_most(Whole(columns / columns_per_lookup)) { return Set() }

  @numbering.positions_of(@skipped)
}

// The claims on `sample` count these calls, so it mustn't call `emit` in any other way.
fn Catalog.give(self, entry: Entry, emit: fn(Str) fails io.Error) {
  proved require @lists(entry)

  emit(@line(entry))
}

fn Catalog.entry(self, position: Whole, point: Point) -> Entry {
  proved require @numbering.numbers(point, position.value())
  claim @lists(result) and identical(result.position, position) and identical(result.point, point)

  Entry { position, point, owner: @numbering.owner_of(point) else never }
}

fn Catalog.line(self, entry: Entry) -> Text {
  // Whatever the command, a line is only made of an entry that's true.
  proved require @lists(entry)

  name = @names.get(entry.owner) else panic("an edge's region is one of the file's")
  "{entry.position}\t{entry.point}\t{name}"
}
