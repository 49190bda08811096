// Draws samples from a catalog's points, less any that are skipped.
import io
import ./catalog { Catalog }
import ./numbering { Entry, has_enough_points, has_one_position, has_room, owner_decides }
import ./point { Point, same_spot }
import ./refusal { Refusal }
import ./urn { Urn }
import ./whole { Count, Whole }

pub type Pool {
  pub readonly catalog: Catalog,
  skipped: Set<Point> = Set(),  // the points that a sample passes over
}
  claim every point in @skipped { @catalog.numbering.has(point) }

pub spec fn Pool.skips(self, point: Point) -> Bool {
  any listed in @skipped { listed.value() == point.value() }
}

proof fn skips_by_value(pool: Pool, point: Point) {
  claim pool.skips(point) == pool.skipped.has(point)

  prove every listed in pool.skipped { (listed == point) == (listed.value() == point.value()) } by {
    same_spot(listed, point)
  }
}

pub fn Pool.new(take catalog: Catalog) -> Pool {
  claim identical(result.catalog, old catalog) and every point: Point { not result.skips(point) }

  Pool { catalog }
}

// A point that isn't one of the catalog's, or that's already skipped, changes nothing.
pub fn Pool.skip(edit self, point: Point, owner: Size) {
  proved require @catalog.plan.has_point(:assigned(owner), point)
  claim identical(@catalog, old @catalog)
  claim every other: Point {
    @skips(other)
      == ((old self).skips(other) or (other.value() == point.value() and @catalog.has(other)))
  }

  // A point only counts once, however often it's listed.
  claim @skipped.size
    == old @skipped.size + Int(@catalog.has(point) and not (old self).skips(point))

  proof skips_by_value(self, point)
  proof owner_decides(@catalog.numbering, @catalog.plan, @catalog.choice, point, owner)
  if @catalog.choice.has(owner) { @skipped.add(point) }
}

pub spec fn Pool.unskipped(self) -> Int { @catalog.numbering.total.value() - @skipped.size }

// How many points a sample can draw.
pub fn Pool.available(self) -> Count {
  claim result.value() == @unskipped()

  proof has_room(@catalog.numbering, @skipped)
  @catalog.numbering.total.sub(Whole(@skipped.size))
}

// Passes on each line as it's drawn, so a smaller sample is the start of a larger one.
pub fn Pool.sample(self, size: Whole, seed: u64, emit: fn(Str) fails io.Error) {
  require size.sign() >= 0

  // It gives exactly as many points as were asked for, or none if there aren't that many.
  claim (fails Refusal) == (size.value() > @unskipped())
  claim if succeeds { Pool.give.calls.size == size.value() }
  claim if fails Refusal { Pool.give.calls.size == 0 }

  // It only stops partway if a line couldn't be written.
  claim if fails io.Error { Pool.give failed _ }

  // No skipped point is given.
  claim before Pool.give(_, entry, _) { not @skips(entry.point) }

  // No point is given twice.
  claim before Pool.give(_, entry, _) {
    every Pool.give(_, earlier, _) returned _ { earlier.point.value() != entry.point.value() }
  }

  if @available().is_below(size) { fail Refusal.too_few_points(@catalog, size, @available()) }

  var urn = Urn(@catalog.numbering.total, seed, @positions_to_leave_out(size)), given = Whole(0)
  spec var passed = urn.removed
  while given.is_below(size) {
    // Each position that's out of the urn was given, or is a skipped point's. So some are left.
    invariant urn.removed.size == given.value() + passed.size
      and identical(urn.total, @catalog.numbering.total)
    invariant @catalog.numbering.numbers_only(@skipped, passed)
      and every position in passed { urn.removed.has(position) }
    invariant Pool.give.calls.size == given.value() <= size.value()
    invariant every Pool.give(_, earlier, _) returned _ {
      urn.removed.has(earlier.position)
        and @catalog.numbering.numbers(earlier.point, earlier.position.value())
    }

    proof has_enough_points(@catalog.numbering, @skipped, passed)
    position = urn.draw()
    point = @catalog.numbering.point_at(position) else never
    proof has_one_position(@catalog.numbering, point, position)
    proof skips_by_value(self, point)
    if @skipped.has(point) {
      spec passed.add(position)
      continue
    }

    @give(@catalog.entry(position, point), emit)
    given = given.next()
  }
}

// Finding one point takes as long as numbering up to about this many columns.
const columns_per_lookup = 8

// A sample can pass over skipped points as it meets them, or number them first and leave them out
// of the urn. The lines are the same either way. With a new seed, it meets about the same part of
// them as it draws of the available ones, which is usually too few to be worth numbering their
// columns.
fn Pool.positions_to_leave_out(self, size: Whole) -> Set<Whole> {
  claim @catalog.numbering.numbers_only(@skipped, result)

  columns = Set.of(@skipped.map(point => point.x)).size
  met = size.mul(Whole(@skipped.size)).floor_div(@available().next())
  if met.is_at_most(Whole(columns / columns_per_lookup)) { return Set() }

  @catalog.numbering.positions_of(@skipped)
}

// The claims on `sample` count these calls, so it mustn't call `emit` in any other way.
fn Pool.give(self, entry: Entry, emit: fn(Str) fails io.Error) {
  proved require @catalog.lists(entry)

  emit(@catalog.line(entry))
}
