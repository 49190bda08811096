// Turns positions and points into lines of output.
import ./choice { Choice }
import ./chosen_plots { ChosenPlots, role_in }
import ./numbering { Entry, Numbering }
import ./plan { Plan }
import ./point { Point }
import ./refusal { Refusal }
import ./territory { Territory }
import ./whole { Whole }

// The points that are assigned to the chosen regions.
pub type Catalog {
  pub readonly numbering: Numbering,
  pub readonly names: Frozen<List<Text>>,
  pub readonly choice: Choice,
  pub readonly plan: ProofOnly<Plan>,
}
  claim @numbering.is_of(@plan, @choice)
  claim if @choice is :one(at) { at < @names.size }

pub spec fn Catalog.is_of(self, plan: Plan, names: [Text], choice: Choice) -> Bool {
  identical(@plan, plan) and @names == names and identical(@choice, choice)
}

pub spec fn Catalog.is_region(self, region: Int) -> Bool { @choice is :one(at) and at == region }

pub spec fn Catalog.has(self, point: Point) -> Bool { @plan.has_point(role_in(@choice), point) }

// The point is one of the catalog's, has this position, and is assigned to this region.
pub spec fn Catalog.lists(self, entry: Entry) -> Bool {
  @plan.has_point(role_in(@choice), entry.point)
    and @numbering.numbers(entry.point, entry.position.value())
    and @plan.has_point(:assigned(entry.owner), entry.point)
}

pub fn Catalog.new(territory: Territory) -> Catalog {
  claim if succeeds {
    result.is_of(territory.plan, territory.names, territory.choice)
  }

  Catalog.of_plots(ChosenPlots(territory.plan, territory.choice), territory.names)
}

pub fn Catalog.of_plots(take plots: ChosenPlots, names: Frozen<List<Text>>) -> Catalog {
  proved require if plots.choice is :one(at) { at < names.size }
  claim result.is_of((old plots).plan, names, (old plots).choice)

  Catalog { names, choice: plots.choice, plan: plots.plan, numbering: Numbering(plots) }
}

// The name of a catalog that's of one region.
pub fn Catalog.name(self) -> Str? {
  :one(at) = @choice else return none
  @names[at]
}

pub fn Catalog.line_at(self, position: Whole) -> Text {
  claim succeeds == (1 <= position.value() <= @numbering.total.value())
  claim if succeeds {
    any Catalog.line(_, entry) returned line {
      entry.position.value() == position.value() and line == result
    }
  }

  point = @numbering.point_at(position) else fail Refusal.no_such_position(self, position)
  @line(@entry(position, point))
}

pub fn Catalog.line_of(self, point: Point) -> Text {
  claim succeeds == @plan.has_point(role_in(@choice), point)
  claim if succeeds {
    any Catalog.line(_, entry) returned line {
      entry.point.value() == point.value() and line == result
    }
  }

  @line(@numbering.entry_of(point) else fail Refusal.no_such_point(self, point))
}

pub fn Catalog.entry(self, position: Whole, point: Point) -> Entry {
  proved require @numbering.numbers(point, position.value())
  claim @lists(result) and identical(result.position, position) and identical(result.point, point)

  Entry { position, point, owner: @numbering.owner_of(point) else never }
}

pub fn Catalog.line(self, entry: Entry) -> Text {
  // Whatever the command, a line is only made of an entry that's true.
  proved require @lists(entry)

  name = @names.get(entry.owner) else panic("an edge's region is one of the file's")
  "{entry.position}\t{entry.point}\t{name}"
}
