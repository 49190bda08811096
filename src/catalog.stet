// Answers questions about positions in the words that the user sees.
import ./numbering { Numbering }
import ./plan { Plan }
import ./point { Point }
import ./shapes { Shapes }
import ./urn { Urn }
import ./whole { Whole }

// Why a question has no answer.
pub data Refusal { message: Text }

// The points of one region, or of the whole file if `region` is none.
pub type Catalog { numbering: Numbering, names: List<Text>, region: Size? }

pub fn Catalog.new(shapes: Shapes, region_name: Text?) -> Catalog {
  names = shapes.regions.map(region => region.name)
  var region: Size? = none
  if region_name is some(name) {
    region = names.find(name) else fail Refusal { message: "there's no region named '{name}'" }
  }

  Catalog { numbering: Numbering(Plan(shapes), region), names, region }
}

pub fn Catalog.line_at(self, position: Whole) -> Text {
  point = @numbering.point_at(position) else fail Refusal {
    message: "there's no position {position}: they start at 1, and {@size_phrase()}",
  }

  @line(position, point)
}

pub fn Catalog.line_of(self, point: Point) -> Text {
  position = @numbering.position_of(point) else {
    scope = if @region is some(at) { "region '{@names[at]}'" } else { "any region" }
    fail Refusal { message: "{point} isn't a grid point that's assigned to {scope}" }
  }

  @line(position, point)
}

// Passes on each line as it's drawn, so a smaller sample is the start of a larger one.
pub fn Catalog.sample(self, size: Whole, seed: u64, emit: fn(Str)) {
  if @numbering.total.is_below(size) {
    fail Refusal { message: "can't draw {size} without repeats: {@size_phrase()}" }
  }

  var urn = Urn(@numbering.total, seed)
  while Whole(urn.drawn.size).is_below(size) { emit(@line_at(urn.draw())) }
}

fn Catalog.line(self, position: Whole, point: Point) -> Text {
  owner = @numbering.owner_of(point) else panic("a point with a position has an owner")
  "{position}\t{point}\t{@names[owner]}"
}

fn Catalog.size_phrase(self) -> Text {
  noun = if @numbering.total == Whole(1) { "point" } else { "points" }
  scope = if @region is some(at) { "region '{@names[at]}'" } else { "the file" }
  "{scope} has {@numbering.total} {noun}"
}
