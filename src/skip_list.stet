// Reads a list of points that a sample has to pass over. README.md describes the format.
import ./lines { each_line }
import ./point { Point }

// A listed point, and the region that it's assigned to.
pub data Skip { point: Point, owner: Size }

pub data WrongLine { line: Int, message: Text }

pub WrongLine is Shown {
  fn text(self) -> Text { "skip list line {@line}: {@message}" }
}

const separators = ascii_set(" \t")

// `owners_of` gives each point's region, and stops at the first point that has none. The first
// wrong line is reported, whatever is wrong with it.
pub fn parse(file: [u8], names: [Text], owners_of: fn([Point]) -> List<Size>) -> List<Skip> {
  claim if succeeds {
    owners_of(result.map(skip => skip.point)) == result.map(skip => skip.owner)
  }

  known = Set.of(names)
  var points = List<Point>(), lines = List<Int>(), unreadable: WrongLine? = none
  each_line(file, (line, bytes) => {
    invariant lines.size == points.size

    points.push(point_on(line, bytes, known) else return)
    lines.push(line)
  }) catch wrong {
    unreadable = wrong
  }

  owners = owners_of(points)
  if points.get(owners.size) is some(point) {
    fail WrongLine {
      line: lines[owners.size],
      message: "{point} isn't a grid point that's assigned to any region",
    }
  }

  if unreadable is some(wrong) { fail wrong }
  List.filled_by(points.size, at => Skip { point: points[at], owner: owners[at] })
}

// Returns none if the line is blank, or only a comment.
fn point_on(line: Int, bytes: [u8], names: Set<Text>) -> Point? {
  text = bytes.utf8() else fail WrongLine { line, message: "this line isn't UTF-8" }
  fields = text.cut('#').0.trim().split_in(separators).filter(field => not field.is_empty())
  word = match fields {
    [] => return none
    [field] | [_, field, _] | [_, field, _, _, _] => field
    else => fail WrongLine { line, message: "expected 1, 3 or 5 fields, but found {fields.size}" }
  }

  point = Point.read(word) else fail WrongLine {
    line,
    message: "expected two whole numbers, as in 30,-40, but found '{word}'",
  }

  // Any other comma may be a second point, as when two lines were run together.
  for at, field in fields {
    is_point = fields.size == 1 or at == 1
    if field.has(',') and not is_point and not (at == 2 and names.has(field)) {
      fail WrongLine {
        line,
        message: "only the point and a region's name may have a comma, but found '{field}'",
      }
    }
  }

  point
}
