import random
import ./whole { Whole }

fn axis(spacing: Int, offset: Int) -> Axis {
  Axis { spacing: Whole(spacing), offset: Whole(offset) }
}

fn ring(line: Int, corners: [(Int, Int)]) -> Ring {
  Ring { line, corners: corners.map(((x, y)) => Point(x, y)) }
}

fn refusal(text: [u8]) -> Text {
  _ = parse(text) catch e { return "{e}" }
  "accepted"
}

test "every part of the format" {
  shapes = parse("""
    # A comment
    spacing 2,3
    region été  # another
      polygon 0,0 9,0
        9,9

        0,9
      hole 1,1 2,1
        1,2
      polygon -5,+5 -6,5 -6,6
    offset -1,7
    """)
  expect shapes.grid == Grid { x: axis(2, -1), y: axis(3, 7) }
  expect shapes.regions == [
    Region {
      name: "été",
      line: 3,
      polygons: [
        Polygon {
          outline: ring(4, [(0, 0), (9, 0), (9, 9), (0, 9)]),
          holes: [ring(8, [(1, 1), (2, 1), (1, 2)])],
        },
        Polygon { outline: ring(10, [(-5, 5), (-6, 5), (-6, 6)]), holes: [] },
      ],
    },
  ]
}

test "the grid is every whole point, unless the file says otherwise" {
  expect parse("region a\npolygon 0,0 1,0 0,1").grid == Grid { x: axis(1, 0), y: axis(1, 0) }
}

test "a file from Windows" {
  expect parse("\u{feff}region a\r\npolygon\t0,0 1,0 0,1\r\n")
    == parse("region a\npolygon 0,0 1,0 0,1")
}

table Ending | text: Str {
  lf         | "\n"
  cr         | "\r"
  cr_lf      | "\r\n"
}

table Line    | text: Str {
  blank       | ""
  spaces      | " \t"
  comment     | "# note"
  polygon     | "polygon 0,0 9,0 0,9"
  hole        | "hole 1,1 2,1 1,2 # pond"
  corners     | "3,3#fence"
  some_region | "region b # last"
}

// The shapes hold their line numbers, so those are compared too.
test "a file means the same whichever line endings it has" (lines: List<(Line, Ending)>) {
  start: Text = "region a\npolygon 0,0 9,0 0,9\n"
  var plain = copy start, mixed = copy start
  for (line, ending) in lines {
    plain += "{line.text}\n"
    mixed += line.text

    // A line feed right after a carriage return would join it, and not end a line of its own.
    mixed += if ending is :lf and mixed.ends_with("\r") { "\r\n" } else { ending.text }
  }

  for last_line in ["", "polygon 0,0 1,0 0,1", "circle"] {
    expect refusal(mixed + last_line) == refusal(plain + last_line)
    if refusal(plain + last_line) == "accepted" {
      expect parse(mixed + last_line) == parse(plain + last_line)
    }
  }
}

test "a region gets the whole name that was written, or its line is refused" (
  first: u8,
  more: List<u8>,
) {
  pieces = ["a", "1", "é", ",", "-", "\u{a0}", "region", "#"]
  name =
    pieces[Int(first) % (pieces.size - 1)] + more.map(n => pieces[Int(n) % pieces.size]).join("")
  for ending in ["", " ", " #1", "\t# a#b", " # {name}"] {
    file = "\n region\t{name}{ending}\npolygon 0,0 1,0 0,1"
    if name.contains("#") {
      expect parse(file) fails Mistake { line: 2, .. }
    } else {
      expect parse(file).regions.map(region => region.name) == [name]
    }
  }
}

test "a # starts a comment straight after anything but a region's name" {
  expect parse(
    "#a\nspacing 2,3#b\noffset 1,1#c\nregion a\npolygon#d\n0,0 9,0#e\n0,9\nhole 1,1 2,1 1,2#"
  ) == parse("\nspacing 2,3\noffset 1,1\nregion a\npolygon\n0,0 9,0\n0,9\nhole 1,1 2,1 1,2")
  expect refusal(each("region#a", "region #a", "region a b#c"))
    == "line 1: a region needs a name, of one word"
}

test "each mistake is reported with its line" {
  expect refusal("") == "line 1: the file has no regions"
  expect refusal("\ncircle 1")
    == "line 2: expected spacing, offset, region, polygon or hole, but found 'circle'"
  expect refusal("spacing {each("0,1", "1,0", "-1,1")}")
    == "line 1: the spacing has to be at least 1 in both directions"
  expect refusal("spacing 1 1")
    == "line 1: the spacing is one pair of numbers, as in 'spacing 10,10'"
  expect refusal("offset 1,1\noffset 1,1") == "line 2: the offset was already given"
  expect refusal(['\n', 0xff]) == "line 2: this line isn't UTF-8"
  expect refusal("region a b") == "line 1: a region needs a name, of one word"
  expect refusal("region a\u{1b}") == "line 1: a region's name can't have control characters"
  expect refusal("region a\nregion a") == "line 2: there's already a region named 'a'"
  expect refusal("region a\nregion b\npolygon 0,0 1,0 0,1") == "line 1: this region has no polygon"
  expect refusal("polygon 0,0") == "line 1: a polygon has to come after a region line"
  expect refusal("region a\npolygon\nregion b\nhole")
    == "line 4: a hole has to come after its polygon"
  expect refusal("region a\npolygon\nregion b\n1,1")
    == "line 4: these corners aren't part of a polygon or a hole"
}

test "a corner is two whole numbers" {
  word = each("1", "1,", ",1", "1,2,3", "1.5,2")
  expect refusal("region a\npolygon {word}")
    == "line 2: expected two whole numbers, as in 30,-40, but found '{word}'"
}

// The shapes without their line numbers.
fn rings_of(file: Str) -> List<List<Point>> {
  parse(file).regions.flat_map(region => region.polygons).flat_map(polygon => {
    [polygon.outline.corners] + polygon.holes.map(hole => hole.corners)
  })
}

test "commenting out a ring's start never gives its corners to another ring" (seed: Int) {
  var rng = random.new(seed)
  signs = ["#", "# ", "##", " #\t", "# # ", "\u{c}#\u{c}"]
  notes = ["", "", " ", " # pond", "#pond", " # hole 1,1"]
  asides = ["", "#", "# hole in the fence", "# holes 1,1", "# a hole", "# hole 1,5m", "# 7,7 8,8"]

  var lines: List<Text> = ["region a", "polygon 0,0"], kept: List<List<Point>> = [[Point(0, 0)]]
  var first_stray: Int? = none
  for number in 1..=rng.between(1, 4) {
    is_kept = rng.chance(0.5)
    var corners = List<Point>()
    for at in 0..rng.between(1, 3) {
      if rng.chance(0.5) { lines.push(asides[rng.below(asides.size)]) }

      more = List.filled_by(rng.between(min(at, 1), 2), i => Point(-number, 2 * at + i))
      keyword = if at > 0 { "" } else if rng.chance(0.5) { "polygon" } else { "hole" }
      is_hidden = not is_kept and (at == 0 or rng.chance(0.6))
      sign = if is_hidden { signs[rng.below(signs.size)] } else { "" }
      words = more.map(corner => " {corner}").join("")
      lines.push("{sign}{keyword}{words}{notes[rng.below(notes.size)]}")

      corners.append(more)
      if not is_kept and not is_hidden { first_stray = first_stray else lines.size }
    }

    if is_kept { kept.push(corners) }
  }

  file = lines.join("\n")
  if first_stray is some(line) {
    expect refusal(file).starts_with("line {line}: these corners follow a commented-out")
  } else {
    expect rings_of(file) == kept
  }
}
