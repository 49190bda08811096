// What a shapes file holds, and how it's read. README.md describes the format.
import ./grid { Axis, Grid, Spacing }
import ./lines { each_line }
import ./point { Point }
import ./whole { Whole }

pub data Shapes { grid: Grid, regions: List<Region> }

// Each `line` says where something starts in the file, for messages.
pub data Region { name: Text, line: Int, polygons: List<Polygon> }
pub data Polygon { outline: Ring, holes: List<Ring> }
pub data Ring { line: Int, corners: List<Point> }

// Why a file was refused.
pub data Mistake { line: Int, message: Text }

pub Mistake is Shown {
  fn text(self) -> Text { "line {@line}: {@message}" }
}

type Reader {
  line: Int = 0,
  spacing: (Spacing, Spacing)? = none,
  offset: Point? = none,
  regions: List<Region> = [],
  names: Set<Text> = Set(),
  is_in_ring: Bool = false,      // whether a line of corners would continue a polygon or a hole
  commented_start: Int? = none,  // the line of a commented-out ring start since the last keyword
}

pub fn parse(file: [u8]) -> Shapes {
  var reader = Reader {}
  each_line(file, (number, bytes) => {
    reader.line = number
    line = bytes.utf8() else fail reader.mistake("this line isn't UTF-8")
    if is_commented_ring_start(line) { reader.commented_start = number }
    reader.read_line(reader.words_of(line))
  })

  reader.finish()
}

const signs_and_blanks = ascii_set("# \t\u{c}")

// Whether a line is only a comment, and would start a polygon or a hole without its first # signs.
fn is_commented_ring_start(line: Str) -> Bool {
  if not line.trim_start().starts_with("#") { return false }

  match line.trim_chars(signs_and_blanks).cut('#').0.words().list() {
    ["polygon" | "hole"] => true
    ["polygon" | "hole", word, ..] => Point.read(word) is not none
    else => false
  }
}

fn Reader.mistake(self, message: Str) -> Mistake { Mistake { line: @line, message } }

// Returns the words that come before a line's comment.
fn Reader.words_of(self, line: Str) -> List<Str> {
  from line

  (text, comment) = line.cut('#')
  words = text.words().list()
  if comment is not none and words is ["region", name] and text.ends_with(name) {
    fail @mistake("a region's name can't have a #, so put a space before it if it starts a comment")
  }

  words
}

fn Reader.read_line(edit self, words: [Str]) {
  keyword = words.first() else return
  rest = words[1..]
  if keyword.contains(",") { return @continue_ring(words) }

  match keyword {
    "spacing" => @spacing = @read_spacing(rest)
    "offset" => @offset = @read_setting("offset", @offset is not none, rest)
    "region" => @start_region(rest)
    "polygon" => @start_polygon(rest)
    "hole" => @start_hole(rest)
    else =>
      fail @mistake("expected spacing, offset, region, polygon or hole, but found '{keyword}'")
  }

  @is_in_ring = keyword is "polygon" | "hole"
  @commented_start = none
}

fn Reader.read_point(self, word: Str) -> Point {
  Point.read(word)
    else fail @mistake("expected two whole numbers, as in 30,-40, but found '{word}'")
}

fn Reader.read_ring(self, words: [Str]) -> Ring {
  Ring { line: @line, corners: words.map(word => @read_point(word)) }
}

fn Reader.read_setting(self, keyword: Str, is_repeated: Bool, words: [Str]) -> Point {
  if is_repeated { fail @mistake("the {keyword} was already given") }
  [word] = words else fail @mistake("the {keyword} is one pair of numbers, as in '{keyword} 10,10'")
  @read_point(word)
}

fn Reader.read_spacing(self, words: [Str]) -> (Spacing, Spacing) {
  pair = @read_setting("spacing", @spacing is not none, words)
  if Spacing.of(pair.x) is some(x) and Spacing.of(pair.y) is some(y) { return (x, y) }
  fail @mistake("the spacing has to be at least 1 in both directions")
}

fn Reader.start_region(edit self, words: [Str]) {
  [name] = words else fail @mistake("a region needs a name, of one word")
  if name.chars.any(c => c.is_unsafe_to_print()) {
    fail @mistake("a region's name can't have control characters")
  }

  if @names.has(name) { fail @mistake("there's already a region named '{name}'") }
  @names.add(name)
  @regions.push(Region { name, line: @line, polygons: [] })
}

fn Reader.start_polygon(edit self, words: [Str]) {
  outline = @read_ring(words)
  edit region = @regions.last() else fail @mistake("a polygon has to come after a region line")
  region.polygons.push(Polygon { outline, holes: [] })
}

fn Reader.start_hole(edit self, words: [Str]) {
  hole = @read_ring(words)
  edit polygon = @last_polygon() else fail @mistake("a hole has to come after its polygon")
  polygon.holes.push(hole)
}

fn Reader.continue_ring(edit self, words: [Str]) {
  if not @is_in_ring {
    fail @mistake("these corners aren't part of a polygon or a hole")
  }

  more = @read_ring(words).corners
  if @commented_start is some(start) {
    fail @mistake("these corners follow a commented-out polygon or hole, on line {start}")
  }

  edit polygon = @last_polygon() else panic("a ring was started")
  if edit polygon.holes.last() is some(hole) {
    hole.corners.append(more)
  } else {
    polygon.outline.corners.append(more)
  }
}

fn Reader.last_polygon(self) -> edit Polygon? { (try @regions.last()).polygons.last() }

fn Reader.finish(take self) -> Shapes {
  if @regions.is_empty() {
    fail Mistake { line: @line, message: "the file has no regions" }
  }

  if @regions.first_where(region => region.polygons.is_empty()) is some(region) {
    fail Mistake { line: region.line, message: "this region has no polygon" }
  }

  spacing = @spacing else (Whole(1), Whole(1))
  offset = @offset else Point(0, 0)
  grid = Grid {
    x: Axis { spacing: spacing.0, offset: offset.x },
    y: Axis { spacing: spacing.1, offset: offset.y },
  }

  Shapes { grid, regions: @regions }
}
