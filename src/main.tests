// These tests run the real main on a simulated machine.
import big
import random
import sha256
import server/scenarios { CommandResult, run_command, start_command, write_file }
import ./model
import ./recipe

const farm = """
  spacing 10,10

  region west
  polygon 0,0 40,0 40,40 0,40
  hole 5,5 25,5 25,25 5,25

  region east
  polygon 40,0 80,0 40,40
  """

const coast = """
  spacing 10,10
  offset 0,0
  region west
  polygon 0,0 40,0 40,40 0,40
  region east
  polygon 40,0 70,0 70,40 40,40
  region isle
  polygon 100,0 110,0 100,10
  region rock
  polygon 81,1 84,1 81,4
  """

const districts = """
  region west
  polygon 0,0 2,0 2,2 0,2
  region east
  polygon 2,0 4,0 4,2 2,2
  region north
  polygon 0,2 4,2 4,3 0,3
  """

const square = "polygon 0,0 4,0 4,4 0,4"
const count_header = "region\tinterior\tboundary\tassigned"
const share_header = "region\tavailable\tshare"

fn with_tool(scene: fn()) {
  scenarios.run(
    main,
    autostart: false,
    files: [("farm", farm), ("coast", coast), ("map", districts)],
    scene,
  )
}

fn printed(lines: [Str]) -> CommandResult { CommandResult { stdout: lines.join("\n") + "\n" } }

fn refused(message: Str, exit_code: u8 = 1) -> CommandResult {
  CommandResult { exit_code, stderr: "gridpoints: {message}\n" }
}

test "count" with scenarios {
  expected = printed([count_header, "west\t5\t16\t21", "east\t3\t12\t10", "all regions\t-\t-\t31"])
  with_tool(() => {
    expect run_command("count farm") == expected
    expect run_command("count -", input: farm) == expected
  })
}

test "point" with scenarios {
  with_tool(() => {
    expect run_command("point farm 1 31 21")
      == printed(["1\t0,0\twest", "31\t80,0\teast", "21\t40,40\twest"])
    expect run_command("point farm 1 --region east") == printed(["1\t50,0\teast"])
    expect run_command("point farm 1 32")
      == refused("there's no position 32: they start at 1, and the file has 31 points")
    expect run_command("point farm -1 -r east")
      == refused("there's no position -1: they start at 1, and region 'east' has 10 points")
    expect run_command("point farm 1 -r north") == refused("there's no region named 'north'")
  })
}

test "position" with scenarios {
  with_tool(() => {
    expect run_command("position farm 40,40 50,0") == printed(["21\t40,40\twest", "22\t50,0\teast"])
    expect run_command("position farm 50,0 -r east") == printed(["1\t50,0\teast"])
    expect run_command("position farm 40,40 -r east")
      == refused("40,40 isn't a grid point that's assigned to region 'east'")
    for point in ["10,10", "1,1", "-10,0"] {
      expect run_command("position farm {point}")
        == refused("{point} isn't a grid point that's assigned to any region")
    }
  })
}

test "a sample of every point is a shuffle of them all" (seed: u64, is_east: Bool) with scenarios {
  (option, total) = if is_east { ("-r east", 10) } else { ("", 31) }
  positions = List.filled_by(total, i => "{i + 1}").join(" ")
  with_tool(() => {
    sample = run_command("sample farm {total} --seed {seed} {option}").stdout
    expect sample.lines().sorted()
      == run_command("point farm {positions} {option}").stdout.lines().sorted()
    expect run_command("sample farm 3 --seed {seed} {option}") == printed(sample.lines()[..3])
  })
}

fn point_of(member: model.Member) -> Text { "{member.spot.x},{member.spot.y}" }

// Each member's line, if these are the ones that are numbered.
fn lines_of(members: [model.Member]) -> List<Text> {
  List.filled_by(members.size, at => "{at + 1}\t{point_of(members[at])}\tr{members[at].owner}")
}

// Asks the file `scene` for every member, by its position and by its point.
fn expect_lookups(members: [model.Member], option: Str) {
  if members.is_empty() { return }

  positions = List.filled_by(members.size, at => "{at + 1}").join(" ")
  points = members.map(member => point_of(member)).join(" ")
  expect run_command("point scene {positions} {option}") == printed(lines_of(members))
  expect run_command("position scene {points} {option}") == printed(lines_of(members))
}

fn expected_table(scene: model.Scene, members: [model.Member]) -> CommandResult {
  var lines: List<Text> = [count_header]
  for region in 0..scene.region_count() {
    interior = members.count(member => member.interior_of == some(region))
    touched = members.count(member => member.touches.has(region))
    assigned = members.count(member => member.owner == region)
    lines.push("r{region}\t{interior}\t{touched - interior}\t{assigned}")
  }

  lines.push("all regions\t-\t-\t{members.size}")
  printed(lines)
}

// The proofs start at a file's edges and stop at numbers. This goes from text to text.
test "every command prints what the model says" (seed: Int, choice: u8?) with scenarios {
  scene = model.random_scene(seed)
  region = choice.map(n => Int(n) % scene.region_count())
  option = if region is some(at) { "-r r{at}" } else { "" }
  all_members = scene.members()
  members = all_members.filter(member => region is none or region == some(member.owner))

  with_tool(() => {
    write_file("scene", scene.file())
    expect run_command("count scene") == expected_table(scene, all_members)
    expect run_command("sample scene {members.size} -s 1 {option}").stdout
        .lines()
        .sorted()
        .join("\n")
      == lines_of(members).sorted().join("\n")
    for command in ["point", "sample -s 1"] {
      expect run_command("{command} scene {members.size + 1} {option}")
        is CommandResult { exit_code: 1, stdout: "", .. }
    }

    expect_lookups(members, option)
  })
}

test "no command answers for a flawed file, even about a region that's sound" with scenarios {
  arguments =
    each("count -", "point - 1 -r west", "position - 0,0 -r west", "sample - 1 -s 1 -r west")
  with_tool(() => {
    expect run_command(arguments, input: "{farm}\npolygon 71,1 72,1 71,2")
      == refused("line 9: this polygon overlaps the one on line 8, near 71,1")
  })
}

test "a sample can be drawn again from the seed that it reports" with scenarios {
  command = each("sample", "stratify")
  with_tool(() => {
    first = run_command("{command} farm 20")
    option = first.stderr.trim().trim_prefix("gridpoints: using ")
    expect run_command("{command} farm 20 {option}") == CommandResult { stdout: first.stdout }
    expect run_command("{command} farm 20").stdout != first.stdout
  })
}

fn wedge(zeros: Size) -> Text {
  leg = "1" + "0".repeat(zeros)
  "region a\npolygon 0,0 {leg},0 0,{leg}"
}

// Teams draw their samples again for audits. So if this test or the next fails, mend the program,
// and never the expected lines.
test "a seed gives the lines that it always has" with scenarios {
  readme_farm = """
    spacing 10,10
    region west
    polygon 0,0 40000000,0 40000000,40000000 0,40000000
    hole 5,5 25,5 25,25 5,25
    region east
    polygon 40000000,0 80000000,0 40000000,40000000
    """
  with_tool(() => {
    expect run_command("sample - 3 --region east --seed 7", input: readme_farm) == printed([
      "3261205149275\t49214310,13110090\teast",
      "6143133363411\t60728950,10945810\teast",
      "3614570215831\t50384370,3596600\teast",
    ])
    expect run_command("sample - 3 --region east --seed 18446744073709551615", input: readme_farm)
      == printed([
        "915540978953\t42358380,24063180\teast",
        "106478796846\t40267090,34421230\teast",
        "1927674873503\t45150830,13493230\teast",
      ])
    expect run_command("sample - 3 --seed 4294967303", input: readme_farm) == printed([
      "19389312949704\t49633260,19958560\teast",
      "7811191287195\t19527970,13344010\twest",
      "7082427135920\t17706060,13653170\twest",
    ])

    // These have more than 2^64 points, and more than 2^128.
    expect run_command("sample - 3 -s 12345678901234567890", input: wedge(zeros: 10)) == printed([
      "1920233664592413710\t193903290,7237970824\ta",
      "39157647497762255970\t5343316091,3917041973\ta",
      "41333230634945671204\t5836643331,2844093987\ta",
    ])
    expect run_command("sample - 2 -s 12345678901234567890", input: wedge(zeros: 20)) == printed([
      "4067215540919138625180686362588917781491\t56807767849279625939,23284441358879158442\ta",
      "3187921401575693234444287952547122328674\t39799026612116864117,59067122843868127342\ta",
    ])
  })
}

// The draw uses another bit after each power of two, and another word after each 64 bits.
test "every seed draws the recipe's positions, from any number of points" (
  seed: u64,
  power: u8,
  extra: u8,
) with scenarios {
  powers = [0, 1, 4, 32, 63, 64, 65, 127, 128, Int(power)]
  with_tool(() => {
    for bits in powers {
      for more in [0, 1, extra] {
        total = big.Nat.from_u64(1).shl(bits).add(big.Nat.from_u64(more))
        size = min(total.to_u64() else 20, 20)

        // The points of this file are in one row, so each one's x is its position.
        row = "spacing 1,2\nregion a\npolygon 1,0 {total},0 {total},1 0,1"
        lines = recipe.positions(total, seed, Int(size)).map(at => "{at}\t{at},0\ta")
        expect run_command("sample - {size} -s {seed}", input: row) == printed(lines)
      }
    }
  })
}

test "the smallest and largest samples" with scenarios {
  with_tool(() => {
    expect run_command("sample farm 0 -s 1") == CommandResult {}
    expect run_command("sample farm 32 -s 1")
      == refused("can't draw 32 without repeats: the file has 31 points")
    expect run_command("sample farm -1")
      == refused("SIZE: can't be negative (see --help)", exit_code: 2)
  })
}

test "a wrong command line ends with 2" with scenarios {
  arguments =
    each("", "count", "point farm", "point farm 1.5", "position farm", "position farm 1 2")
  with_tool(() => {
    expect run_command(arguments) is CommandResult { exit_code: 2, stdout: "", .. }
  })
}

test "a repeated option is refused in any spelling, before the file is read" with scenarios {
  (command, short, long, earlier, other) = each(
    ("point missing 1", "-r", "--region", "1", "2"),
    ("position missing 0,0", "-r", "--region", "1", "2"),
    ("sample missing 3", "-r", "--region", "1", "2"),
    ("sample missing 3", "-s", "--seed", "1", "2"),
    ("stratify missing 3", "-s", "--seed", "1", "2"),
    ("sample farm 3 -s 1", "-r", "--region", "west", "east"),
    ("sample farm 3", "-s", "--seed", "1", "2"),
  )
  later = each(earlier, other)
  spellings: List<Text> = ["{short} ", "{short}", "{long} ", "{long}="]
  with_tool(() => {
    for first in spellings {
      for second in spellings {
        expect run_command("{command} {first}{earlier} {second}{later}")
          == refused("{long} was given twice (see --help)", exit_code: 2)
      }
    }
  })
}

test "a file that can't be used" with scenarios {
  with_tool(() => {
    expect run_command("count x") == refused("\"x\": no such file or folder", exit_code: 2)
    expect run_command("count -", input: "region")
      == refused("line 1: a region needs a name, of one word")
    expect run_command("count -", input: "{farm}\npolygon 1,1 2,1 1,2")
      == refused("line 9: this polygon overlaps the one on line 4, near 1,1")
  })
}

test "a lone carriage return ends a line and its comment" with scenarios {
  with_tool(() => {
    expect run_command("count -", input: "region a\n{square} # field\rhole 1,1 3,1 3,3 1,3\n")
      == printed([count_header, "a\t0\t24\t24", "all regions\t-\t-\t24"])
    expect run_command("count -", input: "region a\r\n{square}\r\r# note\ncircle\r")
      == refused("line 5: expected spacing, offset, region, polygon or hole, but found 'circle'")
  })
}

test "a # doesn't cut a region's name short" with scenarios {
  with_tool(() => {
    expect run_command("count -", input: "spacing 1,1\nregion plot#1\n{square}\n") == refused(
      "line 2: a region's name can't have a #, so put a space before it if it starts a comment"
    )
  })
}

test "no command answers if a polygon's holes leave none of it" with scenarios {
  arguments =
    each("count -", "point - 1", "position - 10,0", "sample - 1", "allocate - 1", "stratify - 1")
  holes = each("hole 0,0 4,0 4,4 0,4", "hole 0,0 4,0 4,4\nhole 0,0 4,4 0,4")
  with_tool(() => {
    expect run_command(arguments, input: "region a\npolygon 10,0 14,0 14,4\n{square}\n{holes}\n")
      == refused("line 3: this polygon's holes leave none of its area")
  })
}

test "any area that holes leave is enough, even with no grid point in it" with scenarios {
  input = """
    spacing 10,10#metres
    region plot #1
    polygon 0,0 40,0 40,40 0,40#fence
    hole 0,0 40,0 40,39 39,40 0,40
    region tiny
    polygon 41,1 44,1 41,4
    hole 41,1 43,1 41,3
    """
  with_tool(() => {
    expect run_command("count -", input: input)
      == printed([count_header, "plot\t0\t1\t1", "tiny\t0\t0\t0", "all regions\t-\t-\t1"])
  })
}

test "a damaged file is counted or refused" (position: u16, new_byte: u8?) {
  var input = copy farm.bytes
  index = Int(position) % input.size
  if new_byte is some(byte) { input[index] = byte } else { input.truncate(index) }
  _ = census.count_regions(Plan(shapes.parse(input))) catch Mistake { .. } { return }
}

test "a reader that goes away ends the tool with 141" with scenarios {
  with_tool(() => {
    process = start_command("count farm")
    process.close_output()
    expect process.wait_for_exit(1m) == 141
  })
}

test "allocate" with scenarios {
  with_tool(() => {
    expect run_command("allocate coast 5") == printed([
      share_header,
      "west\t25\t3",
      "east\t15\t1",
      "isle\t3\t1",
      "rock\t0\t0",
      "all regions\t43\t5",
    ])
    expect run_command("allocate coast 0 --min 0").stdout.ends_with("all regions\t43\t0\n")
    expect run_command("allocate coast 43 --min 1{"0".repeat(50)}")
      == run_command("allocate coast 43")
  })
}

test "a huge size is shared out exactly" with scenarios {
  (e20, e27, e39) = ("0".repeat(20), "0".repeat(27), "0".repeat(39))
  input = """
    region a
    polygon 1,1 1{e20},1 1{e20},1{e20} 1,1{e20}
    region b
    polygon 1{e20},1 4{e20},1 4{e20},1{e20} 1{e20},1{e20}
    region c
    polygon -5,0 -4,0 -5,1
    """
  with_tool(() => {
    expect run_command("allocate - 100{e27}2 --min 0", input: input) == printed([
      share_header,
      "a\t1{e39}0\t25{e27}1",
      "b\t3{e39}0\t75{e27}1",
      "c\t3\t0",
      "all regions\t4{e39}3\t100{e27}2",
    ])
  })
}

test "a size that can't be shared out is refused, with the total that it misses" with scenarios {
  command = each("allocate", "stratify -s 7")
  with_tool(() => {
    expect run_command("{command} coast 10 --min 4")
      == refused("can't share out only 10: the starting shares add up to 11")
    expect run_command("{command} coast 44")
      == refused("can't share out 44: the available points add up to 43")
  })
}

test "a wrong option for sharing out ends with 2" with scenarios {
  command = each("allocate", "stratify -s 7")
  with_tool(() => {
    for arguments in ["-1", "5 --min -1", "5 --min 1 --min 1", "5 --region west", "5 -r west"] {
      expect run_command("{command} coast {arguments}")
        is CommandResult { exit_code: 2, stdout: "", .. }
    }
  })
}

const first_wave = "20\t30,40\twest\t25\t3\n11\t20,0\twest\t25\t3\n12\t20,10\twest\t25\t3\n"
  + "10\t60,40\teast\t15\t2\n14\t70,30\teast\t15\t2\n3\t110,0\tisle\t3\t1\n"

test "stratify, however its seed is spelled" with scenarios {
  seed = each("--seed 7", "-s 007")
  with_tool(() => {
    expect run_command("stratify coast 6 {seed}") == CommandResult { stdout: first_wave }
    expect run_command("stratify coast 0 --min 0 {seed}") == CommandResult {}
  })
}

test "a sample of a region passes over its own skipped points, and no others" with scenarios {
  with_tool(() => {
    expect run_command("sample coast 3 -r east -s 7 --skip -", input: "40,0\n50,20\n")
      == printed(["11\t70,0\teast", "7\t60,10\teast", "1\t50,0\teast"])
    expect run_command("sample coast 15 -r east -s 7 --skip -", input: "40,0\n50,20\n050,20")
      == refused(
        "can't draw 15 without repeats: region 'east' has 15 points, and the skip list leaves 14"
      )
    for input in ["", "# none yet", "1 40,0 east"] {
      expect run_command("sample coast 15 -r east -s 7 --skip -", input: input)
        == run_command("sample coast 15 -r east -s 7")
    }
  })
}

test "a wrong line of a skip list comes after the shapes, and before the size" with scenarios {
  command = each("sample -s 7", "sample -r east", "allocate", "stratify")
  with_tool(() => {
    write_file("seen", "0,0\n\n15,10\nnonsense\n")
    expect run_command("{command} coast 99 --skip seen")
      == refused("skip list line 3: 15,10 isn't a grid point that's assigned to any region")
    expect run_command("{command} farm 2 --skip -", input: "10,10")
      == refused("skip list line 1: 10,10 isn't a grid point that's assigned to any region")
    expect run_command("{command} - 99 --skip seen", input: "{farm}\npolygon 1,1 2,1 1,2")
      == refused("line 9: this polygon overlaps the one on line 4, near 1,1")
  })
}

test "a skip list that can't be used ends with 2" with scenarios {
  command = each("sample", "allocate", "stratify")
  with_tool(() => {
    expect run_command("{command} - 5 --skip x", input: "region")
      == refused("\"x\": no such file or folder", exit_code: 2)
    expect run_command("{command} - 5 --skip -", input: coast)
      == refused("FILE and LIST can't both be standard input", exit_code: 2)
    expect run_command("{command} coast 5 --skip x --skip x")
      == refused("--skip was given twice (see --help)", exit_code: 2)
  })
}

test "a second wave skips the first, and a border point under the wrong name" with scenarios {
  with_tool(() => {
    write_file("seen", "{first_wave}\r\n# flooded\r1 40,20 east\n40,20 # again\n")
    expect run_command("stratify coast 9 --min 3 --skip seen -s 7") == printed([
      "18\t30,20\twest\t21\t4",
      "7\t10,10\twest\t21\t4",
      "22\t40,10\twest\t21\t4",
      "19\t30,30\twest\t21\t4",
      "12\t70,10\teast\t13\t3",
      "9\t60,30\teast\t13\t3",
      "7\t60,10\teast\t13\t3",
      "1\t100,0\tisle\t2\t2",
      "2\t100,10\tisle\t2\t2",
    ])
  })
}

fn points_of(output: Str) -> List<Text> { output.lines().map(line => "{line.words().list()[1]}") }

test "waves visit every point once, and then there are none left" (seed: u64) with scenarios {
  with_tool(() => {
    var seen = ""
    for wave in ["stratify coast 11 --min 2", "sample coast 12", "stratify coast 20"] {
      seen += run_command("{wave} -s {seed} --skip -", input: seen).stdout
    }

    expect points_of(seen).sorted() == points_of(run_command("sample coast 43").stdout).sorted()
    expect run_command("stratify coast 0 -s 1 --skip -", input: seen) == CommandResult {}
    expect run_command("stratify coast 1 --skip -", input: seen)
      == refused("can't share out 1: the available points add up to 0")
  })
}

test "a larger stratified sample has every point of a smaller one" (seed: u64) with scenarios {
  with_tool(() => {
    var smaller = Set<Text>()
    for size in 3..=37 {
      output = run_command("stratify coast {size} -s {seed} --skip -", input: first_wave).stdout
      larger = Set.of(points_of(output))
      expect larger.size == size and larger.has_all(smaller)
      smaller = larger
    }
  })
}

// The lines of a sample of every member that isn't skipped.
fn shuffled(members: [model.Member], skipped: [model.Member], seed: u64) -> List<Text> {
  lines = lines_of(members)
  recipe.positions(big.Nat.from_u64(u64(members.size)), seed, members.size).filter_map(position => {
    at = Int(position.to_u64() else panic("a scene is small")) - 1
    if skipped.has(members[at]) { none } else { some(lines[at]) }
  })
}

test "with any skip list, every command prints what the model says" (seed: u64) with scenarios {
  var rng = random.new(seed)
  scene = model.random_scene(Int.wrap(rng.next()))
  (members, chance) = (scene.members(), rng.float())
  var skipped = members.filter(_ => rng.chance(chance))
  rng.shuffle(edit skipped)
  list = (skipped + skipped.first_items(2)).map(member => "1 {point_of(member)} r0")

  regions = List.filled_by(scene.region_count(), at => members.filter(member => member.owner == at))
  available = regions.map(own => own.count(member => not skipped.has(member)))
  minimum = rng.below(4)
  size = rng.between(available.sum(count => min(count, minimum)), available.sum())
  shares = model.shares(available, size, minimum)

  with_tool(() => {
    write_file("scene", scene.file())
    write_file("seen", list.join("\n"))
    expect run_command("sample scene {size} -s {seed} --skip seen").stdout.lines().join("\n")
      == shuffled(members, skipped, seed)[..size].join("\n")

    var rows: List<Text> = [share_header], drawn = ""
    for at, share in shares {
      own_seed = sha256.sha256("{seed} r{at}").load_be64(0)
      lines = shuffled(regions[at], skipped, own_seed)
      expect run_command("sample scene {share} -r r{at} -s {own_seed} --skip seen").stdout
          .lines()
          .join("\n")
        == lines[..share].join("\n")
      rows.push("r{at}\t{available[at]}\t{share}")
      for line in lines[..share] { drawn += "{line}\t{available[at]}\t{share}\n" }
    }

    rows.push("all regions\t{available.sum()}\t{size}")
    arguments = "scene {size} --min {minimum} --skip seen"
    expect run_command("allocate {arguments}") == printed(rows)
    expect run_command("stratify {arguments} -s {seed}") == CommandResult { stdout: drawn }
  })
}

test "several regions are numbered together, however they're listed" with scenarios {
  option = each("--region east,north", "-r north,east,north")
  with_tool(() => {
    expect run_command("point map 1 3 4 7 11 {option}") == printed([
      "1\t0,3\tnorth", "3\t2,3\tnorth", "4\t3,0\teast", "7\t3,3\tnorth", "11\t4,3\tnorth",
    ])
    expect run_command("position map 3,3 4,0 {option}")
      == printed(["7\t3,3\tnorth", "8\t4,0\teast"])
    expect run_command("position map 3,1 2,1 {option}")
      == refused("2,1 isn't a grid point that's assigned to any of the chosen regions")
    expect run_command("point map 12 {option}")
      == refused("there's no position 12: they start at 1, and the chosen regions have 11 points")
  })
}

test "a sample of several regions" with scenarios {
  with_tool(() => {
    expect run_command("sample map 8 --region north,west --seed 7") == printed([
      "11\t2,2\twest", "3\t0,2\twest", "7\t1,2\twest", "1\t0,0\twest", "9\t2,0\twest",
      "10\t2,1\twest", "5\t1,0\twest", "13\t3,3\tnorth",
    ])
    expect run_command("sample map 5 --region north,east,west --seed 7") == printed([
      "19\t4,2\teast", "1\t0,0\twest", "10\t2,1\twest", "4\t0,3\tnorth", "18\t4,1\teast",
    ])
    expect run_command("sample map 12 --region east,north,east --seed 3")
      == refused("can't draw 12 without repeats: the chosen regions have 11 points")
    expect run_command("sample map 7 --region east,east --seed 3")
      == refused("can't draw 7 without repeats: region 'east' has 6 points")
  })
}

test "a sample of several regions takes a skip list from the whole map" with scenarios {
  options = "--region east,north --skip seen --seed 3"
  with_tool(() => {
    write_file("seen", "11\t2,2\twest\n12\t2,3\tnorth\n14\t3,1\teast\n")
    expect run_command("sample map 9 {options}") == printed([
      "1\t0,3\tnorth", "2\t1,3\tnorth", "11\t4,3\tnorth", "4\t3,0\teast", "7\t3,3\tnorth",
      "10\t4,2\teast", "9\t4,1\teast", "6\t3,2\teast", "8\t4,0\teast",
    ])
    expect run_command("sample map 10 {options}") == refused(
      "can't draw 10 without repeats: the chosen regions have 11 points, and the skip list leaves 9"
    )
  })
}

test "the first unknown or empty name is reported" with scenarios {
  command = each("point map 1", "position map 0,0", "sample map 1", "sample map 1 --skip seen")
  cases = [
    ("west,south,hill", "south"),
    ("west,East", "East"),
    ("south,,west", "south"),
    ("west,,south", ""),
    ("west,east,north,", ""),
    (",west", ""),
    (",", ""),
    ("", ""),
  ]
  with_tool(() => {
    write_file("seen", "nonsense")
    for (value, name) in cases {
      expect run_command("{command} --region={value}")
        == refused("there's no region named '{name}'")
    }
  })
}

test "a list of regions can't be given twice, or to a command that covers them all" with scenarios {
  option = each("--region", "-r")
  with_tool(() => {
    for command in ["point map 1", "position map 3,3", "sample map 1"] {
      expect run_command("{command} -r east,north {option} west")
        == refused("--region was given twice (see --help)", exit_code: 2)
    }

    for command in ["count map", "allocate map 3", "stratify map 3"] {
      expect run_command("{command} {option} east,north")
        == refused("unknown option {option} (see --help)", exit_code: 2)
    }
  })
}

// These lines were recorded before `--region` took several names.
test "a region with a comma in its name keeps its sample" with scenarios {
  name = each("west,east", "hill,upper", "west,", ",")
  input = districts.replace("north", name)
  with_tool(() => {
    expect run_command("sample - 3 -r {name} -s 7", input: input)
      == printed(["3\t2,3\t{name}", "1\t0,3\t{name}", "2\t1,3\t{name}"])
    expect run_command("sample - 15 -r east,west -s 7", input: input)
      == run_command("sample map 15 -r west,east -s 7")
  })
}

test "the help shows how to name several regions" with scenarios {
  command = each("point", "position", "sample")
  with_tool(() => {
    help = run_command("{command} --help").stdout
    expect help.contains("--region NAME,...") and help.contains("east,north")
  })
}

test "with any regions and skip list, every command prints what the model says" (seed: u64)
    with scenarios {
  var rng = random.new(seed)
  scene = model.random_scene(Int.wrap(rng.next()))
  named = List.filled_by(rng.between(2, 5), _ => rng.below(scene.region_count()))
  option = "-r " + named.map(at => "r{at}").join(",")
  (all_members, chance) = (scene.members(), rng.float())
  members = all_members.filter(member => named.has(member.owner))
  skipped = all_members.filter(_ => rng.chance(chance))
  drawn = shuffled(members, skipped, seed)

  on_borders = all_members.filter(member => member.touches.any(region => named.has(region)))
  left_out = on_borders.filter(member => not named.has(member.owner))

  with_tool(() => {
    // The last region is never named, so that even a small scene isn't chosen whole.
    write_file("scene", "{scene.file()}region far\npolygon -9,20 9,20 0,30")
    write_file("seen", skipped.map(member => point_of(member)).join("\n"))
    expect run_command("sample scene {drawn.size} {option} -s {seed} --skip seen")
      == CommandResult { stdout: drawn.map(line => "{line}\n").join("") }
    too_many = run_command("sample scene {drawn.size + 1} {option} -s {seed} --skip seen")
    expect too_many is CommandResult { exit_code: 1, stdout: "", .. }
    expect too_many.stderr.words().has("{drawn.size}")
    for member in left_out {
      expect run_command("position scene {point_of(member)} {option}")
        is CommandResult { exit_code: 1, stdout: "", .. }
    }

    expect_lookups(members, option)
  })
}

test "choosing every region is like leaving --region out" (seed: u64) with scenarios {
  var rng = random.new(seed)
  scene = model.random_scene(Int.wrap(rng.next()))
  var names =
    List.filled_by(scene.region_count() + rng.below(3), at => "r{at % scene.region_count()}")
  rng.shuffle(edit names)
  points = scene.members().map(member => point_of(member))
  var commands: List<Text> = ["sample scene {points.size} -s {seed}"]
  if rng.choice(points) is some(point) {
    commands.push("sample scene {points.size - 1} -s {seed} --skip seen")
    commands.push("point scene 1 {points.size}")
    commands.push("position scene {point}")
  }

  with_tool(() => {
    write_file("scene", scene.file())
    write_file("seen", points.last_items(1).join(""))
    for command in commands {
      expect run_command("{command} -r {names.join(",")}")
        == CommandResult { stdout: run_command(command).stdout }
    }
  })
}

test "the rest of a commented-out hole doesn't join the outline" with scenarios {
  arguments =
    each("count -", "point - 1", "position - 0,0", "sample - 1", "allocate - 1", "stratify - 1")
  input = """
    region field
    polygon 0,0 40,0 40,40 0,40
    #hole 10,10 20,10

    # the pond, now drained
      20,20 10,20
    """
  with_tool(() => {
    expect run_command(arguments, input: input)
      == refused("line 6: these corners follow a commented-out polygon or hole, on line 3")
  })
}

test "other comments may stand among a ring's corners" with scenarios {
  input = """
    region field
    # polygon 0,0 3,0
    polygon 0,0 6,0 # hole 1,1
    # hole in the fence
      6,6 0,6
    ## hole 4,4 5,4
    #   5,5 4,5
    hole 1,1 3,1
      3,3 1,3
    # hole
    """
  with_tool(() => {
    expect run_command("count -", input: input)
      == printed([count_header, "field\t16\t32\t48", "all regions\t-\t-\t48"])
  })
}

test "a second point on a skip list's line isn't passed by" with scenarios {
  command = each("sample map 17 -s 3", "sample map 1 -r east", "allocate map 3", "stratify map 3")
  cases = [
    ("1\t0,0\twest\n11\t2,2\twest17\t4,0\teast\n", 2, "4,0"),
    ("# wave 1, then the flooded points\n1\t0,0\twest\n11\t2,2\twest4,0\n9,9\n", 3, "west4,0"),
    ("0,0 1,1 2,2", 1, "0,0"),
  ]
  with_tool(() => {
    for (list, line, field) in cases {
      expect run_command("{command} --skip -", input: list) == refused(
        "skip list line {line}: only the point and a region's name may have a comma, but found '{field}'"
      )
    }
  })
}

const commas = """
  region a
  polygon 0,0 1,0 1,1 0,1
  region b
  polygon 3,0 4,0 4,1 3,1
  region a,b
  polygon 6,0 7,0 7,1 6,1
  region c
  polygon 9,0 10,0 10,1 9,1
  """

test "a skip list may have the name of any of the file's regions, commas and all" with scenarios {
  with_tool(() => {
    write_file("seen", "9\t6,0\ta,b\nflooded 0,0 meadow # near 1,1\n16\t10,1\tc\t4\t1\n")
    expect run_command("sample - 10 -r b,a,c --skip seen -s 7", input: commas) == printed([
      "11\t10,0\tc", "3\t1,0\ta", "7\t4,0\tb", "9\t9,0\tc", "10\t9,1\tc", "5\t3,0\tb", "4\t1,1\ta",
      "8\t4,1\tb", "2\t0,1\ta", "6\t3,1\tb",
    ])
  })
}

// This looks at what's drawn, and not at which fields have commas.
test "a listed point is never drawn, whichever line endings were lost" (seed: u64) with scenarios {
  var rng = random.new(seed)
  with_tool(() => {
    write_file("commas", commas)
    wave = run_command("stratify commas {rng.between(2, 5)} --min 0 -s {seed}").stdout
    var list = "", is_whole = true
    for line in wave.lines() {
      if not list.is_empty() {
        gap = ["\n", "\n", "\r", "", " ", "\t"][rng.below(6)]
        if gap is not "\n" | "\r" { is_whole = false }
        list += gap
      }

      fields = line.words().list()
      list += [fields[1..2], fields[..3], fields[..5]][rng.below(3)].join("\t")
    }

    listed = points_of(wave)
    rest = run_command("sample commas {16 - listed.size} -s {seed} --skip -", input: list)
    if not is_whole and rest.stderr.starts_with("gridpoints: skip list line ") {
      expect rest is CommandResult { exit_code: 1, stdout: "", .. }
    } else {
      expect (listed + points_of(rest.stdout)).sorted()
        == points_of(run_command("sample commas 16").stdout).sorted()
    }
  })
}

fn only_alone(name: Str) -> CommandResult {
  refused("region '{name}' has a comma in its name, so it can only be chosen alone")
}

test "a region with a comma in its name isn't dropped from a list" with scenarios {
  command = each("point - 9", "position - 0,0", "sample - 1", "sample - 1 --skip seen")
  with_tool(() => {
    write_file("seen", "nonsense")
    for value in ["a,b,a,b,c", "a,b,c", "c,a,b", "south,a,b", ",a,b", "a,b,"] {
      expect run_command("{command} -r {value}", input: commas) == only_alone("a,b")
    }
  })
}

test "the file's first region that a list spells is reported" with scenarios {
  value = each("Paris,TX,Reno,NV", "Reno,NV,Paris,TX")
  input = "region Paris,TX\npolygon 0,0 1,0 1,1 0,1\nregion Reno,NV\npolygon 3,0 4,0 4,1 3,1\n"
  with_tool(() => {
    expect run_command("sample - 2 -s 1 --region {value}", input: input) == only_alone("Paris,TX")
  })
}

// A small sample meets skipped points as it draws, and a large one takes them out first.
test "with a skip list, a smaller sample is the start of a larger one" (seed: u64) with scenarios {
  with_tool(() => {
    write_file("field", "region a\npolygon 0,0 19,0 19,19 0,19")
    order = run_command("sample field 400 -s {seed}").stdout.lines().map(line => "{line}")
    write_file("seen", List.filled_by(200, at => order[at + at / 2]).join("\n"))
    rest = List.filled_by(100, at => order[3 * at + 2]) + order[300..]
    for size in [1, 2, 3, 4, 200] {
      expect run_command("sample field {size} -s {seed} --skip seen")
        == printed(rest[..size].map(line => line[..]))
    }
  })
}

test "count, with an offset grid, a seam, a spike and an island" with scenarios {
  input = """
    spacing 2,3
    offset -1,1
    region field
    polygon -9,-8 3,-8 3,7 -9,7
    hole -7,-5 1,-5 1,4 -7,4
    polygon 3,-8 7,-8 13,-8 7,-8 7,7 3,7
    region isle
    polygon -7,-5 -1,-5 -7,4
    """
  with_tool(() => {
    expect run_command("count -", input: input)
      == printed([count_header, "field\t8\t40\t48", "isle\t1\t9\t3", "all regions\t-\t-\t51"])
  })
}

test "a sample of one region is refused if two others overlap" with scenarios {
  input = """
    spacing 1,1
    offset 0,0
    region west
    polygon 0,0 2,0 2,2 0,2
    region east
    polygon 5,0 14,0 14,9 5,9
    region pond
    polygon 6,1 7,1 6,2
    """
  with_tool(() => {
    expect run_command("sample - 1 -r west -s 1", input: input)
      == refused("line 8: this polygon overlaps the one on line 6, near 6,1")
  })
}

test "point, with positions of up to 60 digits" with scenarios {
  side = "1" + "0".repeat(30)
  last = "500000000000000000000000000001500000000000000000000000000001"
  inner = "50000000000000000000000075000000000000000000012374"
  input = "region wedge\npolygon 0,0 {side},0 {side},{side}\n"
  with_tool(() => {
    expect run_command("point - {last} {inner} 1", input: input) == printed([
      "{last}\t{side},{side}\twedge",
      "{inner}\t10000000000000000000000007,12345\twedge",
      "1\t0,0\twedge",
    ])
  })
}

test "a sample that reuses a wave's seed goes on where that wave stopped" with scenarios {
  wave = printed([
    "362\t18,1\ta", "221\t11,0\ta", "74\t3,13\ta", "392\t19,11\ta", "64\t3,3\ta", "393\t19,12\ta",
    "115\t5,14\ta", "196\t9,15\ta", "1\t0,0\ta", "97\t4,16\ta", "144\t7,3\ta", "104\t5,3\ta",
  ])
  with_tool(() => {
    write_file("field", "region a\npolygon 0,0 19,0 19,19 0,19")
    expect run_command("sample field 12 -s 5") == wave
    expect run_command("sample field 2 -s 5 --skip -", input: wave.stdout)
      == printed(["303\t15,2\ta", "198\t9,17\ta"])
  })
}

test "a sample finds the last five points among 40 thin strips" with scenarios {
  var strips = "", list = ""
  for r in 0..40 {
    strips += "region r{r}\npolygon 0,{r} 3,{r + 3} 3,{r + 4} 0,{r + 1}\n"
  }

  left = [(0, 5), (1, 2), (1, 39), (2, 36), (3, 33)]
  for x in 0..=3 {
    for y in x..=x + 40 {
      if not left.has((x, y)) { list += "{x},{y}\n" }
    }
  }

  with_tool(() => {
    write_file("strips", strips)
    expect run_command("sample strips 5 -s 2 --skip -", input: list)
      == printed(["6\t0,5\tr4", "80\t1,39\tr37", "154\t3,33\tr29", "43\t1,2\tr0", "117\t2,36\tr33"])
  })
}

test "a ring start that's commented out may have a comment of its own" with scenarios {
  comment = each("# hole #2", "#hole # pond")
  with_tool(() => {
    expect run_command("count -", input: "region field\npolygon 0,0 6,0\n{comment}\n  6,6 0,6\n")
      == refused("line 4: these corners follow a commented-out polygon or hole, on line 3")
  })
}

test "a skip list's third field is a region's name, even if it looks like a point" with scenarios {
  input = "region west\npolygon 0,0 2,0 2,2 0,2\nregion 4,0\npolygon 2,0 4,0 4,2 2,2\n"
  with_tool(() => {
    write_file("seen", "\u{feff}1 2,2 4,0\n")
    expect run_command("allocate - 5 --skip seen", input: input)
      == printed([share_header, "west\t8\t3", "4,0\t6\t2", "all regions\t14\t5"])
  })
}

test "a value that's a region's whole name chooses it, and not its parts" with scenarios {
  with_tool(() => {
    expect run_command("sample - 4 -r a,b -s 7", input: commas)
      == printed(["3\t7,0\ta,b", "1\t6,0\ta,b", "2\t6,1\ta,b", "4\t7,1\ta,b"])
  })
}

test "an unknown name is reported before a ring that encloses no area" with scenarios {
  command = each("point - 1", "position - 0,0", "sample - 1", "sample - 1 --skip seen")
  with_tool(() => {
    write_file("seen", "0,0")
    expect run_command("{command} -r b", input: "region a\npolygon 0,0 1,1")
      == refused("there's no region named 'b'")
  })
}
