// Whole commands on random scenes, mostly against the model and the recipe.
import big
import random
import sha256
import server/scenarios { CommandResult, run_command, write_file }
import /src/main { count_header, printed, share_header, with_tool }
import /src/model
import /src/recipe

fn point_of(member: model.Member) -> Text { "{member.spot.x},{member.spot.y}" }

// Each member's line, if these are the ones that are numbered.
fn lines_of(members: [model.Member]) -> List<Text> {
  List.filled_by(members.size, at => "{at + 1}\t{point_of(members[at])}\tr{members[at].owner}")
}

// The lines of a sample of every member that isn't skipped.
fn shuffled(members: [model.Member], skipped: [model.Member], seed: u64) -> List<Text> {
  lines = lines_of(members)
  recipe.positions(big.Nat.from_u64(u64(members.size)), seed, members.size).filter_map(position => {
    at = Int(position.to_u64() else panic("a scene is small")) - 1
    if skipped.has(members[at]) { none } else { some(lines[at]) }
  })
}

fn expected_table(scene: model.Scene, members: [model.Member]) -> CommandResult {
  var lines: List<Text> = [count_header]
  for region in 0..scene.region_count() {
    interior = members.count(member => member.interior_of == some(region))
    touched = members.count(member => member.touches.has(region))
    assigned = members.count(member => member.owner == region)
    lines.push("r{region}\t{interior}\t{touched - interior}\t{assigned}")
  }

  lines.push("all regions\t-\t-\t{members.size}")
  printed(lines)
}

// Asks the file `scene` for every member, by its position and by its point.
fn expect_lookups(members: [model.Member], option: Str) {
  if members.is_empty() { return }

  positions = List.filled_by(members.size, at => "{at + 1}").join(" ")
  points = members.map(member => point_of(member)).join(" ")
  expect run_command("point scene {positions} {option}") == printed(lines_of(members))
  expect run_command("position scene {points} {option}") == printed(lines_of(members))
}

// The proofs start at a file's edges and stop at numbers. This goes from text to text.
test "every command prints what the model says" (seed: Int, choice: u8?) with scenarios {
  scene = model.random_scene(seed)
  region = choice.map(n => Int(n) % scene.region_count())
  option = if region is some(at) { "-r r{at}" } else { "" }
  all_members = scene.members()
  members = all_members.filter(member => region is none or region == some(member.owner))

  with_tool(() => {
    write_file("scene", scene.file())
    expect run_command("count scene") == expected_table(scene, all_members)
    expect run_command("sample scene {members.size} -s 1 {option}").stdout
        .lines()
        .sorted()
        .join("\n")
      == lines_of(members).sorted().join("\n")
    for command in ["point", "sample -s 1"] {
      expect run_command("{command} scene {members.size + 1} {option}")
        is CommandResult { exit_code: 1, stdout: "", .. }
    }

    expect_lookups(members, option)
  })
}

test "with any skip list, every command prints what the model says" (seed: u64) with scenarios {
  var rng = random.new(seed)
  scene = model.random_scene(Int.wrap(rng.next()))
  (members, chance) = (scene.members(), rng.float())
  var skipped = members.filter(_ => rng.chance(chance))
  rng.shuffle(edit skipped)
  list = (skipped + skipped.first_items(2)).map(member => "1 {point_of(member)} r0")

  regions = List.filled_by(scene.region_count(), at => members.filter(member => member.owner == at))
  available = regions.map(own => own.count(member => not skipped.has(member)))
  minimum = rng.below(4)
  size = rng.between(available.sum(count => min(count, minimum)), available.sum())
  shares = model.shares(available, size, minimum)

  with_tool(() => {
    write_file("scene", scene.file())
    write_file("seen", list.join("\n"))
    expect run_command("sample scene {size} -s {seed} --skip seen").stdout.lines().join("\n")
      == shuffled(members, skipped, seed)[..size].join("\n")

    var rows: List<Text> = [share_header], drawn = ""
    for at, share in shares {
      own_seed = sha256.sha256("{seed} r{at}").load_be64(0)
      lines = shuffled(regions[at], skipped, own_seed)
      expect run_command("sample scene {share} -r r{at} -s {own_seed} --skip seen").stdout
          .lines()
          .join("\n")
        == lines[..share].join("\n")
      rows.push("r{at}\t{available[at]}\t{share}")
      for line in lines[..share] { drawn += "{line}\t{available[at]}\t{share}\n" }
    }

    rows.push("all regions\t{available.sum()}\t{size}")
    arguments = "scene {size} --min {minimum} --skip seen"
    expect run_command("allocate {arguments}") == printed(rows)
    expect run_command("stratify {arguments} -s {seed}") == CommandResult { stdout: drawn }
  })
}

test "with any regions and skip list, every command prints what the model says" (seed: u64)
    with scenarios {
  var rng = random.new(seed)
  scene = model.random_scene(Int.wrap(rng.next()))
  named = List.filled_by(rng.between(2, 5), _ => rng.below(scene.region_count()))
  option = "-r " + named.map(at => "r{at}").join(",")
  (all_members, chance) = (scene.members(), rng.float())
  members = all_members.filter(member => named.has(member.owner))
  skipped = all_members.filter(_ => rng.chance(chance))
  drawn = shuffled(members, skipped, seed)

  on_borders = all_members.filter(member => member.touches.any(region => named.has(region)))
  left_out = on_borders.filter(member => not named.has(member.owner))

  with_tool(() => {
    // The last region is never named, so that even a small scene isn't chosen whole.
    write_file("scene", "{scene.file()}region far\npolygon -9,20 9,20 0,30")
    write_file("seen", skipped.map(member => point_of(member)).join("\n"))
    expect run_command("sample scene {drawn.size} {option} -s {seed} --skip seen")
      == CommandResult { stdout: drawn.map(line => "{line}\n").join("") }
    too_many = run_command("sample scene {drawn.size + 1} {option} -s {seed} --skip seen")
    expect too_many is CommandResult { exit_code: 1, stdout: "", .. }
    expect too_many.stderr.words().has("{drawn.size}")
    for member in left_out {
      expect run_command("position scene {point_of(member)} {option}")
        is CommandResult { exit_code: 1, stdout: "", .. }
    }

    expect_lookups(members, option)
  })
}

test "choosing every region is like leaving --region out" (seed: u64) with scenarios {
  var rng = random.new(seed)
  scene = model.random_scene(Int.wrap(rng.next()))
  var names =
    List.filled_by(scene.region_count() + rng.below(3), at => "r{at % scene.region_count()}")
  rng.shuffle(edit names)
  points = scene.members().map(member => point_of(member))
  var commands: List<Text> = ["sample scene {points.size} -s {seed}"]
  if rng.choice(points) is some(point) {
    commands.push("sample scene {points.size - 1} -s {seed} --skip seen")
    commands.push("point scene 1 {points.size}")
    commands.push("position scene {point}")
  }

  with_tool(() => {
    write_file("scene", scene.file())
    write_file("seen", points.last_items(1).join(""))
    for command in commands {
      expect run_command("{command} -r {names.join(",")}")
        == CommandResult { stdout: run_command(command).stdout }
    }
  })
}
