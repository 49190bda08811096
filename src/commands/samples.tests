// Drawing a sample, and drawing it again from its seed.
import big
import server/scenarios { CommandResult, run_command }
import /src/main { printed, refused, with_tool }
import /src/recipe

fn wedge(zeros: Size) -> Text {
  leg = "1" + "0".repeat(zeros)
  "region a\npolygon 0,0 {leg},0 0,{leg}"
}

test "a sample of every point is a shuffle of them all" (seed: u64, is_east: Bool) with scenarios {
  (option, total) = if is_east { ("-r east", 10) } else { ("", 31) }
  positions = List.filled_by(total, i => "{i + 1}").join(" ")
  with_tool(() => {
    sample = run_command("sample farm {total} --seed {seed} {option}").stdout
    expect sample.lines().sorted()
      == run_command("point farm {positions} {option}").stdout.lines().sorted()
    expect run_command("sample farm 3 --seed {seed} {option}") == printed(sample.lines()[..3])
  })
}

test "the smallest and largest samples" with scenarios {
  with_tool(() => {
    expect run_command("sample farm 0 -s 1") == CommandResult {}
    expect run_command("sample farm 32 -s 1")
      == refused("can't draw 32 without repeats: the file has 31 points")
    expect run_command("sample farm -1")
      == refused("SIZE: can't be negative (see --help)", exit_code: 2)
  })
}

test "a sample can be drawn again from the seed that it reports" with scenarios {
  command = each("sample", "stratify")
  with_tool(() => {
    first = run_command("{command} farm 20")
    option = first.stderr.trim().trim_prefix("gridpoints: using ")
    expect run_command("{command} farm 20 {option}") == CommandResult { stdout: first.stdout }
    expect run_command("{command} farm 20").stdout != first.stdout
  })
}

// Teams draw their samples again for audits. So if this test or the next fails, mend the program,
// and never the expected lines.
test "a seed gives the lines that it always has" with scenarios {
  readme_farm = """
    spacing 10,10
    region west
    polygon 0,0 40000000,0 40000000,40000000 0,40000000
    hole 5,5 25,5 25,25 5,25
    region east
    polygon 40000000,0 80000000,0 40000000,40000000
    """
  with_tool(() => {
    expect run_command("sample - 3 --region east --seed 7", input: readme_farm) == printed([
      "3261205149275\t49214310,13110090\teast",
      "6143133363411\t60728950,10945810\teast",
      "3614570215831\t50384370,3596600\teast",
    ])
    expect run_command("sample - 3 --region east --seed 18446744073709551615", input: readme_farm)
      == printed([
        "915540978953\t42358380,24063180\teast",
        "106478796846\t40267090,34421230\teast",
        "1927674873503\t45150830,13493230\teast",
      ])
    expect run_command("sample - 3 --seed 4294967303", input: readme_farm) == printed([
      "19389312949704\t49633260,19958560\teast",
      "7811191287195\t19527970,13344010\twest",
      "7082427135920\t17706060,13653170\twest",
    ])

    // These have more than 2^64 points, and more than 2^128.
    expect run_command("sample - 3 -s 12345678901234567890", input: wedge(zeros: 10)) == printed([
      "1920233664592413710\t193903290,7237970824\ta",
      "39157647497762255970\t5343316091,3917041973\ta",
      "41333230634945671204\t5836643331,2844093987\ta",
    ])
    expect run_command("sample - 2 -s 12345678901234567890", input: wedge(zeros: 20)) == printed([
      "4067215540919138625180686362588917781491\t56807767849279625939,23284441358879158442\ta",
      "3187921401575693234444287952547122328674\t39799026612116864117,59067122843868127342\ta",
    ])
  })
}

// The draw uses another bit after each power of two, and another word after each 64 bits.
test "every seed draws the recipe's positions, from any number of points" (
  seed: u64,
  power: u8,
  extra: u8,
) with scenarios {
  powers = [0, 1, 4, 32, 63, 64, 65, 127, 128, Int(power)]
  with_tool(() => {
    for bits in powers {
      for more in [0, 1, extra] {
        total = big.Nat.from_u64(1).shl(bits).add(big.Nat.from_u64(more))
        size = min(total.to_u64() else 20, 20)

        // The points of this file are in one row, so each one's x is its position.
        row = "spacing 1,2\nregion a\npolygon 1,0 {total},0 {total},1 0,1"
        lines = recipe.positions(total, seed, Int(size)).map(at => "{at}\t{at},0\ta")
        expect run_command("sample - {size} -s {seed}", input: row) == printed(lines)
      }
    }
  })
}
