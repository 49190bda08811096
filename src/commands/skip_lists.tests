// Leaving points out with `--skip`.
import random
import server/scenarios { CommandResult, run_command, write_file }
import /src/main {
  coast, commas, farm, first_wave, points_of, printed, refused, share_header, with_tool,
}

test "a sample of a region passes over its own skipped points, and no others" with scenarios {
  with_tool(() => {
    expect run_command("sample coast 3 -r east -s 7 --skip -", input: "40,0\n50,20\n")
      == printed(["11\t70,0\teast", "7\t60,10\teast", "1\t50,0\teast"])
    expect run_command("sample coast 15 -r east -s 7 --skip -", input: "40,0\n50,20\n050,20")
      == refused(
        "can't draw 15 without repeats: region 'east' has 15 points, and the skip list leaves 14"
      )
    for input in ["", "# none yet", "1 40,0 east"] {
      expect run_command("sample coast 15 -r east -s 7 --skip -", input: input)
        == run_command("sample coast 15 -r east -s 7")
    }
  })
}

test "a sample of several regions takes a skip list from the whole map" with scenarios {
  options = "--region east,north --skip seen --seed 3"
  with_tool(() => {
    write_file("seen", "11\t2,2\twest\n12\t2,3\tnorth\n14\t3,1\teast\n")
    expect run_command("sample map 9 {options}") == printed([
      "1\t0,3\tnorth", "2\t1,3\tnorth", "11\t4,3\tnorth", "4\t3,0\teast", "7\t3,3\tnorth",
      "10\t4,2\teast", "9\t4,1\teast", "6\t3,2\teast", "8\t4,0\teast",
    ])
    expect run_command("sample map 10 {options}") == refused(
      "can't draw 10 without repeats: the chosen regions have 11 points, and the skip list leaves 9"
    )
  })
}

// A small sample meets skipped points as it draws, and a large one takes them out first.
test "with a skip list, a smaller sample is the start of a larger one" (seed: u64) with scenarios {
  with_tool(() => {
    write_file("field", "region a\npolygon 0,0 19,0 19,19 0,19")
    order = run_command("sample field 400 -s {seed}").stdout.lines().map(line => "{line}")
    write_file("seen", List.filled_by(200, at => order[at + at / 2]).join("\n"))
    rest = List.filled_by(100, at => order[3 * at + 2]) + order[300..]
    for size in [1, 2, 3, 4, 200] {
      expect run_command("sample field {size} -s {seed} --skip seen")
        == printed(rest[..size].map(line => line[..]))
    }
  })
}

test "a sample that reuses a wave's seed goes on where that wave stopped" with scenarios {
  wave = printed([
    "362\t18,1\ta", "221\t11,0\ta", "74\t3,13\ta", "392\t19,11\ta", "64\t3,3\ta", "393\t19,12\ta",
    "115\t5,14\ta", "196\t9,15\ta", "1\t0,0\ta", "97\t4,16\ta", "144\t7,3\ta", "104\t5,3\ta",
  ])
  with_tool(() => {
    write_file("field", "region a\npolygon 0,0 19,0 19,19 0,19")
    expect run_command("sample field 12 -s 5") == wave
    expect run_command("sample field 2 -s 5 --skip -", input: wave.stdout)
      == printed(["303\t15,2\ta", "198\t9,17\ta"])
  })
}

test "a sample finds the last five points among 40 thin strips" with scenarios {
  var strips = "", list = ""
  for r in 0..40 {
    strips += "region r{r}\npolygon 0,{r} 3,{r + 3} 3,{r + 4} 0,{r + 1}\n"
  }

  left = [(0, 5), (1, 2), (1, 39), (2, 36), (3, 33)]
  for x in 0..=3 {
    for y in x..=x + 40 {
      if not left.has((x, y)) { list += "{x},{y}\n" }
    }
  }

  with_tool(() => {
    write_file("strips", strips)
    expect run_command("sample strips 5 -s 2 --skip -", input: list)
      == printed(["6\t0,5\tr4", "80\t1,39\tr37", "154\t3,33\tr29", "43\t1,2\tr0", "117\t2,36\tr33"])
  })
}

test "a second wave skips the first, and a border point under the wrong name" with scenarios {
  with_tool(() => {
    write_file("seen", "{first_wave}\r\n# flooded\r1 40,20 east\n40,20 # again\n")
    expect run_command("stratify coast 9 --min 3 --skip seen -s 7") == printed([
      "18\t30,20\twest\t21\t4",
      "7\t10,10\twest\t21\t4",
      "22\t40,10\twest\t21\t4",
      "19\t30,30\twest\t21\t4",
      "12\t70,10\teast\t13\t3",
      "9\t60,30\teast\t13\t3",
      "7\t60,10\teast\t13\t3",
      "1\t100,0\tisle\t2\t2",
      "2\t100,10\tisle\t2\t2",
    ])
  })
}

test "waves visit every point once, and then there are none left" (seed: u64) with scenarios {
  with_tool(() => {
    var seen = ""
    for wave in ["stratify coast 11 --min 2", "sample coast 12", "stratify coast 20"] {
      seen += run_command("{wave} -s {seed} --skip -", input: seen).stdout
    }

    expect points_of(seen).sorted() == points_of(run_command("sample coast 43").stdout).sorted()
    expect run_command("stratify coast 0 -s 1 --skip -", input: seen) == CommandResult {}
    expect run_command("stratify coast 1 --skip -", input: seen)
      == refused("can't share out 1: the available points add up to 0")
  })
}

test "a skip list may have the name of any of the file's regions, commas and all" with scenarios {
  with_tool(() => {
    write_file("seen", "9\t6,0\ta,b\nflooded 0,0 meadow # near 1,1\n16\t10,1\tc\t4\t1\n")
    expect run_command("sample - 10 -r b,a,c --skip seen -s 7", input: commas) == printed([
      "11\t10,0\tc", "3\t1,0\ta", "7\t4,0\tb", "9\t9,0\tc", "10\t9,1\tc", "5\t3,0\tb", "4\t1,1\ta",
      "8\t4,1\tb", "2\t0,1\ta", "6\t3,1\tb",
    ])
  })
}

test "a skip list's third field is a region's name, even if it looks like a point" with scenarios {
  input = "region west\npolygon 0,0 2,0 2,2 0,2\nregion 4,0\npolygon 2,0 4,0 4,2 2,2\n"
  with_tool(() => {
    write_file("seen", "\u{feff}1 2,2 4,0\n")
    expect run_command("allocate - 5 --skip seen", input: input)
      == printed([share_header, "west\t8\t3", "4,0\t6\t2", "all regions\t14\t5"])
  })
}

test "a wrong line of a skip list comes after the shapes, and before the size" with scenarios {
  command = each("sample -s 7", "sample -r east", "allocate", "stratify")
  with_tool(() => {
    write_file("seen", "0,0\n\n15,10\nnonsense\n")
    expect run_command("{command} coast 99 --skip seen")
      == refused("skip list line 3: 15,10 isn't a grid point that's assigned to any region")
    expect run_command("{command} farm 2 --skip -", input: "10,10")
      == refused("skip list line 1: 10,10 isn't a grid point that's assigned to any region")
    expect run_command("{command} - 99 --skip seen", input: "{farm}\npolygon 1,1 2,1 1,2")
      == refused("line 9: this polygon overlaps the one on line 4, near 1,1")
  })
}

test "a second point on a skip list's line isn't passed by" with scenarios {
  command = each("sample map 17 -s 3", "sample map 1 -r east", "allocate map 3", "stratify map 3")
  cases = [
    ("1\t0,0\twest\n11\t2,2\twest17\t4,0\teast\n", 2, "4,0"),
    ("# wave 1, then the flooded points\n1\t0,0\twest\n11\t2,2\twest4,0\n9,9\n", 3, "west4,0"),
    ("0,0 1,1 2,2", 1, "0,0"),
  ]
  with_tool(() => {
    for (list, line, field) in cases {
      expect run_command("{command} --skip -", input: list) == refused(
        "skip list line {line}: only the point and a region's name may have a comma, but found '{field}'"
      )
    }
  })
}

// This looks at what's drawn, and not at which fields have commas.
test "a listed point is never drawn, whichever line endings were lost" (seed: u64) with scenarios {
  var rng = random.new(seed)
  with_tool(() => {
    write_file("commas", commas)
    wave = run_command("stratify commas {rng.between(2, 5)} --min 0 -s {seed}").stdout
    var list = "", is_whole = true
    for line in wave.lines() {
      if not list.is_empty() {
        gap = ["\n", "\n", "\r", "", " ", "\t"][rng.below(6)]
        if gap is not "\n" | "\r" { is_whole = false }
        list += gap
      }

      fields = line.words().list()
      list += [fields[1..2], fields[..3], fields[..5]][rng.below(3)].join("\t")
    }

    listed = points_of(wave)
    rest = run_command("sample commas {16 - listed.size} -s {seed} --skip -", input: list)
    if not is_whole and rest.stderr.starts_with("gridpoints: skip list line ") {
      expect rest is CommandResult { exit_code: 1, stdout: "", .. }
    } else {
      expect (listed + points_of(rest.stdout)).sorted()
        == points_of(run_command("sample commas 16").stdout).sorted()
    }
  })
}

test "a skip list that can't be used ends with 2" with scenarios {
  command = each("sample", "allocate", "stratify")
  with_tool(() => {
    expect run_command("{command} - 5 --skip x", input: "region")
      == refused("\"x\": no such file or folder", exit_code: 2)
    expect run_command("{command} - 5 --skip -", input: coast)
      == refused("FILE and LIST can't both be standard input", exit_code: 2)
    expect run_command("{command} coast 5 --skip x --skip x")
      == refused("--skip was given twice (see --help)", exit_code: 2)
  })
}
