// Choosing regions with `--region`.
import server/scenarios { CommandResult, run_command, write_file }
import /src/main { commas, districts, printed, refused, with_tool }

fn only_alone(name: Str) -> CommandResult {
  refused("region '{name}' has a comma in its name, so it can only be chosen alone")
}

test "several regions are numbered together, however they're listed" with scenarios {
  option = each("--region east,north", "-r north,east,north")
  with_tool(() => {
    expect run_command("point map 1 3 4 7 11 {option}") == printed([
      "1\t0,3\tnorth", "3\t2,3\tnorth", "4\t3,0\teast", "7\t3,3\tnorth", "11\t4,3\tnorth",
    ])
    expect run_command("position map 3,3 4,0 {option}")
      == printed(["7\t3,3\tnorth", "8\t4,0\teast"])
    expect run_command("position map 3,1 2,1 {option}")
      == refused("2,1 isn't a grid point that's assigned to any of the chosen regions")
    expect run_command("point map 12 {option}")
      == refused("there's no position 12: they start at 1, and the chosen regions have 11 points")
  })
}

test "a sample of several regions" with scenarios {
  with_tool(() => {
    expect run_command("sample map 8 --region north,west --seed 7") == printed([
      "11\t2,2\twest", "3\t0,2\twest", "7\t1,2\twest", "1\t0,0\twest", "9\t2,0\twest",
      "10\t2,1\twest", "5\t1,0\twest", "13\t3,3\tnorth",
    ])
    expect run_command("sample map 5 --region north,east,west --seed 7") == printed([
      "19\t4,2\teast", "1\t0,0\twest", "10\t2,1\twest", "4\t0,3\tnorth", "18\t4,1\teast",
    ])
    expect run_command("sample map 12 --region east,north,east --seed 3")
      == refused("can't draw 12 without repeats: the chosen regions have 11 points")
    expect run_command("sample map 7 --region east,east --seed 3")
      == refused("can't draw 7 without repeats: region 'east' has 6 points")
  })
}

test "the first unknown or empty name is reported" with scenarios {
  command = each("point map 1", "position map 0,0", "sample map 1", "sample map 1 --skip seen")
  cases = [
    ("west,south,hill", "south"),
    ("west,East", "East"),
    ("south,,west", "south"),
    ("west,,south", ""),
    ("west,east,north,", ""),
    (",west", ""),
    (",", ""),
    ("", ""),
  ]
  with_tool(() => {
    write_file("seen", "nonsense")
    for (value, name) in cases {
      expect run_command("{command} --region={value}")
        == refused("there's no region named '{name}'")
    }
  })
}

test "an unknown name is reported before a ring that encloses no area" with scenarios {
  command = each("point - 1", "position - 0,0", "sample - 1", "sample - 1 --skip seen")
  with_tool(() => {
    write_file("seen", "0,0")
    expect run_command("{command} -r b", input: "region a\npolygon 0,0 1,1")
      == refused("there's no region named 'b'")
  })
}

test "a value that's a region's whole name chooses it, and not its parts" with scenarios {
  with_tool(() => {
    expect run_command("sample - 4 -r a,b -s 7", input: commas)
      == printed(["3\t7,0\ta,b", "1\t6,0\ta,b", "2\t6,1\ta,b", "4\t7,1\ta,b"])
  })
}

// These lines were recorded before `--region` took several names.
test "a region with a comma in its name keeps its sample" with scenarios {
  name = each("west,east", "hill,upper", "west,", ",")
  input = districts.replace("north", name)
  with_tool(() => {
    expect run_command("sample - 3 -r {name} -s 7", input: input)
      == printed(["3\t2,3\t{name}", "1\t0,3\t{name}", "2\t1,3\t{name}"])
    expect run_command("sample - 15 -r east,west -s 7", input: input)
      == run_command("sample map 15 -r west,east -s 7")
  })
}

test "a region with a comma in its name isn't dropped from a list" with scenarios {
  command = each("point - 9", "position - 0,0", "sample - 1", "sample - 1 --skip seen")
  with_tool(() => {
    write_file("seen", "nonsense")
    for value in ["a,b,a,b,c", "a,b,c", "c,a,b", "south,a,b", ",a,b", "a,b,"] {
      expect run_command("{command} -r {value}", input: commas) == only_alone("a,b")
    }
  })
}

test "the file's first region that a list spells is reported" with scenarios {
  value = each("Paris,TX,Reno,NV", "Reno,NV,Paris,TX")
  input = "region Paris,TX\npolygon 0,0 1,0 1,1 0,1\nregion Reno,NV\npolygon 3,0 4,0 4,1 3,1\n"
  with_tool(() => {
    expect run_command("sample - 2 -s 1 --region {value}", input: input) == only_alone("Paris,TX")
  })
}
