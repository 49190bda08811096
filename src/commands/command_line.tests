// Wrong command lines, the help, and output that's lost.
import server/scenarios { CommandResult, run_command, start_command }
import /src/main { refused, with_tool }

test "a wrong command line ends with 2" with scenarios {
  arguments =
    each("", "count", "point farm", "point farm 1.5", "position farm", "position farm 1 2")
  with_tool(() => {
    expect run_command(arguments) is CommandResult { exit_code: 2, stdout: "", .. }
  })
}

test "a wrong option for sharing out ends with 2" with scenarios {
  command = each("allocate", "stratify -s 7")
  with_tool(() => {
    for arguments in ["-1", "5 --min -1", "5 --min 1 --min 1", "5 --region west", "5 -r west"] {
      expect run_command("{command} coast {arguments}")
        is CommandResult { exit_code: 2, stdout: "", .. }
    }
  })
}

test "a repeated option is refused in any spelling, before the file is read" with scenarios {
  (command, short, long, earlier, other) = each(
    ("point missing 1", "-r", "--region", "1", "2"),
    ("position missing 0,0", "-r", "--region", "1", "2"),
    ("sample missing 3", "-r", "--region", "1", "2"),
    ("sample missing 3", "-s", "--seed", "1", "2"),
    ("stratify missing 3", "-s", "--seed", "1", "2"),
    ("sample farm 3 -s 1", "-r", "--region", "west", "east"),
    ("sample farm 3", "-s", "--seed", "1", "2"),
  )
  later = each(earlier, other)
  spellings: List<Text> = ["{short} ", "{short}", "{long} ", "{long}="]
  with_tool(() => {
    for first in spellings {
      for second in spellings {
        expect run_command("{command} {first}{earlier} {second}{later}")
          == refused("{long} was given twice (see --help)", exit_code: 2)
      }
    }
  })
}

test "a list of regions can't be given twice, or to a command that covers them all" with scenarios {
  option = each("--region", "-r")
  with_tool(() => {
    for command in ["point map 1", "position map 3,3", "sample map 1"] {
      expect run_command("{command} -r east,north {option} west")
        == refused("--region was given twice (see --help)", exit_code: 2)
    }

    for command in ["count map", "allocate map 3", "stratify map 3"] {
      expect run_command("{command} {option} east,north")
        == refused("unknown option {option} (see --help)", exit_code: 2)
    }
  })
}

test "the help shows how to name several regions" with scenarios {
  command = each("point", "position", "sample")
  with_tool(() => {
    help = run_command("{command} --help").stdout
    expect help.contains("--region NAME,...") and help.contains("east,north")
  })
}

test "a reader that goes away ends the tool with 141" with scenarios {
  with_tool(() => {
    process = start_command("count farm")
    process.close_output()
    expect process.wait_for_exit(1m) == 141
  })
}
