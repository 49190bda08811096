// Turning positions into points, and back.
import server/scenarios { run_command }
import /src/main { printed, refused, with_tool }

test "point" with scenarios {
  with_tool(() => {
    expect run_command("point farm 1 31 21")
      == printed(["1\t0,0\twest", "31\t80,0\teast", "21\t40,40\twest"])
    expect run_command("point farm 1 --region east") == printed(["1\t50,0\teast"])
    expect run_command("point farm 1 32")
      == refused("there's no position 32: they start at 1, and the file has 31 points")
    expect run_command("point farm -1 -r east")
      == refused("there's no position -1: they start at 1, and region 'east' has 10 points")
    expect run_command("point farm 1 -r north") == refused("there's no region named 'north'")
  })
}

test "point, with positions of up to 60 digits" with scenarios {
  side = "1" + "0".repeat(30)
  last = "500000000000000000000000000001500000000000000000000000000001"
  inner = "50000000000000000000000075000000000000000000012374"
  input = "region wedge\npolygon 0,0 {side},0 {side},{side}\n"
  with_tool(() => {
    expect run_command("point - {last} {inner} 1", input: input) == printed([
      "{last}\t{side},{side}\twedge",
      "{inner}\t10000000000000000000000007,12345\twedge",
      "1\t0,0\twedge",
    ])
  })
}

test "position" with scenarios {
  with_tool(() => {
    expect run_command("position farm 40,40 50,0") == printed(["21\t40,40\twest", "22\t50,0\teast"])
    expect run_command("position farm 50,0 -r east") == printed(["1\t50,0\teast"])
    expect run_command("position farm 40,40 -r east")
      == refused("40,40 isn't a grid point that's assigned to region 'east'")
    for point in ["10,10", "1,1", "-10,0"] {
      expect run_command("position farm {point}")
        == refused("{point} isn't a grid point that's assigned to any region")
    }
  })
}
