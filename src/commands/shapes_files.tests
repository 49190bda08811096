// Reading a shapes file, and counting its points.
import server/scenarios { run_command }
import /src/census
import /src/main { count_header, farm, printed, refused, with_tool }
import /src/plan { Plan }
import /src/shapes { Mistake }

const square = "polygon 0,0 4,0 4,4 0,4"

test "count" with scenarios {
  expected = printed([count_header, "west\t5\t16\t21", "east\t3\t12\t10", "all regions\t-\t-\t31"])
  with_tool(() => {
    expect run_command("count farm") == expected
    expect run_command("count -", input: farm) == expected
  })
}

test "count, with an offset grid, a seam, a spike and an island" with scenarios {
  input = """
    spacing 2,3
    offset -1,1
    region field
    polygon -9,-8 3,-8 3,7 -9,7
    hole -7,-5 1,-5 1,4 -7,4
    polygon 3,-8 7,-8 13,-8 7,-8 7,7 3,7
    region isle
    polygon -7,-5 -1,-5 -7,4
    """
  with_tool(() => {
    expect run_command("count -", input: input)
      == printed([count_header, "field\t8\t40\t48", "isle\t1\t9\t3", "all regions\t-\t-\t51"])
  })
}

test "any area that holes leave is enough, even with no grid point in it" with scenarios {
  input = """
    spacing 10,10#metres
    region plot #1
    polygon 0,0 40,0 40,40 0,40#fence
    hole 0,0 40,0 40,39 39,40 0,40
    region tiny
    polygon 41,1 44,1 41,4
    hole 41,1 43,1 41,3
    """
  with_tool(() => {
    expect run_command("count -", input: input)
      == printed([count_header, "plot\t0\t1\t1", "tiny\t0\t0\t0", "all regions\t-\t-\t1"])
  })
}

test "a lone carriage return ends a line and its comment" with scenarios {
  with_tool(() => {
    expect run_command("count -", input: "region a\n{square} # field\rhole 1,1 3,1 3,3 1,3\n")
      == printed([count_header, "a\t0\t24\t24", "all regions\t-\t-\t24"])
    expect run_command("count -", input: "region a\r\n{square}\r\r# note\ncircle\r")
      == refused("line 5: expected spacing, offset, region, polygon or hole, but found 'circle'")
  })
}

test "a # doesn't cut a region's name short" with scenarios {
  with_tool(() => {
    expect run_command("count -", input: "spacing 1,1\nregion plot#1\n{square}\n") == refused(
      "line 2: a region's name can't have a #, so put a space before it if it starts a comment"
    )
  })
}

test "other comments may stand among a ring's corners" with scenarios {
  input = """
    region field
    # polygon 0,0 3,0
    polygon 0,0 6,0 # hole 1,1
    # hole in the fence
      6,6 0,6
    ## hole 4,4 5,4
    #   5,5 4,5
    hole 1,1 3,1
      3,3 1,3
    # hole
    """
  with_tool(() => {
    expect run_command("count -", input: input)
      == printed([count_header, "field\t16\t32\t48", "all regions\t-\t-\t48"])
  })
}

test "the rest of a commented-out hole doesn't join the outline" with scenarios {
  arguments =
    each("count -", "point - 1", "position - 0,0", "sample - 1", "allocate - 1", "stratify - 1")
  input = """
    region field
    polygon 0,0 40,0 40,40 0,40
    #hole 10,10 20,10

    # the pond, now drained
      20,20 10,20
    """
  with_tool(() => {
    expect run_command(arguments, input: input)
      == refused("line 6: these corners follow a commented-out polygon or hole, on line 3")
  })
}

test "a ring start that's commented out may have a comment of its own" with scenarios {
  comment = each("# hole #2", "#hole # pond")
  with_tool(() => {
    expect run_command("count -", input: "region field\npolygon 0,0 6,0\n{comment}\n  6,6 0,6\n")
      == refused("line 4: these corners follow a commented-out polygon or hole, on line 3")
  })
}

test "no command answers for a flawed file, even about a region that's sound" with scenarios {
  arguments =
    each("count -", "point - 1 -r west", "position - 0,0 -r west", "sample - 1 -s 1 -r west")
  with_tool(() => {
    expect run_command(arguments, input: "{farm}\npolygon 71,1 72,1 71,2")
      == refused("line 9: this polygon overlaps the one on line 8, near 71,1")
  })
}

test "a sample of one region is refused if two others overlap" with scenarios {
  input = """
    spacing 1,1
    offset 0,0
    region west
    polygon 0,0 2,0 2,2 0,2
    region east
    polygon 5,0 14,0 14,9 5,9
    region pond
    polygon 6,1 7,1 6,2
    """
  with_tool(() => {
    expect run_command("sample - 1 -r west -s 1", input: input)
      == refused("line 8: this polygon overlaps the one on line 6, near 6,1")
  })
}

test "no command answers if a polygon's holes leave none of it" with scenarios {
  arguments =
    each("count -", "point - 1", "position - 10,0", "sample - 1", "allocate - 1", "stratify - 1")
  holes = each("hole 0,0 4,0 4,4 0,4", "hole 0,0 4,0 4,4\nhole 0,0 4,4 0,4")
  with_tool(() => {
    expect run_command(arguments, input: "region a\npolygon 10,0 14,0 14,4\n{square}\n{holes}\n")
      == refused("line 3: this polygon's holes leave none of its area")
  })
}

test "a file that can't be used" with scenarios {
  with_tool(() => {
    expect run_command("count x") == refused("\"x\": no such file or folder", exit_code: 2)
    expect run_command("count -", input: "region")
      == refused("line 1: a region needs a name, of one word")
    expect run_command("count -", input: "{farm}\npolygon 1,1 2,1 1,2")
      == refused("line 9: this polygon overlaps the one on line 4, near 1,1")
  })
}

test "a damaged file is counted or refused" (position: u16, new_byte: u8?) {
  var input = copy farm.bytes
  index = Int(position) % input.size
  if new_byte is some(byte) { input[index] = byte } else { input.truncate(index) }
  _ = census.count_regions(Plan(shapes.parse(input))) catch Mistake { .. } { return }
}
