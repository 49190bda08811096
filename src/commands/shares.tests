// Sharing a sample out, with `allocate` and `stratify`.
import server/scenarios { CommandResult, run_command }
import /src/main { first_wave, points_of, printed, refused, share_header, with_tool }

test "allocate" with scenarios {
  with_tool(() => {
    expect run_command("allocate coast 5") == printed([
      share_header,
      "west\t25\t3",
      "east\t15\t1",
      "isle\t3\t1",
      "rock\t0\t0",
      "all regions\t43\t5",
    ])
    expect run_command("allocate coast 0 --min 0").stdout.ends_with("all regions\t43\t0\n")
    expect run_command("allocate coast 43 --min 1{"0".repeat(50)}")
      == run_command("allocate coast 43")
  })
}

test "a huge size is shared out exactly" with scenarios {
  (e20, e27, e39) = ("0".repeat(20), "0".repeat(27), "0".repeat(39))
  input = """
    region a
    polygon 1,1 1{e20},1 1{e20},1{e20} 1,1{e20}
    region b
    polygon 1{e20},1 4{e20},1 4{e20},1{e20} 1{e20},1{e20}
    region c
    polygon -5,0 -4,0 -5,1
    """
  with_tool(() => {
    expect run_command("allocate - 100{e27}2 --min 0", input: input) == printed([
      share_header,
      "a\t1{e39}0\t25{e27}1",
      "b\t3{e39}0\t75{e27}1",
      "c\t3\t0",
      "all regions\t4{e39}3\t100{e27}2",
    ])
  })
}

test "a size that can't be shared out is refused, with the total that it misses" with scenarios {
  command = each("allocate", "stratify -s 7")
  with_tool(() => {
    expect run_command("{command} coast 10 --min 4")
      == refused("can't share out only 10: the starting shares add up to 11")
    expect run_command("{command} coast 44")
      == refused("can't share out 44: the available points add up to 43")
  })
}

test "stratify, however its seed is spelled" with scenarios {
  seed = each("--seed 7", "-s 007")
  with_tool(() => {
    expect run_command("stratify coast 6 {seed}") == CommandResult { stdout: first_wave }
    expect run_command("stratify coast 0 --min 0 {seed}") == CommandResult {}
  })
}

test "a larger stratified sample has every point of a smaller one" (seed: u64) with scenarios {
  with_tool(() => {
    var smaller = Set<Text>()
    for size in 3..=37 {
      output = run_command("stratify coast {size} -s {seed} --skip -", input: first_wave).stdout
      larger = Set.of(points_of(output))
      expect larger.size == size and larger.has_all(smaller)
      smaller = larger
    }
  })
}
