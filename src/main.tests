// What the tests in commands/ share. They run the real main on a simulated machine.
import server/scenarios { CommandResult }

pub const farm = """
  spacing 10,10

  region west
  polygon 0,0 40,0 40,40 0,40
  hole 5,5 25,5 25,25 5,25

  region east
  polygon 40,0 80,0 40,40
  """

pub const coast = """
  spacing 10,10
  offset 0,0
  region west
  polygon 0,0 40,0 40,40 0,40
  region east
  polygon 40,0 70,0 70,40 40,40
  region isle
  polygon 100,0 110,0 100,10
  region rock
  polygon 81,1 84,1 81,4
  """

pub const districts = """
  region west
  polygon 0,0 2,0 2,2 0,2
  region east
  polygon 2,0 4,0 4,2 2,2
  region north
  polygon 0,2 4,2 4,3 0,3
  """

pub const commas = """
  region a
  polygon 0,0 1,0 1,1 0,1
  region b
  polygon 3,0 4,0 4,1 3,1
  region a,b
  polygon 6,0 7,0 7,1 6,1
  region c
  polygon 9,0 10,0 10,1 9,1
  """

// What `stratify coast 6 --seed 7` prints.
pub const first_wave = "20\t30,40\twest\t25\t3\n11\t20,0\twest\t25\t3\n12\t20,10\twest\t25\t3\n"
  + "10\t60,40\teast\t15\t2\n14\t70,30\teast\t15\t2\n3\t110,0\tisle\t3\t1\n"

pub const count_header = "region\tinterior\tboundary\tassigned"
pub const share_header = "region\tavailable\tshare"

pub fn with_tool(scene: fn()) {
  scenarios.run(
    main,
    autostart: false,
    files: [("farm", farm), ("coast", coast), ("map", districts)],
    scene,
  )
}

pub fn printed(lines: [Str]) -> CommandResult { CommandResult { stdout: lines.join("\n") + "\n" } }

pub fn refused(message: Str, exit_code: u8 = 1) -> CommandResult {
  CommandResult { exit_code, stderr: "gridpoints: {message}\n" }
}

pub fn points_of(output: Str) -> List<Text> {
  output.lines().map(line => "{line.words().list()[1]}")
}
