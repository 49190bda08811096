// Reads the command line and the shapes file, and prints the answers.
must only panic explicitly

import cli
import io
import system
import ./allocation
import ./catalog { Catalog }
import ./census
import ./choice { SpelledName, UnknownName }
import ./plan { Plan }
import ./point { Point }
import ./refusal { Refusal }
import ./shapes { Mistake, Shapes }
import ./skip_list { WrongLine }
import ./skipping { chosen_pool }
import ./strata { Strata }
import ./territory { Territory }
import ./whole { Count, Whole }

// Counts, numbers and samples the grid points in polygons. A FILE or LIST of - is standard input.
type Command =
  // print each region's interior, boundary and assigned counts
  | count(file: cli.FileOrDash)
  // print the point at each position, counting from 1 by x and then by y
  | point(file: cli.FileOrDash, position: Positions, Locating)
  // print the position of each point, which is written as X,Y
  | position(file: cli.FileOrDash, point: Points, Locating)
  // print different points, chosen at random
  | sample(file: cli.FileOrDash, size: Count, Sampling)
  // print each region's share of a sample
  | allocate(file: cli.FileOrDash, size: Count, Sharing)
  // print each region's share of different points, chosen at random
  | stratify(file: cli.FileOrDash, size: Count, Stratifying)

type Positions = List<Whole> where it.size > 0
type Points = List<Point> where it.size > 0

data Locating {
  region: Text?,  // number only these regions' points, as in east,north
}

data Sampling {
  region: Text?,          // number and draw only these regions' points, as in east,north
  skip: cli.FileOrDash?,  // leave out the points that this file lists
  seed: u64?,             // draw the same sample as other runs with this seed
}

data Sharing {
  min: Count = Whole(1),  // start each region's share at this many points
  skip: cli.FileOrDash?,  // leave out the points that this file lists
}

data Stratifying {
  min: Count = Whole(1),  // start each region's share at this many points
  skip: cli.FileOrDash?,  // leave out the points that this file lists
  seed: u64?,             // draw the same sample as other runs with this seed
}

Command is cli.Cli

Sampling is cli.Cli {
  region as "-r --region NAME,...", skip as "--skip LIST", seed as "-s --seed N"
}

Locating is cli.Cli { region as "-r --region NAME,..." }
Sharing is cli.Cli { min as "--min K", skip as "--skip LIST" }

Stratifying is cli.Cli {
  min as "--min K", skip as "--skip LIST", seed as "-s --seed N"
}

type BothAreStandardInput {}

fn read_file(file: cli.FileOrDash) -> List<u8> { io.reader_or_stdin(file.path()).read_all() }

fn read_shapes(file: cli.FileOrDash) -> Shapes { shapes.parse(read_file(file)) }

// With no skip list, it returns an empty one.
fn read_shapes_and_list(file: cli.FileOrDash, skip: cli.FileOrDash?) -> (Shapes, List<u8>) {
  list_file = skip else return (read_shapes(file), [])
  if file.path() is none and list_file.path() is none { fail BothAreStandardInput {} }

  (shapes_bytes, list) = (read_file(file), read_file(list_file))
  (shapes.parse(shapes_bytes), list)
}

fn count_table(all_shapes: Shapes) -> Text {
  regions = census.count_regions(Plan(all_shapes))
  var table_text = "region\tinterior\tboundary\tassigned\n"
  for at, counts in regions {
    name = all_shapes.regions[at].name
    table_text += "{name}\t{counts.interior}\t{counts.boundary}\t{counts.assigned}\n"
  }

  // No region's name has a space, so this row can't be taken for one.
  "{table_text}all regions\t-\t-\t{census.total_assigned(regions)}"
}

fn share_table(all_shapes: Shapes, strata: Strata) -> Text {
  proved require strata.shares.size == all_shapes.regions.size

  available = strata.available
  var table_text = "region\tavailable\tshare\n"
  for at, share in strata.shares {
    table_text += "{all_shapes.regions[at].name}\t{available[at]}\t{share}\n"
  }

  "{table_text}all regions\t{allocation.total(available)}\t{allocation.total(strata.shares)}"
}

// Reports the seed, so that the sample can be drawn again.
fn fresh_seed() -> u64 {
  seed = Random.bytes(8).load_le64(0)
  Log.line("gridpoints: using --seed {seed}")
  seed
}

fn run(command: Command, print: fn(Str) fails io.Error) {
  match command {
    :count(file) => print(count_table(read_shapes(file)))
    :point(file, positions, locating) => {
      catalog = Catalog(Territory(read_shapes(file), locating.region))
      print(positions.map(position => catalog.line_at(position)).join("\n"))
    }
    :position(file, points, locating) => {
      catalog = Catalog(Territory(read_shapes(file), locating.region))
      print(points.map(point => catalog.line_of(point)).join("\n"))
    }
    :sample(file, size, sampling) => {
      (all_shapes, list) = read_shapes_and_list(file, sampling.skip)
      pool = chosen_pool(Territory(all_shapes, sampling.region), list)
      pool.sample(size, sampling.seed else fresh_seed(), line => print(line))
    }
    :allocate(file, size, sharing) => {
      (all_shapes, list) = read_shapes_and_list(file, sharing.skip)
      print(share_table(all_shapes, Strata(Territory(all_shapes), list, size, sharing.min)))
    }
    :stratify(file, size, stratifying) => {
      (all_shapes, list) = read_shapes_and_list(file, stratifying.skip)
      strata = Strata(Territory(all_shapes), list, size, stratifying.min)
      strata.draw(stratifying.seed else fresh_seed(), line => print(line))
    }
  }
}

fn report(exit_code: u8, message: Str) -> u8 {
  io.report(exit_code, "gridpoints: {system.unquoted_line(message)}")
}

fn main() -> u8 {
  command = cli.read<Command>("gridpoints", reject_repeats: true) catch e { return cli.report(e) }
  io.with_stdout(add => run(command, line => add("{line}\n"))) catch e {
    return match e {
      Mistake(mistake) => report(1, "{mistake}")
      WrongLine(wrong) => report(1, "{wrong}")
      UnknownName(unknown) => report(1, "there's no region named '{unknown.name}'")
      SpelledName(spelled) =>
        report(1, "region '{spelled.name}' has a comma in its name, so it can only be chosen alone")
      Refusal(refusal) => report(1, refusal.message)
      BothAreStandardInput(_) => report(2, "FILE and LIST can't both be standard input")
      io.Error(failure) => report(2, "{failure}")
    }
  }

  0
}
