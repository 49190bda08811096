// Reads the command line and the shapes file, and prints the answers.
import cli
import io
import system
import ./census
import ./shapes { Mistake, Shapes }
import ./whole { Whole }

// Counts the grid points in polygons. FILE lists the shapes, and may be - for standard input.
type Command =
  | count(file: cli.FileOrDash)  // print each region's interior, boundary and assigned counts

Command is cli.Cli

fn read_shapes(file: cli.FileOrDash) -> Shapes {
  shapes.parse(io.reader_or_stdin(file.path()).read_all())
}

fn print_counts(all_shapes: Shapes) {
  var table_text = "region\tinterior\tboundary\tassigned\n", total = Whole(0)
  for at, counts in census.count_regions(all_shapes) {
    name = all_shapes.regions[at].name
    table_text += "{name}\t{counts.interior}\t{counts.boundary}\t{counts.assigned}\n"
    total = total.add(counts.assigned)
  }

  // No region's name has a space, so this row can't be taken for one.
  Console.print("{table_text}all regions\t-\t-\t{total}")
}

fn run(command: Command) {
  match command {
    :count(file) => print_counts(read_shapes(file))
  }
}

fn report(exit_code: u8, message: Str) -> u8 {
  io.report(exit_code, "gridpoints: {system.unquoted_line(message)}")
}

fn main() -> u8 {
  command = cli.read<Command>("gridpoints") catch e { return cli.report(e) }
  run(command) catch e {
    return match e {
      Mistake(mistake) => report(1, "{mistake}")
      io.Error(failure) => report(2, "{failure}")
    }
  }

  0
}
