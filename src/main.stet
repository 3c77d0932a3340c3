// Reads the command line, and prints the report that it asks for.
import cli
import io
import ./folds { Catalog, Length }
import ./report

// Folds chains of up to 14 beads on a square grid.
type Command =
  | folds(beads: Length)  // list the distinct folds of a chain

Command is cli.Cli

fn run(command: Command) -> Text {
  match command {
    :folds(length) => report.fold_list(Catalog(length))
  }
}

fn main() -> u8 {
  command = cli.read<Command>("chains") catch e { return cli.report(e) }
  output = run(command)
  io.with_stdout(add => add(output)) catch e {
    return io.report(3, "chains: the output is incomplete: {e}")
  }

  0
}
