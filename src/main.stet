// Reads the command line, and prints the report that it asks for.
import cli
import io
import system
import ./folds { Catalog, Length }
import ./names { is_name, is_name_of }
import ./report
import ./sequences { Sequence }

// Folds chains of up to 14 beads on a square grid. In a sequence, H is sticky and P is plain.
type Command =
  | folds(beads: Length, ListOptions)  // list the distinct folds of a chain
  | stable(beads: Length, ListOptions)  // list the stable sequences, by shape
  | score(sequence: Sequence, fold: Text?, ScoreOptions)  // draw the best folds, or check your own
  | mutate(sequence: Sequence)  // try every single-bead change
  | paths(from: Sequence, to: Sequence?)  // trace the mutations that keep a stable sequence's shape
  | evolve(from: Sequence, to: Text?, EvolveOptions)  // trace how one shape evolves into another

data ListOptions {
  draw: Bool,  // draw each fold
}

data ScoreOptions {
  all: Bool,  // without FOLD, show every best fold, however many tie
}

data EvolveOptions {
  all: Bool,  // without TO, show every new shape, however hard it is to reach
}

Command is cli.Cli

// The commands that take a fold's name, with the operand's name and what it may be, for refusals.
table NamingCommand | operand: LogLine | allowed: LogLine {
  score             | "FOLD"           | "the letters R, U, L and D, or - for one bead"
  evolve            | "TO"             | "1 to 14 letters H or P, or a shape's name"
}

const naming_help = """
  score's FOLD names a fold. evolve's TO names a fold, or is a sequence.
  A name has a letter for each step: R (right), U (up), L (left) or D (down).
  So 4 beads take 3 letters, as in RUL, and one bead's fold is named -.
  You may rotate or mirror a fold, but always start its name at bead 1.
  """

// A page says how to write a name if it shows an operand that takes one. Those are the pages of the
// naming commands, and the main help, which lists every command. `command` is empty for that one.
fn help_page(command: Str, lines: [LogLine]) -> Text {
  usage = lines.map(line => "{line}\n").join("")
  shows_a_name = command.is_empty() or NamingCommand.from_name(command) is not none
  if shows_a_name { "{usage}\n{naming_help}\n" } else { usage }
}

// Returns what to print for a command line, which may be the help.
fn run(words: [Str]) -> Text {
  command = cli.parse<Command>("chains", words) catch e {
    if e.reason is not :help { fail e }
    return help_page(e.command, e.help)
  }

  match command {
    :folds(length, options) => report.fold_list(Catalog(length), options.draw)
    :stable(length, options) => report.stable_list(Catalog(length), options.draw)
    :score(sequence, none, options) =>
      report.score(Catalog(sequence.length()), sequence, options.all)
    :score(sequence, some(name), options) => {
      if options.all { fail mistake("--all can't be given with FOLD") }
      check_fold(sequence, name)
    }
    :mutate(sequence) => report.mutation_scan(Catalog(sequence.length()), sequence)
    :paths(start, none) => report.all_paths(Catalog(start.length()), start)
    :paths(start, some(goal)) => {
      check_lengths(start, goal)
      report.one_path(Catalog(start.length()), start, goal)
    }
    :evolve(start, none, options) => report.new_shapes(Catalog(start.length()), start, options.all)
    :evolve(start, some(target), options) => {
      if options.all { fail mistake("--all can't be given with TO") }
      evolve_to(start, target)
    }
  }
}

fn check_fold(sequence: Sequence, name: Str) -> Text {
  claim succeeds == is_name(name, sequence.length())

  // The page is about the fold that was named.
  claim if succeeds {
    any at, fold in Catalog(sequence.length()).folds {
      is_name_of(name, fold)
        and result == report.named_fold(Catalog(sequence.length()), sequence, at)
    }
  }

  (catalog, at) = read_name(name, sequence.length(), :score)
  report.named_fold(catalog, sequence, at)
}

// The target is a sequence or a fold's name. The two have no letter in common.
fn evolve_to(start: Sequence, target: Str) -> Text {
  claim if is_name(target, start.length()) { report.evolution_to_fold called }

  // The search is for the fold that was named.
  claim before report.evolution_to_fold(catalog, _, at) { is_name_of(target, catalog.folds[at]) }

  if Sequence.read(target) is some(goal) {
    check_lengths(start, goal)
    return report.evolution_to_sequence(Catalog(start.length()), start, goal)
  }

  (catalog, at) = read_name(target, start.length(), :evolve)
  report.evolution_to_fold(catalog, start, at)
}

// Returns the catalog of that many beads, and the place in it of the fold that was named. A catalog
// takes a moment to make, so the mistakes that don't need one are refused first.
fn read_name(name: Str, beads: Length, command: NamingCommand) -> (Catalog, Int) {
  points = names.follow(name) else fail mistake("{command.operand} has to be {command.allowed}")
  if points.size != beads { fail wrong_name_length(beads) }

  catalog = Catalog(beads)
  at = names.find_fold(catalog, points)
    else fail mistake("{command.operand} puts two beads on one point")
  (catalog, at)
}

// Refuses a name that's for another number of beads, by saying what this many need.
fn wrong_name_length(beads: Length) -> cli.Error {
  if beads == 1 { return mistake("a fold of 1 bead is named -") }
  letters = system.unquoted_line((beads - 1).with_noun("letter"))
  mistake("a fold of {beads} beads is named by {letters}, one for each step from bead 1")
}

fn check_lengths(start: Sequence, goal: Sequence) {
  if goal.length() != start.length() { fail mistake("FROM and TO have to be the same length") }
}

// Refuses the command line, as `cli.parse` does for the mistakes that it finds itself.
fn mistake(message: LogLine) -> cli.Error { cli.invalid("chains", message) }

fn main() -> u8 {
  // Everything is printed by the call that notices lost output, and 0 means that it succeeded.
  claim never uses Console except [io.with_stdout]
  claim if result == 0 { io.with_stdout returned _ }

  output = run(Env.args().map(word => word[..])) catch e {
    return match e {
      cli.Error(problem) => io.report(2, "chains: {problem} (see --help)")
      report.NoPath(no_path) => io.report(1, "chains: {system.unquoted_line(no_path.reason)}")
    }
  }

  io.with_stdout(add => add(output)) catch e {
    // The reader has stopped, and SIGPIPE is ignored, so end as a shell would report that signal.
    if e.reason is :closed { return 141 }
    return io.report(3, "chains: the output is incomplete: {e}")
  }

  0
}
