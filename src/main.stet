// Reads the command line, and prints the report that it asks for.
import cli
import io
import system
import ./folds { Catalog, Length }
import ./lattice { is_walk, lists_contacts }
import ./names
import ./report
import ./sequences { Sequence }
import ./symmetry { Symmetry }

// Folds chains of up to 14 beads on a square grid. In a sequence, H is sticky and P is plain.
type Command =
  | folds(beads: Length, ListOptions)  // list the distinct folds of a chain
  | stable(beads: Length, ListOptions)  // list the stable sequences, by shape
  | score(sequence: Sequence, fold: Text?, ScoreOptions)  // draw the best folds, or check your own
  | mutate(sequence: Sequence)  // try every single-bead change
  | paths(from: Sequence, to: Sequence?)  // trace the mutations that keep a stable sequence's shape
  | evolve(from: Sequence, to: Text?, EvolveOptions)  // trace how one shape evolves into another

data ListOptions {
  draw: Bool,  // draw each fold
}

data ScoreOptions {
  all: Bool,  // without FOLD, show every best fold, however many tie
}

data EvolveOptions {
  all: Bool,  // without TO, show every new shape, however hard it is to reach
}

Command is cli.Cli

const naming_help = """
  score's FOLD names a fold. evolve's TO names a fold, or is a sequence.
  A name has a letter for each step: R (right), U (up), L (left) or D (down).
  So 4 beads take 3 letters, as in RUL, and one bead's fold is named -.
  You may rotate or mirror a fold, but always start its name at bead 1.
  """

// `command` is empty for the main help.
fn help_page(command: Str, lines: [LogLine]) -> Text {
  usage = lines.map(line => "{line}\n").join("")
  if command is "" | "score" | "evolve" { "{usage}\n{naming_help}\n" } else { usage }
}

// Returns what to print for a command line, which may be the help.
fn run(words: [Str]) -> Text {
  command = cli.parse<Command>("chains", words) catch e {
    if e.reason is not :help { fail e }
    return help_page(e.command, e.help)
  }

  match command {
    :folds(length, options) => report.fold_list(Catalog(length), options.draw)
    :stable(length, options) => report.stable_list(Catalog(length), options.draw)
    :score(sequence, none, options) =>
      report.score(Catalog(sequence.length()), sequence, options.all)
    :score(sequence, some(name), options) => {
      if options.all { fail cli.invalid("chains", "--all can't be given with FOLD") }
      check_fold(sequence, name)
    }
    :mutate(sequence) => report.mutation_scan(Catalog(sequence.length()), sequence)
    :paths(start, none) => report.all_paths(Catalog(start.length()), start)
    :paths(start, some(goal)) => {
      check_lengths(start, goal)
      report.one_path(Catalog(start.length()), start, goal)
    }
    :evolve(start, none, options) => report.new_shapes(Catalog(start.length()), start, options.all)
    :evolve(start, some(target), options) => {
      if options.all { fail cli.invalid("chains", "--all can't be given with TO") }
      evolve_to(start, target)
    }
  }
}

fn check_fold(sequence: Sequence, name: Str) -> Text {
  // Every fold of that many beads is accepted, and nothing else is.
  claim succeeds
    == (names.follow(name) is some(typed) and typed.size == sequence.length() and is_walk(typed))

  // The page is about a fold with just the contacts that the name has, as it was typed.
  claim if succeeds and names.follow(name) is some(typed) {
    any at, fold in Catalog(sequence.length()).folds {
      lists_contacts(fold.contacts, typed)
        and (any symmetry: Symmetry { symmetry.maps(typed, fold.points) })
        and result == report.own_fold(Catalog(sequence.length()), sequence, at)
    }
  }

  points = names.follow(name)
    else fail cli.invalid("chains", "FOLD has to be the letters R, U, L and D, or - for one bead")
  if points.size != sequence.length() { fail wrong_name_length(sequence.length()) }

  catalog = Catalog(sequence.length())
  own = names.find_fold(catalog, points)
    else fail cli.invalid("chains", "FOLD puts two beads on one point")
  report.own_fold(catalog, sequence, own)
}

// The target is a sequence or a shape's name. The two have no letter in common.
fn evolve_to(start: Sequence, target: Str) -> Text {
  // A name is only ever taken as the fold that it spells from bead 1, rotated or mirrored.
  claim before report.evolution_to_shape(catalog, _, shape) {
    names.follow(target) is some(typed)
      and any symmetry: Symmetry { symmetry.maps(typed, catalog.folds[shape].points) }
  }

  // No fold of that many beads is refused as a mistake.
  claim if names.follow(target) is some(typed) and typed.size == start.length() and is_walk(typed) {
    report.evolution_to_shape called
  }

  if Sequence.read(target) is some(goal) {
    check_lengths(start, goal)
    return report.evolution_to_sequence(Catalog(start.length()), start, goal)
  }

  points = names.follow(target)
    else fail cli.invalid("chains", "TO has to be 1 to 14 letters H or P, or a shape's name")
  if points.size != start.length() { fail wrong_name_length(start.length()) }

  catalog = Catalog(start.length())
  shape = names.find_fold(catalog, points)
    else fail cli.invalid("chains", "TO puts two beads on one point")
  report.evolution_to_shape(catalog, start, shape)
}

// Refuses a name that's for another number of beads, by saying what this many need.
fn wrong_name_length(beads: Length) -> cli.Error {
  if beads == 1 { return cli.invalid("chains", "a fold of 1 bead is named -") }
  letters = system.unquoted_line((beads - 1).with_noun("letter"))
  cli.invalid(
    "chains",
    "a fold of {beads} beads is named by {letters}, one for each step from bead 1",
  )
}

fn check_lengths(start: Sequence, goal: Sequence) {
  if goal.length() != start.length() {
    fail cli.invalid("chains", "FROM and TO have to be the same length")
  }
}

fn main() -> u8 {
  // Everything is printed by the call that notices lost output, and 0 means that it succeeded.
  claim never uses Console except [io.with_stdout]
  claim if result == 0 { io.with_stdout returned _ }

  output = run(Env.args().map(word => word[..])) catch e {
    return match e {
      cli.Error(problem) => io.report(2, "chains: {problem} (see --help)")
      report.NoPath(no_path) => io.report(1, "chains: {system.unquoted_line(no_path.reason)}")
    }
  }

  io.with_stdout(add => add(output)) catch e {
    // The reader has stopped, and SIGPIPE is ignored, so end as a shell would report that signal.
    if e.reason is :closed { return 141 }
    return io.report(3, "chains: the output is incomplete: {e}")
  }

  0
}
