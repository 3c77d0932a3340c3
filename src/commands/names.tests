// Tests how `score` and `evolve` read the name of a fold, and how they refuse a bad one.
import server/scenarios { run_command }
import ../main { expect_output, expect_refusal, with_tool }
import ../model

test "score takes a fold in any case and position, and says when it's the shape" with scenarios {
  expect_output(
    "score hhpphpppphp ddlullurru",
    """
      HHPPHPPPPHP has 3 contacts in RRULUULDDL.
      No fold beats it, so HHPPHPPPPHP is stable in this shape.

      RRULUULDDL
           ○8───○7
           │    │
           ○9   ○6
           │    │
      ○11──●10··●5───○4
           :    :    │
           ●1───●2───○3

      ● sticky (H)   ○ plain (P)   ── bond   ·· contact
      """,
  )
}

test "evolve takes a shape's name, in any case and position" with scenarios {
  expect_output(
    "evolve hphphphh ddlulur",
    """
      HPHPHPHH reaches RRULULD in 3 steps, via 1 unstable sequence.

      Step  Bead  Change  Sequence  Shape    Effect
         0                HPHPHPHH  RUULLDR  start
         1     7  H → P   HPHPHPPH  RUULLDR  keeps the shape
         2     2  P → H   HHHPHPPH  none     loses stability
         3     3  H → P   HHPPHPPH  RRULULD  becomes stable

      Step 0          Step 3
      HPHPHPHH        HHPPHPPH
      RUULLDR         RRULULD
      ○6───●5───○4    ○7───○6
      │    :    │     │    │
      ●7───●8···●3    ●8···●5───○4
           :    │     :    :    │
           ●1───○2    ●1───●2───○3

      ● sticky (H)   ○ plain (P)   ── bond   ·· contact
      """,
  )
}

test "the best shape, named from its last bead, is just another fold" with scenarios {
  expect_output(
    "score HHPPHPPPPHP RUURDDRDLL",
    """
      HHPPHPPPPHP has 0 contacts in RUURDDRDLL.
      852 folds beat it, and the best score is 3 contacts.

      RUURDDRDLL
           ○4───●5
           │    │
           ○3   ○6
           │    │
      ●1───●2   ○7───○8
                     │
           ○11──●10──○9

      ● sticky (H)   ○ plain (P)   ── bond   ·· contact
      """,
  )
}

// Tries each command that the help lists, so that a new one is found too.
fn commands_that_take_names() -> List<Text> {
  rows = run_command("--help").stdout.lines().filter(line => line.starts_with("  "))
  commands = rows.map(row => copy row.trim().cut(' ').0)
  found = commands.filter(command => run_command("{command} HPPH RUL").exit_code == 0)
  expect found.has("score") and found.has("evolve")
  found
}

// Names a drawing as a student would, who knows nothing but what this help says.
fn name_by_help(help: Str, points: [(Int, Int)]) -> Text {
  expect help.contains("a letter for each step") and help.contains("start its name at bead 1")
  var name = ""
  for bead in 1..points.size {
    (from, to) = (points[bead - 1], points[bead])
    direction = match (to.0 - from.0, to.1 - from.1) {
      (1, 0) => "right"
      (0, 1) => "up"
      (-1, 0) => "left"
      else => "down"
    }

    (before, some(_)) = help.cut_text(" ({direction})") else panic("a letter is missing")
    name.add(before.last_bytes(1))
  }

  name
}

test "a name that follows a command's help is taken as the fold that was drawn" with scenarios {
  beads = each(2..=6)
  listed = Map.of(model.listed_folds(beads), name => (model.class_of(name), name))
  with_tool(() => {
    for command in commands_that_take_names() {
      help = run_command("{command} --help").stdout
      for walk in model.walks(beads) {
        name = name_by_help(help, model.points_of(walk))
        answer = run_command("{command} {"H".repeat(beads)} {name}")

        // The first line names the fold, even if it's to say that no sequence is stable in it.
        first_line = (answer.stdout + answer.stderr).lines()[0].trim_suffix(".")
        expect answer.exit_code != 2 and first_line.words().has(listed[model.class_of(walk)])
      }
    }
  })
}

test "score says what's wrong with a fold" with scenarios {
  (arguments, message): (Str, Str) = each(
    ("HPPH RUX", "FOLD has to be the letters R, U, L and D, or - for one bead"),
    ("HPPH HPPH", "FOLD has to be the letters R, U, L and D, or - for one bead"),
    ("H ''", "FOLD has to be the letters R, U, L and D, or - for one bead"),
    ("HPPHH RULD", "FOLD puts two beads on one point"),
    ("HPH RL", "FOLD puts two beads on one point"),
    ("HPPH RUL --all", "--all can't be given with FOLD"),
    ("--all HPPH RUL", "--all can't be given with FOLD"),
  )

  expect_refusal("score {arguments}", 2, "{message} (see --help)")
}

test "evolve says what's wrong with its target" with scenarios {
  (arguments, message): (Str, Str) = each(
    ("HPPH HPPHH", "FROM and TO have to be the same length"),
    ("HPPH HPPX", "TO has to be 1 to 14 letters H or P, or a shape's name"),
    ("HPPH RUH", "TO has to be 1 to 14 letters H or P, or a shape's name"),
    ("HPPH HHHHHHHHHHHHHHH", "TO has to be 1 to 14 letters H or P, or a shape's name"),
    ("HPPHPH RULDD", "TO puts two beads on one point"),
    ("HPH RL", "TO puts two beads on one point"),
    ("HPPH HHHH --all", "--all can't be given with TO"),
    ("HPPH RRU --all", "--all can't be given with TO"),
  )

  expect_refusal("evolve {arguments}", 2, "{message} (see --help)")
}

test "a name of the wrong length is refused with what the sequence needs" with scenarios {
  (arguments, needs): (Str, Str) = each(
    ("HPPH RULL", "4 beads is named by 3 letters, one for each step from bead 1"),
    ("HPPH RU", "4 beads is named by 3 letters, one for each step from bead 1"),
    ("HPPH RRRRRRRRRRRRRRRR", "4 beads is named by 3 letters, one for each step from bead 1"),
    ("HPPH -", "4 beads is named by 3 letters, one for each step from bead 1"),
    ("HPHPHPHH RRULULDD", "8 beads is named by 7 letters, one for each step from bead 1"),
    ("HP RU", "2 beads is named by 1 letter, one for each step from bead 1"),
    ("H R", "1 bead is named -"),
  )

  expect_refusal("{each("score", "evolve")} {arguments}", 2, "a fold of {needs} (see --help)")
}

// Returns the name of a straight fold that's as long as the refusal asks for.
fn name_by_refusal(refusal: Str) -> Text {
  if refusal.contains(" is named - ") { return "-" }
  (_, some(needs)) = refusal.cut_text(" is named by ") else panic("no length is given")
  "R".repeat(needs.cut(' ').0.to_int() else panic("the length isn't a number"))
}

test "every name of the wrong length is told a length that's then accepted" with scenarios {
  beads = each(1..=14)
  sequence = "H".repeat(beads)
  with_tool(() => {
    for command in commands_that_take_names() {
      var retries = Set<Text>()
      for steps in 0..=16 {
        if steps == beads - 1 { continue }

        // From 4 steps on, this also puts two beads on one point.
        name = if steps == 0 { "-" } else { "RULDRULDRULDRULD"[..steps] }
        refusal = run_command("{command} {sequence} {name}")
        expect refusal.exit_code == 2 and refusal.stdout.is_empty()
        _ = retries.add(name_by_refusal(refusal.stderr))
      }

      // evolve exits with 1 if it accepts a fold, but no sequence is stable in it.
      for name in retries {
        expect run_command("{command} {sequence} {name}").exit_code is 0 | 1
      }
    }
  })
}
