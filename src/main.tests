// These tests run the real main on a simulated machine.
import system { FakeEnv, FakeLog, FakeStdout }
import server/scenarios { CommandResult, run_command }
import ./model

fn with_tool(scene: fn()) { scenarios.run(main, autostart: false, scene) }

fn expect_output(arguments: Str, lines: Str) {
  with_tool(() => {
    expect run_command(arguments) == CommandResult { stdout: "{lines}\n" }
  })
}

fn expect_refusal(arguments: Str, exit_code: u8, message: Str) {
  with_tool(() => {
    expect run_command(arguments) == CommandResult { exit_code, stderr: "chains: {message}\n" }
  })
}

const how_to_name = """
  score's FOLD names a fold. evolve's TO names a fold, or is a sequence.
  A name has a letter for each step: R (right), U (up), L (left) or D (down).
  So 4 beads take 3 letters, as in RUL, and one bead's fold is named -.
  You may rotate or mirror a fold, but always start its name at bead 1.
  """

test "the help lists the commands, and says how to name a fold" with scenarios {
  expect_output(each("--help", "-h", "help", "help help", "--help folds"), """
    usage: chains COMMAND
    Folds chains of up to 14 beads on a square grid. In a sequence, H is sticky and P is plain.
      folds BEADS            list the distinct folds of a chain
      stable BEADS           list the stable sequences, by shape
      score SEQUENCE [FOLD]  draw the best folds, or check your own
      mutate SEQUENCE        try every single-bead change
      paths FROM [TO]        trace the mutations that keep a stable sequence's shape
      evolve FROM [TO]       trace how one shape evolves into another
      -h, --help

    {how_to_name}
    """)
}

test "score's help says how to name a fold" with scenarios {
  expect_output(each("score --help", "score -h", "help score", "score HPPH RULL -h"), """
    usage: chains score [options] SEQUENCE [FOLD]
    draw the best folds, or check your own
      --all  without FOLD, show every best fold, however many tie
      -h, --help

    {how_to_name}
    """)
}

test "evolve's help says how to name a fold" with scenarios {
  expect_output(each("evolve --help", "evolve -h", "help evolve", "evolve --all HPPH -h"), """
    usage: chains evolve [options] FROM [TO]
    trace how one shape evolves into another
      --all  without TO, show every new shape, however hard it is to reach
      -h, --help

    {how_to_name}
    """)
}

test "the other commands' help ends with their options" with scenarios {
  command = each("folds", "stable", "mutate", "paths")
  request = each("{command} --help", "help {command}", "{command} -h score")
  with_tool(() => {
    help = run_command(request).stdout
    expect help.starts_with("usage: chains {command} ") and help.ends_with("\n  -h, --help\n")
  })
}

// Tries each command that the help lists, so that a new one is found too.
fn commands_that_take_names() -> List<Text> {
  rows = run_command("--help").stdout.lines().filter(line => line.starts_with("  "))
  commands = rows.map(row => copy row.trim().cut(' ').0)
  found = commands.filter(command => run_command("{command} HPPH RUL").exit_code == 0)
  expect found.has("score") and found.has("evolve")
  found
}

// Names a drawing as a student would, who knows nothing but what this help says.
fn name_by_help(help: Str, points: [(Int, Int)]) -> Text {
  expect help.contains("a letter for each step") and help.contains("start its name at bead 1")
  var name = ""
  for bead in 1..points.size {
    (from, to) = (points[bead - 1], points[bead])
    direction = match (to.0 - from.0, to.1 - from.1) {
      (1, 0) => "right"
      (0, 1) => "up"
      (-1, 0) => "left"
      else => "down"
    }

    (before, some(_)) = help.cut_text(" ({direction})") else panic("a letter is missing")
    name.add(before.last_bytes(1))
  }

  name
}

test "a name that follows a command's help is taken as the fold that was drawn" with scenarios {
  beads = each(2..=6)
  listed = Map.of(model.listed_folds(beads), name => (model.class_of(name), name))
  with_tool(() => {
    for command in commands_that_take_names() {
      help = run_command("{command} --help").stdout
      for walk in model.walks(beads) {
        name = name_by_help(help, model.points_of(walk))
        answer = run_command("{command} {"H".repeat(beads)} {name}")

        // The first line names the fold, even if it's to say that no sequence is stable in it.
        first_line = (answer.stdout + answer.stderr).lines()[0].trim_suffix(".")
        expect answer.exit_code != 2 and first_line.words().has(listed[model.class_of(walk)])
      }
    }
  })
}

test "a command that's missing or unknown is refused" with scenarios {
  expect_refusal("", 2, "a command is needed (see --help)")
  expect_refusal("scor H", 2, "unknown command scor. Did you mean score? (see --help)")
}

test "folds lists each fold by its steps" with scenarios {
  expect_output(
    "folds 4",
    """
      A chain of 4 beads has 5 distinct folds.

      RRR
      RRU
      RUR
      RUU
      RUL
      """,
  )
}

test "folds draws them on request" with scenarios {
  expect_output(
    "folds 3 --draw",
    """
      A chain of 3 beads has 2 distinct folds.

      RR              RU
      ○1───○2───○3         ○3
                           │
                      ○1───○2
      """,
  )
}

test "drawings that don't fit in 80 columns start a new row" with scenarios {
  expect_output(
    "folds 4 --draw",
    """
      A chain of 4 beads has 5 distinct folds.

      RRR                  RRU                  RUR                  RUU
      ○1───○2───○3───○4              ○4              ○3───○4              ○4
                                     │               │                    │
                           ○1───○2───○3         ○1───○2                   ○3
                                                                          │
                                                                     ○1───○2

      RUL
      ○4───○3
           │
      ○1───○2
      """,
  )
}

test "a single bead has one fold" with scenarios {
  expect_output("folds 1", "A chain of 1 bead has 1 distinct fold.\n\n-")
}

test "a length that's out of range is refused" with scenarios {
  expect_refusal("folds {each(0, 15, -1)}", 2, "BEADS: has to be from 1 to 14 (see --help)")
}

test "score finds a stable sequence's fold" with scenarios {
  expect_output(
    "score {each("HPPH", "hpph")}",
    """
      HPPH is stable: it has one best fold, with 1 contact.

      RUL
      ●4───○3
      :    │
      ●1───○2

      ● sticky (H)   ○ plain (P)   ── bond   ·· contact
      """,
  )
}

test "score draws each of a longer shape's contacts" with scenarios {
  expect_output(
    "score HHPPHPPPPHP",
    """
      HHPPHPPPPHP is stable: it has one best fold, with 3 contacts.

      RRULUULDDL
           ○8───○7
           │    │
           ○9   ○6
           │    │
      ○11──●10··●5───○4
           :    :    │
           ●1───●2───○3

      ● sticky (H)   ○ plain (P)   ── bond   ·· contact
      """,
  )
}

test "score draws six of the folds that tie" with scenarios {
  expect_output(
    "score PPHPH",
    """
      PPHPH isn't stable: 13 folds tie for best, with 0 contacts.

      RRRR                      RRRU                      RRUR
      ○1───○2───●3───○4───●5                   ●5                   ○4───●5
                                               │                    │
                                ○1───○2───●3───○4         ○1───○2───●3

      RRUU                      RRUL                      RURR
                ●5                   ●5───○4                   ●3───○4───●5
                │                         │                    │
                ○4              ○1───○2───●3              ○1───○2
                │
      ○1───○2───●3

      ● sticky (H)   ○ plain (P)   ── bond   ·· contact

      Those are the first 6. Add --all to see the rest.
      """,
  )
}

test "score shows the first few of many tied folds, or all of them" with scenarios {
  with_tool(() => {
    some_folds = run_command("score PPPPP").stdout
    expect some_folds.starts_with("PPPPP isn't stable: 13 folds tie for best, with 0 contacts.\n")
    expect some_folds.ends_with("\nThose are the first 6. Add --all to see the rest.\n")
    expect some_folds.words().filter(word => word.starts_with("R")).size == 6

    all_folds = run_command("score PPPPP --all").stdout
    expect all_folds.words().filter(word => word.starts_with("R")).size == 13
    expect not all_folds.contains("--all")
  })
}

// RULLDL is shown, and RULLDD, which ties with it, isn't.
test "the tied folds that score shows are the first in the listing" with scenarios {
  with_tool(() => {
    names =
      run_command("score HHHHHHP").stdout.words().filter(word => word.starts_with("R")).join(" ")
    expect names == "RRULLU RRULLL RUULDL RULURR RULURU RULLDL"
  })
}

test "a bad sequence is refused" with scenarios {
  expect_refusal(
    "score {each("HPX", "HHHHHHHHHHHHHHH")}",
    2,
    "SEQUENCE has to be 1 to 14 letters, each H (sticky) or P (plain) (see --help)",
  )
}

test "score checks a student's fold, and gives no other away" with scenarios {
  expect_output(
    "score HPPH RRR",
    """
      HPPH has 0 contacts in RRR.
      1 fold beats it, and the best score is 1 contact.

      RRR
      ●1───○2───○3───●4

      ● sticky (H)   ○ plain (P)   ── bond   ·· contact
      """,
  )
}

test "score takes a fold in any case and position, and says when it's the shape" with scenarios {
  expect_output(
    "score hhpphpppphp ddlullurru",
    """
      HHPPHPPPPHP has 3 contacts in RRULUULDDL.
      No fold beats it, so HHPPHPPPPHP is stable in this shape.

      RRULUULDDL
           ○8───○7
           │    │
           ○9   ○6
           │    │
      ○11──●10··●5───○4
           :    :    │
           ●1───●2───○3

      ● sticky (H)   ○ plain (P)   ── bond   ·· contact
      """,
  )
}

test "score draws the contacts of a fold that's nearly the best" with scenarios {
  expect_output(
    "score HHPPHPPPPHP RRULLLDDRR",
    """
      HHPPHPPPPHP has 2 contacts in RRULLLDDRR.
      1 fold beats it, and the best score is 3 contacts.

      RRULLLDDRR
      ○7───○6───●5───○4
      │         :    │
      ○8   ●1───●2───○3
      │    :
      ○9───●10──○11

      ● sticky (H)   ○ plain (P)   ── bond   ·· contact
      """,
  )
}

test "score counts the folds that beat one of 14 beads" with scenarios {
  expect_output(
    "score HPHPPHPHHPHHPH RRRRRRRRRULUU",
    """
      HPHPPHPHHPHHPH has 1 contact in RRRRRRRRRULUU.
      23,800 folds beat it, and the best score is 6 contacts.

      RRRRRRRRRULUU
                                              ●14
                                              │
                                              ○13
                                              │
                                              ●12──●11
                                              :    │
      ●1───○2───●3───○4───○5───●6───○7───●8───●9───○10

      ● sticky (H)   ○ plain (P)   ── bond   ·· contact
      """,
  )
}

test "a single bead is stable in its one fold" with scenarios {
  expect_output(
    "score H -",
    """
      H has 0 contacts in -.
      No fold beats it, so H is stable in this shape.

      -
      ●1

      ● sticky (H)   ○ plain (P)   ── bond   ·· contact
      """,
  )
}

test "an unbeaten fold doesn't make a sequence stable if others tie with it" with scenarios {
  expect_output(
    "score HPPP RUL",
    """
      HPPP has 0 contacts in RUL.
      No fold beats it, but 4 folds tie with it, so HPPP isn't stable.

      RUL
      ○4───○3
           │
      ●1───○2

      ● sticky (H)   ○ plain (P)   ── bond   ·· contact
      """,
  )
}

test "one fold that ties is worded in the singular" with scenarios {
  expect_output(
    "score HPPHH RULL",
    """
      HPPHH has 1 contact in RULL.
      No fold beats it, but 1 fold ties with it, so HPPHH isn't stable.

      RULL
      ●5───●4───○3
           :    │
           ●1───○2

      ● sticky (H)   ○ plain (P)   ── bond   ·· contact
      """,
  )
}

test "the best shape, named from its last bead, is just another fold" with scenarios {
  expect_output(
    "score HHPPHPPPPHP RUURDDRDLL",
    """
      HHPPHPPPPHP has 0 contacts in RUURDDRDLL.
      852 folds beat it, and the best score is 3 contacts.

      RUURDDRDLL
           ○4───●5
           │    │
           ○3   ○6
           │    │
      ●1───●2   ○7───○8
                     │
           ○11──●10──○9

      ● sticky (H)   ○ plain (P)   ── bond   ·· contact
      """,
  )
}

test "a fold may tie with just itself run backwards" with scenarios {
  with_tool(() => {
    expect run_command("score HHHPPHPH {each("RURULLD", "RUULDLD")}").stdout.lines()[1]
      == "No fold beats it, but 1 fold ties with it, so HHHPPHPH isn't stable."
  })
}

test "score says what's wrong with a fold" with scenarios {
  (arguments, message): (Str, Str) = each(
    ("HPPH RUX", "FOLD has to be the letters R, U, L and D, or - for one bead"),
    ("HPPH HPPH", "FOLD has to be the letters R, U, L and D, or - for one bead"),
    ("H ''", "FOLD has to be the letters R, U, L and D, or - for one bead"),
    ("HPPHH RULD", "FOLD puts two beads on one point"),
    ("HPH RL", "FOLD puts two beads on one point"),
    ("HPPH RUL --all", "--all can't be given with FOLD"),
    ("--all HPPH RUL", "--all can't be given with FOLD"),
  )

  expect_refusal("score {arguments}", 2, "{message} (see --help)")
}

test "mutate lists each change, and draws the new shapes" with scenarios {
  expect_output(
    "mutate HHPPHPPPPHP",
    """
      HHPPHPPPPHP is stable: it has one best fold, with 3 contacts.

      Bead  Change  Mutant       Contacts  Best folds  Effect
         1  H → P   PHPPHPPPPHP         2          10  loses stability
         2  H → P   HPPPHPPPPHP         2           3  loses stability
         3  P → H   HHHPHPPPPHP         3           1  keeps the shape
         4  P → H   HHPHHPPPPHP         3           3  loses stability
         5  H → P   HHPPPPPPPHP         1         109  loses stability
         6  P → H   HHPPHHPPPHP         3           9  loses stability
         7  P → H   HHPPHPHPPHP         4           1  changes the shape
         8  P → H   HHPPHPPHPHP         4           2  loses stability
         9  P → H   HHPPHPPPHHP         3           5  loses stability
        10  H → P   HHPPHPPPPPP         1         621  loses stability
        11  P → H   HHPPHPPPPHH         3           5  loses stability

      Of 11 changes: 1 keeps the shape, 1 changes the shape, 9 lose stability.

      Original             Bead 7 changed
      HHPPHPPPPHP          HHPPHPHPPHP
      RRULUULDDL           RURDDLDLUL
           ○8───○7                   ○3───○4
           │    │                    │    │
           ○9   ○6              ●1───●2···●5
           │    │               :    :    │
      ○11──●10··●5───○4    ○11──●10··●7───○6
           :    :    │          │    │
           ●1───●2───○3         ○9───○8

      ● sticky (H)   ○ plain (P)   ── bond   ·· contact
      """,
  )
}

test "mutate tries each of 14 beads" with scenarios {
  expect_output(
    "mutate PHPPHHPHPPPPHP",
    """
      PHPPHHPHPPPPHP is stable: it has one best fold, with 4 contacts.

      Bead  Change  Mutant          Contacts  Best folds  Effect
         1  P → H   HHPPHHPHPPPPHP         4          31  loses stability
         2  H → P   PPPPHHPHPPPPHP         2         483  loses stability
         3  P → H   PHHPHHPHPPPPHP         4           5  loses stability
         4  P → H   PHPHHHPHPPPPHP         4           3  loses stability
         5  H → P   PHPPPHPHPPPPHP         2         240  loses stability
         6  H → P   PHPPHPPHPPPPHP         4           1  keeps the shape
         7  P → H   PHPPHHHHPPPPHP         4           3  loses stability
         8  H → P   PHPPHHPPPPPPHP         3           8  loses stability
         9  P → H   PHPPHHPHHPPPHP         4           8  loses stability
        10  P → H   PHPPHHPHPHPPHP         4           5  loses stability
        11  P → H   PHPPHHPHPPHPHP         5           1  changes the shape
        12  P → H   PHPPHHPHPPPHHP         4           1  keeps the shape
        13  H → P   PHPPHHPHPPPPPP         2         983  loses stability
        14  P → H   PHPPHHPHPPPPHH         4           9  loses stability

      Of 14 changes: 2 keep the shape, 1 changes the shape, 11 lose stability.

      Original             Bead 11 changed
      PHPPHHPHPPPPHP       PHPPHHPHPPHPHP
      RURDRDLDDLUUL        RURDDRDDLULUL
           ○3───○4              ○3───○4
           │    │               │    │
      ○1───●2···●5───●6    ○1───●2···●5
           :    :    │          :    │
      ○14──●13··●8───○7    ○14──●13··●6───○7
           │    │               │    :    │
           ○12  ○9              ○12──●11··●8
           │    │                    │    │
           ○11──○10                  ○10──○9

      ● sticky (H)   ○ plain (P)   ── bond   ·· contact
      """,
  )
}

test "mutate says which change makes a sequence stable, and draws its shape" with scenarios {
  expect_output(
    "mutate HPPP",
    """
      HPPP isn't stable: 5 folds tie for best, with 0 contacts.

      Bead  Change  Mutant  Contacts  Best folds  Effect
         1  H → P   PPPP           0           5  stays unstable
         2  P → H   HHPP           0           5  stays unstable
         3  P → H   HPHP           0           5  stays unstable
         4  P → H   HPPH           1           1  becomes stable

      Of 4 changes: 1 becomes stable, 3 stay unstable.

      Bead 4 changed
      HPPH
      RUL
      ●4───○3
      :    │
      ●1───○2

      ● sticky (H)   ○ plain (P)   ── bond   ·· contact
      """,
  )
}

test "mutate draws nothing if nothing is stable" with scenarios {
  expect_output(
    "mutate HPH",
    """
      HPH isn't stable: 2 folds tie for best, with 0 contacts.

      Bead  Change  Mutant  Contacts  Best folds  Effect
         1  H → P   PPH            0           2  stays unstable
         2  P → H   HHH            0           2  stays unstable
         3  H → P   HPP            0           2  stays unstable

      Of 3 changes: 3 stay unstable.
      """,
  )
}

test "paths draws a tree of the changes that keep the shape" with scenarios {
  expect_output(
    "paths HPPH",
    """
      HPPH can reach 3 other sequences without changing shape.

      HPPH
      ├─ HHPH  bead 2: P → H
      │  └─ HHHH  bead 3: P → H
      └─ HPHH  bead 3: P → H

      HPPH
      RUL
      ●4───○3
      :    │
      ●1───○2

      ● sticky (H)   ○ plain (P)   ── bond   ·· contact
      """,
  )
}

test "the tree has one path to a sequence that several paths reach" with scenarios {
  expect_output(
    "paths PHPPHPPHPPH",
    """
      PHPPHPPHPPH can reach 6 other sequences without changing shape.

      PHPPHPPHPPH
      ├─ HHPPHPPHPPH  bead 1: P → H
      │  └─ HHHPHPPHPPH  bead 3: P → H
      ├─ PHHPHPPHPPH  bead 3: P → H
      │  └─ PHHPHPHHPPH  bead 7: P → H
      ├─ PHPPHPHHPPH  bead 7: P → H
      └─ PHPPHPPHPHH  bead 10: P → H

      PHPPHPPHPPH
      RURDRDLDLU
           ○3───○4
           │    │
      ○1───●2···●5───○6
           :    :    │
           ●11··●8───○7
           │    │
           ○10──○9

      ● sticky (H)   ○ plain (P)   ── bond   ·· contact
      """,
  )
}

test "a deep tree only continues the lines that have a branch below" with scenarios {
  with_tool(() => {
    expect run_command("paths HPPPHPPHHHHHHH").stdout.split_text("\n\n").get(1) == """
      HPPPHPPHHHHHHH
      ├─ HPHPHPPHHHHHHH  bead 3: P → H
      │  ├─ HPHPHPPHPHHHHH  bead 9: H → P
      │  │  └─ HPHPHPPHPHPHHH  bead 11: H → P
      │  │     ├─ HPHHHPPHPHPHHH  bead 4: P → H
      │  │     │  └─ HPHHHPPHPPPHHH  bead 10: H → P
      │  │     ├─ HPHPHHPHPHPHHH  bead 6: P → H
      │  │     ├─ HPHPHPPHPPPHHH  bead 10: H → P
      │  │     └─ HPHPHPPHPHPPHH  bead 12: H → P
      │  │        └─ HPHPHPHHPHPPHH  bead 7: P → H
      │  └─ HPHPHPPHHHPHHH  bead 11: H → P
      │     └─ HPHHHPPHHHPHHH  bead 4: P → H
      ├─ HPPPHPPHPHHHHH  bead 9: H → P
      │  └─ HPPPHPPHPHPHHH  bead 11: H → P
      │     ├─ HPPPHHPHPHPHHH  bead 6: P → H
      │     └─ HPPPHPPHPPPHHH  bead 10: H → P
      └─ HPPPHPPHHHPHHH  bead 11: H → P
      """
  })
}

test "a sequence that isn't stable has no paths" with scenarios {
  expect_refusal("paths HPPP", 1, "HPPP isn't stable, so it has no shape to keep")
}

test "paths traces a shortest path between two sequences" with scenarios {
  expect_output(
    "paths HHHH HPPH",
    """
      HHHH reaches HPPH in 2 steps, without changing shape.

      HHHH
      HPHH  bead 2: H → P
      HPPH  bead 3: H → P

      HHHH       HPHH       HPPH
      RUL        RUL        RUL
      ●4───●3    ●4───●3    ●4───○3
      :    │     :    │     :    │
      ●1───●2    ●1───○2    ●1───○2

      ● sticky (H)   ○ plain (P)   ── bond   ·· contact
      """,
  )
}

test "a path's drawings may fill all 80 columns" with scenarios {
  expect_output(
    "paths hhphpphppHP HPPHHPHPHHP",
    """
      HHPHPPHPPHP reaches HPPHHPHPHHP in 3 steps, without changing shape.

      HHPHPPHPPHP
      HPPHPPHPPHP  bead 2: H → P
      HPPHHPHPPHP  bead 5: P → H
      HPPHHPHPHHP  bead 9: P → H

      HHPHPPHPPHP          HPPHPPHPPHP          HPPHHPHPPHP          HPPHHPHPHHP
      RULULDLDRD           RULULDLDRD           RULULDLDRD           RULULDLDRD
           ○6───○5              ○6───○5              ○6───●5              ○6───●5
           │    │               │    │               │    │               │    │
      ○8───●7···●4───○3    ○8───●7···●4───○3    ○8───●7···●4───○3    ○8───●7···●4───○3
      │    :    :    │     │    :    :    │     │    :    :    │     │    :    :    │
      ○9───●10··●1───●2    ○9───●10··●1───○2    ○9───●10··●1───○2    ●9───●10··●1───○2
           │                    │                    │                    │
           ○11                  ○11                  ○11                  ○11

      ● sticky (H)   ○ plain (P)   ── bond   ·· contact
      """,
  )
}

test "a path may have no steps, and a sequence no paths" with scenarios {
  with_tool(() => {
    expect run_command("paths HPPH HPPH").stdout.starts_with("HPPH reaches HPPH in 0 steps,")
    expect run_command("paths HHPPHH").stdout
      .starts_with("No single-bead change of HHPPHH keeps its shape.\n\nHHPPHH\nRRULL\n")
  })
}

test "paths says why two sequences aren't joined" with scenarios {
  (arguments, exit_code, message): (Str, u8, Str) = each(
    ("HPPP HPPH", 1, "HPPP isn't stable, so it has no shape to keep"),
    ("HPPH PPPH", 1, "PPPH isn't stable, so it has no shape to keep"),
    ("HPHPPH HPPHPH", 1, "HPHPPH and HPPHPH have different shapes, RUULD and RULLD"),
    (
      "PHHPPHPPHPPPHP PHPPPHPPHHPPHP",
      1,
      "PHHPPHPPHPPPHP and PHPPPHPPHHPPHP have the same shape, but every path between them leaves it",
    ),
    (
      "HHHPPHHPHPPPHP PHPPPHPPHHPPHP",
      1,
      "HHHPPHHPHPPPHP and PHPPPHPPHHPPHP have the same shape, but every path between them leaves it",
    ),
    ("HPPH HPPHH", 2, "FROM and TO have to be the same length (see --help)"),
  )

  expect_refusal("paths {arguments}", exit_code, message)
}

test "stable lists the sequences of each shape" with scenarios {
  expect_output(
    "stable 6",
    """
      A chain of 6 beads has 7 stable sequences, in 3 shapes.

      HHHPPH  RUULD
      HPHPHH  RUULD
      HPHPPH  RUULD

      HHPHPH  RULLD
      HPPHHH  RULLD
      HPPHPH  RULLD

      HHPPHH  RRULL
      """,
  )
}

test "shapes with equally many sequences are in the order of the folds" with scenarios {
  expect_output(
    "stable 8",
    """
      A chain of 8 beads has 7 stable sequences, in 5 shapes.

      HPHPHPHH  RUULLDR
      HPHPHPPH  RUULLDR

      HHPHPHPH  RULLDDR
      HPPHPHPH  RULLDDR

      HHPPHPPH  RRULULD

      HPPHPPHH  RULULDD

      HPPHHPPH  RULLLDR
      """,
  )
}

test "stable draws the shapes on request" with scenarios {
  expect_output(
    "stable 4 --draw",
    """
      A chain of 4 beads has 4 stable sequences, in 1 shape.

      Each shape is drawn with the first of its sequences.

      RUL
      ●4───●3
      :    │
      ●1───●2
      HHHH
      HHPH
      HPHH
      HPPH

      ● sticky (H)   ○ plain (P)   ── bond   ·· contact
      """,
  )
}

test "some lengths have no stable sequences" with scenarios {
  expect_output("stable 5 {each("", "--draw")}", "A chain of 5 beads has no stable sequences.")
}

test "evolve drifts within one shape, and then takes another" with scenarios {
  expect_output(
    "evolve HHPHPHPHPPHP PHPPHHPHPPHP",
    """
      HHPHPHPHPPHP reaches PHPPHHPHPPHP in 5 steps, via no unstable sequences.

      Step  Bead  Change  Sequence      Shape        Effect
         0                HHPHPHPHPPHP  RULLDDRDRUR  start
         1     4  H → P   HHPPPHPHPPHP  RULLDDRDRUR  keeps the shape
         2     6  H → P   HHPPPPPHPPHP  RULLDDRDRUR  keeps the shape
         3     5  P → H   HHPPHPPHPPHP  RURDRDLDLUL  changes the shape
         4     1  H → P   PHPPHPPHPPHP  RURDRDLDLUL  keeps the shape
         5     6  P → H   PHPPHHPHPPHP  RURDRDLDLUL  keeps the shape

      Step 0                Step 3
      HHPHPHPHPPHP          HHPPHPPHPPHP
      RULLDDRDRUR           RURDRDLDLUL
      ○5───●4───○3               ○3───○4
      │    :    │                │    │
      ●6···●1───●2          ●1───●2···●5───○6
      │    :    :                :    :    │
      ○7───●8···●11──○12    ○12──●11··●8───○7
           │    │                │    │
           ○9───○10              ○10──○9

      ● sticky (H)   ○ plain (P)   ── bond   ·· contact
      """,
  )
}

test "evolve doesn't count a path's ends, and draws nothing if nothing is stable" with scenarios {
  expect_output(
    "evolve PPP PHH",
    """
      PPP reaches PHH in 2 steps, via 1 unstable sequence.

      Step  Bead  Change  Sequence  Shape  Effect
         0                PPP       none   start
         1     2  P → H   PHP       none   stays unstable
         2     3  P → H   PHH       none   stays unstable
      """,
  )
}

test "a sequence that's already there takes 0 steps" with scenarios {
  expect_output(
    "evolve PPPP pppp",
    """
      PPPP reaches PPPP in 0 steps, via no unstable sequences.

      Step  Bead  Change  Sequence  Shape  Effect
         0                PPPP      none   start
      """,
  )
}

test "evolve draws the first stable sequence, even if it isn't the start" with scenarios {
  expect_output(
    "evolve HPPP HPPH",
    """
      HPPP reaches HPPH in 1 step, via no unstable sequences.

      Step  Bead  Change  Sequence  Shape  Effect
         0                HPPP      none   start
         1     4  P → H   HPPH      RUL    becomes stable

      Step 1
      HPPH
      RUL
      ●4───○3
      :    │
      ●1───○2

      ● sticky (H)   ○ plain (P)   ── bond   ·· contact
      """,
  )
}

test "a shape that's lost and regained is only drawn once" with scenarios {
  with_tool(() => {
    page = run_command("evolve PHHPPHPPHPPPHP PHPPPHPPHHPPHP").stdout
    expect page.contains("loses stability") and page.contains("becomes stable")
    expect page.count("Step 0") == 1 and not page.contains("Step 2")
  })
}

test "evolve takes a shape's name, in any case and position" with scenarios {
  expect_output(
    "evolve hphphphh ddlulur",
    """
      HPHPHPHH reaches RRULULD in 3 steps, via 1 unstable sequence.

      Step  Bead  Change  Sequence  Shape    Effect
         0                HPHPHPHH  RUULLDR  start
         1     7  H → P   HPHPHPPH  RUULLDR  keeps the shape
         2     2  P → H   HHHPHPPH  none     loses stability
         3     3  H → P   HHPPHPPH  RRULULD  becomes stable

      Step 0          Step 3
      HPHPHPHH        HHPPHPPH
      RUULLDR         RRULULD
      ○6───●5───○4    ○7───○6
      │    :    │     │    │
      ●7───●8···●3    ●8···●5───○4
           :    │     :    :    │
           ●1───○2    ●1───●2───○3

      ● sticky (H)   ○ plain (P)   ── bond   ·· contact
      """,
  )
}

test "a single bead is already in its one shape" with scenarios {
  expect_output(
    "evolve P -",
    """
      P reaches - in 0 steps, via no unstable sequences.

      Step  Bead  Change  Sequence  Shape  Effect
         0                P         -      start

      Step 0
      P
      -
      ○1

      ● sticky (H)   ○ plain (P)   ── bond   ·· contact
      """,
  )
}

test "evolve refuses a fold that no sequence is stable in" with scenarios {
  expect_refusal("evolve HPPH {each("RRU", "ddl")}", 1, "no sequence is stable in RRU")
}

test "evolve says what's wrong with its target" with scenarios {
  (arguments, message): (Str, Str) = each(
    ("HPPH HPPHH", "FROM and TO have to be the same length"),
    ("HPPH HPPX", "TO has to be 1 to 14 letters H or P, or a shape's name"),
    ("HPPH RUH", "TO has to be 1 to 14 letters H or P, or a shape's name"),
    ("HPPH HHHHHHHHHHHHHHH", "TO has to be 1 to 14 letters H or P, or a shape's name"),
    ("HPPHPH RULDD", "TO puts two beads on one point"),
    ("HPH RL", "TO puts two beads on one point"),
    ("HPPH HHHH --all", "--all can't be given with TO"),
    ("HPPH RRU --all", "--all can't be given with TO"),
  )

  expect_refusal("evolve {arguments}", 2, "{message} (see --help)")
}

test "a name of the wrong length is refused with what the sequence needs" with scenarios {
  (arguments, needs): (Str, Str) = each(
    ("HPPH RULL", "4 beads is named by 3 letters, one for each step from bead 1"),
    ("HPPH RU", "4 beads is named by 3 letters, one for each step from bead 1"),
    ("HPPH RRRRRRRRRRRRRRRR", "4 beads is named by 3 letters, one for each step from bead 1"),
    ("HPPH -", "4 beads is named by 3 letters, one for each step from bead 1"),
    ("HPHPHPHH RRULULDD", "8 beads is named by 7 letters, one for each step from bead 1"),
    ("HP RU", "2 beads is named by 1 letter, one for each step from bead 1"),
    ("H R", "1 bead is named -"),
  )

  expect_refusal("{each("score", "evolve")} {arguments}", 2, "a fold of {needs} (see --help)")
}

// Returns the name of a straight fold that's as long as the refusal asks for.
fn name_by_refusal(refusal: Str) -> Text {
  if refusal.contains(" is named - ") { return "-" }
  (_, some(needs)) = refusal.cut_text(" is named by ") else panic("no length is given")
  "R".repeat(needs.cut(' ').0.to_int() else panic("the length isn't a number"))
}

test "every name of the wrong length is told a length that's then accepted" with scenarios {
  beads = each(1..=14)
  sequence = "H".repeat(beads)
  with_tool(() => {
    for command in commands_that_take_names() {
      var retries = Set<Text>()
      for steps in 0..=16 {
        if steps == beads - 1 { continue }

        // From 4 steps on, this also puts two beads on one point.
        name = if steps == 0 { "-" } else { "RULDRULDRULDRULD"[..steps] }
        refusal = run_command("{command} {sequence} {name}")
        expect refusal.exit_code == 2 and refusal.stdout.is_empty()
        _ = retries.add(name_by_refusal(refusal.stderr))
      }

      // evolve exits with 1 if it accepts a fold, but no sequence is stable in it.
      for name in retries {
        expect run_command("{command} {sequence} {name}").exit_code is 0 | 1
      }
    }
  })
}

test "evolve shows the new shapes that tie for fewest unstable sequences" with scenarios {
  expect_output(
    "evolve PHPPHPHPPPHH",
    """
      PHPPHPHPPPHH can reach 2 new shapes, via no unstable sequences.

      Shape        Unstable  Steps  Arrives as
      RURDRDLDLUL         0      2  PHPPHPPHPPHH
      RULLDDRDRUR         0      5  HHPPPPPHPPHP

      PHPPHPPHPPHH          HHPPPPPHPPHP
      RURDRDLDLUL           RULLDDRDRUR
           ○3───○4          ○5───○4───○3
           │    │           │         │
      ○1───●2···●5───○6     ○6   ●1───●2
           :    :    │      │    :    :
      ●12──●11··●8───○7     ○7───●8···●11──○12
           │    │                │    │
           ○10──○9               ○9───○10

      ● sticky (H)   ○ plain (P)   ── bond   ·· contact

      Add --all to see 22 more shapes.
      """,
  )
}

test "evolve shows every new shape on request" with scenarios {
  expect_output(
    "evolve PPPPPP --all",
    """
      PPPPPP can reach 3 new shapes, via at most 3 unstable sequences.

      Shape  Unstable  Steps  Arrives as
      RUULD         2      3  HPHPPH
      RULLD         2      3  HPPHPH
      RRULL         3      4  HHPPHH

      HPHPPH          HPPHPH          HHPPHH
      RUULD           RULLD           RRULL
      ○5───○4         ○5───●4───○3    ●6───●5───○4
      │    │          │    :    │     :    :    │
      ●6···●3         ●6···●1───○2    ●1───●2───○3
      :    │
      ●1───○2

      ● sticky (H)   ○ plain (P)   ── bond   ·· contact
      """,
  )
}

test "evolve's counts of one are singular" with scenarios {
  with_tool(() => {
    expect run_command("evolve HHHPPHP").stdout
      .starts_with("HHHPPHP can reach 1 new shape, via at most 1 unstable sequence.\n")
    expect run_command("evolve PPPPPP").stdout.ends_with("\nAdd --all to see 1 more shape.\n")
  })
}

test "there may be no new shape to reach" with scenarios {
  start = each("HPPH", "H", "PP", "HPPPH")
  expect_output("evolve {start} {each("", "--all")}", "{start} has no new shape to reach.")
}

test "the exit code is 3 if the output can't be written" {
  command = each(
    "folds 4",
    "stable 4",
    "score HPPH",
    "score HPPH RRR",
    "mutate HPPH",
    "paths HPPH",
    "evolve PPPP",
    "evolve HPPH PPPP",
    "--help",
  )
  env = FakeEnv { arguments: command.words().map(word => copy word) }
  with Env = env, Stdout, Console = FakeStdout { lost: true }, Log = FakeLog.new() {
    expect main() == 3
    expect Log.lines is [line] and line.starts_with("chains: the output is incomplete: ")
  }
}
