// Tests what `paths` prints, first without a TO and then with one.
import server/scenarios { run_command }
import ../main { expect_output, expect_refusal, with_tool }

test "paths draws a tree of the changes that keep the shape" with scenarios {
  expect_output(
    "paths HPPH",
    """
      HPPH can reach 3 other sequences without changing shape.

      HPPH
      ├─ HHPH  bead 2: P → H
      │  └─ HHHH  bead 3: P → H
      └─ HPHH  bead 3: P → H

      HPPH
      RUL
      ●4───○3
      :    │
      ●1───○2

      ● sticky (H)   ○ plain (P)   ── bond   ·· contact
      """,
  )
}

test "the tree has one path to a sequence that several paths reach" with scenarios {
  expect_output(
    "paths PHPPHPPHPPH",
    """
      PHPPHPPHPPH can reach 6 other sequences without changing shape.

      PHPPHPPHPPH
      ├─ HHPPHPPHPPH  bead 1: P → H
      │  └─ HHHPHPPHPPH  bead 3: P → H
      ├─ PHHPHPPHPPH  bead 3: P → H
      │  └─ PHHPHPHHPPH  bead 7: P → H
      ├─ PHPPHPHHPPH  bead 7: P → H
      └─ PHPPHPPHPHH  bead 10: P → H

      PHPPHPPHPPH
      RURDRDLDLU
           ○3───○4
           │    │
      ○1───●2···●5───○6
           :    :    │
           ●11··●8───○7
           │    │
           ○10──○9

      ● sticky (H)   ○ plain (P)   ── bond   ·· contact
      """,
  )
}

test "a deep tree only continues the lines that have a branch below" with scenarios {
  with_tool(() => {
    expect run_command("paths HPPPHPPHHHHHHH").stdout.split_text("\n\n").get(1) == """
      HPPPHPPHHHHHHH
      ├─ HPHPHPPHHHHHHH  bead 3: P → H
      │  ├─ HPHPHPPHPHHHHH  bead 9: H → P
      │  │  └─ HPHPHPPHPHPHHH  bead 11: H → P
      │  │     ├─ HPHHHPPHPHPHHH  bead 4: P → H
      │  │     │  └─ HPHHHPPHPPPHHH  bead 10: H → P
      │  │     ├─ HPHPHHPHPHPHHH  bead 6: P → H
      │  │     ├─ HPHPHPPHPPPHHH  bead 10: H → P
      │  │     └─ HPHPHPPHPHPPHH  bead 12: H → P
      │  │        └─ HPHPHPHHPHPPHH  bead 7: P → H
      │  └─ HPHPHPPHHHPHHH  bead 11: H → P
      │     └─ HPHHHPPHHHPHHH  bead 4: P → H
      ├─ HPPPHPPHPHHHHH  bead 9: H → P
      │  └─ HPPPHPPHPHPHHH  bead 11: H → P
      │     ├─ HPPPHHPHPHPHHH  bead 6: P → H
      │     └─ HPPPHPPHPPPHHH  bead 10: H → P
      └─ HPPPHPPHHHPHHH  bead 11: H → P
      """
  })
}

test "a sequence that isn't stable has no paths" with scenarios {
  expect_refusal("paths HPPP", 1, "HPPP isn't stable, so it has no shape to keep")
}

test "paths traces a shortest path between two sequences" with scenarios {
  expect_output(
    "paths HHHH HPPH",
    """
      HHHH reaches HPPH in 2 steps, without changing shape.

      HHHH
      HPHH  bead 2: H → P
      HPPH  bead 3: H → P

      HHHH       HPHH       HPPH
      RUL        RUL        RUL
      ●4───●3    ●4───●3    ●4───○3
      :    │     :    │     :    │
      ●1───●2    ●1───○2    ●1───○2

      ● sticky (H)   ○ plain (P)   ── bond   ·· contact
      """,
  )
}

test "a path's drawings may fill all 80 columns" with scenarios {
  expect_output(
    "paths hhphpphppHP HPPHHPHPHHP",
    """
      HHPHPPHPPHP reaches HPPHHPHPHHP in 3 steps, without changing shape.

      HHPHPPHPPHP
      HPPHPPHPPHP  bead 2: H → P
      HPPHHPHPPHP  bead 5: P → H
      HPPHHPHPHHP  bead 9: P → H

      HHPHPPHPPHP          HPPHPPHPPHP          HPPHHPHPPHP          HPPHHPHPHHP
      RULULDLDRD           RULULDLDRD           RULULDLDRD           RULULDLDRD
           ○6───○5              ○6───○5              ○6───●5              ○6───●5
           │    │               │    │               │    │               │    │
      ○8───●7···●4───○3    ○8───●7···●4───○3    ○8───●7···●4───○3    ○8───●7···●4───○3
      │    :    :    │     │    :    :    │     │    :    :    │     │    :    :    │
      ○9───●10··●1───●2    ○9───●10··●1───○2    ○9───●10··●1───○2    ●9───●10··●1───○2
           │                    │                    │                    │
           ○11                  ○11                  ○11                  ○11

      ● sticky (H)   ○ plain (P)   ── bond   ·· contact
      """,
  )
}

test "a path may have no steps, and a sequence no paths" with scenarios {
  with_tool(() => {
    expect run_command("paths HPPH HPPH").stdout.starts_with("HPPH reaches HPPH in 0 steps,")
    expect run_command("paths HHPPHH").stdout
      .starts_with("No single-bead change of HHPPHH keeps its shape.\n\nHHPPHH\nRRULL\n")
  })
}

test "paths says why two sequences aren't joined" with scenarios {
  (arguments, exit_code, message): (Str, u8, Str) = each(
    ("HPPP HPPH", 1, "HPPP isn't stable, so it has no shape to keep"),
    ("HPPH PPPH", 1, "PPPH isn't stable, so it has no shape to keep"),
    ("HPHPPH HPPHPH", 1, "HPHPPH and HPPHPH have different shapes, RUULD and RULLD"),
    (
      "PHHPPHPPHPPPHP PHPPPHPPHHPPHP",
      1,
      "PHHPPHPPHPPPHP and PHPPPHPPHHPPHP have the same shape, but every path between them leaves it",
    ),
    (
      "HHHPPHHPHPPPHP PHPPPHPPHHPPHP",
      1,
      "HHHPPHHPHPPPHP and PHPPPHPPHHPPHP have the same shape, but every path between them leaves it",
    ),
    ("HPPH HPPHH", 2, "FROM and TO have to be the same length (see --help)"),
  )

  expect_refusal("paths {arguments}", exit_code, message)
}
