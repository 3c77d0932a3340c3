// Tests what `evolve` prints, first with a TO and then without one.
import server/scenarios { run_command }
import ../main { expect_output, expect_refusal, with_tool }

test "evolve drifts within one shape, and then takes another" with scenarios {
  expect_output(
    "evolve HHPHPHPHPPHP PHPPHHPHPPHP",
    """
      HHPHPHPHPPHP reaches PHPPHHPHPPHP in 5 steps, via no unstable sequences.

      Step  Bead  Change  Sequence      Shape        Effect
         0                HHPHPHPHPPHP  RULLDDRDRUR  start
         1     4  H → P   HHPPPHPHPPHP  RULLDDRDRUR  keeps the shape
         2     6  H → P   HHPPPPPHPPHP  RULLDDRDRUR  keeps the shape
         3     5  P → H   HHPPHPPHPPHP  RURDRDLDLUL  changes the shape
         4     1  H → P   PHPPHPPHPPHP  RURDRDLDLUL  keeps the shape
         5     6  P → H   PHPPHHPHPPHP  RURDRDLDLUL  keeps the shape

      Step 0                Step 3
      HHPHPHPHPPHP          HHPPHPPHPPHP
      RULLDDRDRUR           RURDRDLDLUL
      ○5───●4───○3               ○3───○4
      │    :    │                │    │
      ●6···●1───●2          ●1───●2···●5───○6
      │    :    :                :    :    │
      ○7───●8···●11──○12    ○12──●11··●8───○7
           │    │                │    │
           ○9───○10              ○10──○9

      ● sticky (H)   ○ plain (P)   ── bond   ·· contact
      """,
  )
}

test "evolve doesn't count a path's ends, and draws nothing if nothing is stable" with scenarios {
  expect_output(
    "evolve PPP PHH",
    """
      PPP reaches PHH in 2 steps, via 1 unstable sequence.

      Step  Bead  Change  Sequence  Shape  Effect
         0                PPP       none   start
         1     2  P → H   PHP       none   stays unstable
         2     3  P → H   PHH       none   stays unstable
      """,
  )
}

test "a sequence that's already there takes 0 steps" with scenarios {
  expect_output(
    "evolve PPPP pppp",
    """
      PPPP reaches PPPP in 0 steps, via no unstable sequences.

      Step  Bead  Change  Sequence  Shape  Effect
         0                PPPP      none   start
      """,
  )
}

test "evolve draws the first stable sequence, even if it isn't the start" with scenarios {
  expect_output(
    "evolve HPPP HPPH",
    """
      HPPP reaches HPPH in 1 step, via no unstable sequences.

      Step  Bead  Change  Sequence  Shape  Effect
         0                HPPP      none   start
         1     4  P → H   HPPH      RUL    becomes stable

      Step 1
      HPPH
      RUL
      ●4───○3
      :    │
      ●1───○2

      ● sticky (H)   ○ plain (P)   ── bond   ·· contact
      """,
  )
}

test "a shape that's lost and regained is only drawn once" with scenarios {
  with_tool(() => {
    page = run_command("evolve PHHPPHPPHPPPHP PHPPPHPPHHPPHP").stdout
    expect page.contains("loses stability") and page.contains("becomes stable")
    expect page.count("Step 0") == 1 and not page.contains("Step 2")
  })
}

test "a single bead is already in its one shape" with scenarios {
  expect_output(
    "evolve P -",
    """
      P reaches - in 0 steps, via no unstable sequences.

      Step  Bead  Change  Sequence  Shape  Effect
         0                P         -      start

      Step 0
      P
      -
      ○1

      ● sticky (H)   ○ plain (P)   ── bond   ·· contact
      """,
  )
}

test "evolve refuses a fold that no sequence is stable in" with scenarios {
  expect_refusal("evolve HPPH {each("RRU", "ddl")}", 1, "no sequence is stable in RRU")
}

test "evolve shows the new shapes that tie for fewest unstable sequences" with scenarios {
  expect_output(
    "evolve PHPPHPHPPPHH",
    """
      PHPPHPHPPPHH can reach 2 new shapes, via no unstable sequences.

      Shape        Unstable  Steps  Arrives as
      RURDRDLDLUL         0      2  PHPPHPPHPPHH
      RULLDDRDRUR         0      5  HHPPPPPHPPHP

      PHPPHPPHPPHH          HHPPPPPHPPHP
      RURDRDLDLUL           RULLDDRDRUR
           ○3───○4          ○5───○4───○3
           │    │           │         │
      ○1───●2···●5───○6     ○6   ●1───●2
           :    :    │      │    :    :
      ●12──●11··●8───○7     ○7───●8···●11──○12
           │    │                │    │
           ○10──○9               ○9───○10

      ● sticky (H)   ○ plain (P)   ── bond   ·· contact

      Add --all to see 22 more shapes.
      """,
  )
}

test "evolve shows every new shape on request" with scenarios {
  expect_output(
    "evolve PPPPPP --all",
    """
      PPPPPP can reach 3 new shapes, via at most 3 unstable sequences.

      Shape  Unstable  Steps  Arrives as
      RUULD         2      3  HPHPPH
      RULLD         2      3  HPPHPH
      RRULL         3      4  HHPPHH

      HPHPPH          HPPHPH          HHPPHH
      RUULD           RULLD           RRULL
      ○5───○4         ○5───●4───○3    ●6───●5───○4
      │    │          │    :    │     :    :    │
      ●6···●3         ●6···●1───○2    ●1───●2───○3
      :    │
      ●1───○2

      ● sticky (H)   ○ plain (P)   ── bond   ·· contact
      """,
  )
}

test "evolve's counts of one are singular" with scenarios {
  with_tool(() => {
    expect run_command("evolve HHHPPHP").stdout
      .starts_with("HHHPPHP can reach 1 new shape, via at most 1 unstable sequence.\n")
    expect run_command("evolve PPPPPP").stdout.ends_with("\nAdd --all to see 1 more shape.\n")
  })
}

test "there may be no new shape to reach" with scenarios {
  start = each("HPPH", "H", "PP", "HPPPH")
  expect_output("evolve {start} {each("", "--all")}", "{start} has no new shape to reach.")
}
