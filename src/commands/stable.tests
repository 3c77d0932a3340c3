// Tests what `stable` prints.
import server/scenarios
import ../main { expect_output }

test "stable lists the sequences of each shape" with scenarios {
  expect_output(
    "stable 6",
    """
      A chain of 6 beads has 7 stable sequences, in 3 shapes.

      HHHPPH  RUULD
      HPHPHH  RUULD
      HPHPPH  RUULD

      HHPHPH  RULLD
      HPPHHH  RULLD
      HPPHPH  RULLD

      HHPPHH  RRULL
      """,
  )
}

test "shapes with equally many sequences are in the order of the folds" with scenarios {
  expect_output(
    "stable 8",
    """
      A chain of 8 beads has 7 stable sequences, in 5 shapes.

      HPHPHPHH  RUULLDR
      HPHPHPPH  RUULLDR

      HHPHPHPH  RULLDDR
      HPPHPHPH  RULLDDR

      HHPPHPPH  RRULULD

      HPPHPPHH  RULULDD

      HPPHHPPH  RULLLDR
      """,
  )
}

test "stable draws the shapes on request" with scenarios {
  expect_output(
    "stable 4 --draw",
    """
      A chain of 4 beads has 4 stable sequences, in 1 shape.

      Each shape is drawn with the first of its sequences.

      RUL
      ●4───●3
      :    │
      ●1───●2
      HHHH
      HHPH
      HPHH
      HPPH

      ● sticky (H)   ○ plain (P)   ── bond   ·· contact
      """,
  )
}

test "some lengths have no stable sequences" with scenarios {
  expect_output("stable 5 {each("", "--draw")}", "A chain of 5 beads has no stable sequences.")
}
