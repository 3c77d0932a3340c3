// Tests what `folds` prints.
import server/scenarios
import ../main { expect_output, expect_refusal }

test "folds lists each fold by its steps" with scenarios {
  expect_output(
    "folds 4",
    """
      A chain of 4 beads has 5 distinct folds.

      RRR
      RRU
      RUR
      RUU
      RUL
      """,
  )
}

test "folds draws them on request" with scenarios {
  expect_output(
    "folds 3 --draw",
    """
      A chain of 3 beads has 2 distinct folds.

      RR              RU
      ○1───○2───○3         ○3
                           │
                      ○1───○2
      """,
  )
}

test "drawings that don't fit in 80 columns start a new row" with scenarios {
  expect_output(
    "folds 4 --draw",
    """
      A chain of 4 beads has 5 distinct folds.

      RRR                  RRU                  RUR                  RUU
      ○1───○2───○3───○4              ○4              ○3───○4              ○4
                                     │               │                    │
                           ○1───○2───○3         ○1───○2                   ○3
                                                                          │
                                                                     ○1───○2

      RUL
      ○4───○3
           │
      ○1───○2
      """,
  )
}

test "a single bead has one fold" with scenarios {
  expect_output("folds 1", "A chain of 1 bead has 1 distinct fold.\n\n-")
}

test "a length that's out of range is refused" with scenarios {
  expect_refusal("folds {each(0, 15, -1)}", 2, "BEADS: has to be from 1 to 14 (see --help)")
}
