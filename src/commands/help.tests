// Tests the help pages. names.tests checks that a student can name a fold by what they say.
import server/scenarios { run_command }
import ../main { expect_output, with_tool }

const how_to_name = """
  score's FOLD names a fold. evolve's TO names a fold, or is a sequence.
  A name has a letter for each step: R (right), U (up), L (left) or D (down).
  So 4 beads take 3 letters, as in RUL, and one bead's fold is named -.
  You may rotate or mirror a fold, but always start its name at bead 1.
  """

test "the help lists the commands, and says how to name a fold" with scenarios {
  expect_output(each("--help", "-h", "help", "help help", "--help folds"), """
    usage: chains COMMAND
    Folds chains of up to 14 beads on a square grid. In a sequence, H is sticky and P is plain.
      folds BEADS            list the distinct folds of a chain
      stable BEADS           list the stable sequences, by shape
      score SEQUENCE [FOLD]  draw the best folds, or check your own
      mutate SEQUENCE        try every single-bead change
      paths FROM [TO]        trace the mutations that keep a stable sequence's shape
      evolve FROM [TO]       trace how one shape evolves into another
      -h, --help

    {how_to_name}
    """)
}

test "score's help says how to name a fold" with scenarios {
  expect_output(each("score --help", "score -h", "help score", "score HPPH RULL -h"), """
    usage: chains score [options] SEQUENCE [FOLD]
    draw the best folds, or check your own
      --all  without FOLD, show every best fold, however many tie
      -h, --help

    {how_to_name}
    """)
}

test "evolve's help says how to name a fold" with scenarios {
  expect_output(each("evolve --help", "evolve -h", "help evolve", "evolve --all HPPH -h"), """
    usage: chains evolve [options] FROM [TO]
    trace how one shape evolves into another
      --all  without TO, show every new shape, however hard it is to reach
      -h, --help

    {how_to_name}
    """)
}

test "the other commands' help ends with their options" with scenarios {
  command = each("folds", "stable", "mutate", "paths")
  request = each("{command} --help", "help {command}", "{command} -h score")
  with_tool(() => {
    help = run_command(request).stdout
    expect help.starts_with("usage: chains {command} ") and help.ends_with("\n  -h, --help\n")
  })
}
