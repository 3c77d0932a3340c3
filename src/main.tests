// These tests run the real main on a simulated machine.
import server/scenarios { CommandResult, run_command }

fn with_tool(scene: fn()) { scenarios.run(main, autostart: false, scene) }

fn expect_output(arguments: Str, lines: Str) {
  with_tool(() => {
    expect run_command(arguments) == CommandResult { stdout: "{lines}\n" }
  })
}

fn expect_refusal(arguments: Str, exit_code: u8, message: Str) {
  with_tool(() => {
    expect run_command(arguments) == CommandResult { exit_code, stderr: "chains: {message}\n" }
  })
}

test "folds lists each fold by its steps" with scenarios {
  expect_output(
    "folds 4",
    """
      A chain of 4 beads has 5 distinct folds.

      RRR
      RRU
      RUR
      RUU
      RUL
      """,
  )
}

test "a single bead has one fold" with scenarios {
  expect_output("folds 1", "A chain of 1 bead has 1 distinct fold.\n\n-")
}

test "a length that's out of range is refused" with scenarios {
  expect_refusal("folds {each(0, 15, -1)}", 2, "BEADS: has to be from 1 to 14 (see --help)")
}
