// These tests, and those in commands/, run the real main on a simulated machine. That folder has a
// file for each command, one for the help, and one for the names of folds that a student types.
// This file has the helpers that they share, and the tests that belong to no one command.
import system { FakeEnv, FakeLog, FakeStdout }
import server/scenarios { CommandResult, run_command }

pub fn with_tool(scene: fn()) { scenarios.run(main, autostart: false, scene) }

pub fn expect_output(arguments: Str, lines: Str) {
  with_tool(() => {
    expect run_command(arguments) == CommandResult { stdout: "{lines}\n" }
  })
}

pub fn expect_refusal(arguments: Str, exit_code: u8, message: Str) {
  with_tool(() => {
    expect run_command(arguments) == CommandResult { exit_code, stderr: "chains: {message}\n" }
  })
}

test "a command that's missing or unknown is refused" with scenarios {
  expect_refusal("", 2, "a command is needed (see --help)")
  expect_refusal("scor H", 2, "unknown command scor. Did you mean score? (see --help)")
}

test "the exit code is 3 if the output can't be written" {
  command = each(
    "folds 4",
    "stable 4",
    "score HPPH",
    "score HPPH RRR",
    "mutate HPPH",
    "paths HPPH",
    "evolve PPPP",
    "evolve HPPH PPPP",
    "--help",
  )
  env = FakeEnv { arguments: command.words().map(word => copy word) }
  with Env = env, Stdout, Console = FakeStdout { lost: true }, Log = FakeLog.new() {
    expect main() == 3
    expect Log.lines is [line] and line.starts_with("chains: the output is incomplete: ")
  }
}
