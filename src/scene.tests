// Helpers for the tests that run the whole program on a simulated machine.
import server/scenarios { CommandResult, run_command }

// Runs a command that has to succeed, and returns what it printed.
pub fn stories(arguments: Str) -> Text {
  outcome = run_command(arguments)
  expect outcome == CommandResult { stdout: outcome.stdout }
  outcome.stdout
}

// Runs a command that has to be refused, and returns the reason.
pub fn refusal_of(arguments: Str) -> Text {
  outcome = run_command(arguments)
  expect outcome.exit_code == 1 and outcome.stdout == ""
  outcome.stderr.trim_prefix("stories: ").trim()
}

// Makes the drives school, hall and archive, each in a folder and at a place of that name.
pub fn three_drives(copies: Int = 2, space: Int = 1000) {
  _ = stories("init school --place school --space {space} --copies {copies}")
  _ = stories("join hall --from school --place hall --space {space}")
  _ = stories("join archive --from school --place archive --space {space}")
}
