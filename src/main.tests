// These tests run the real main on a simulated machine.
import server/scenarios { CommandResult, run_command }

const first_rules = "[en]\nignore the\nending s\n[es]\nignore la\n"

fn with_files(scene: fn()) {
  files: List<(Str, [u8])> = [("v1", first_rules), ("bad", "[en]\nstrip s\n")]
  scenarios.run(main, autostart: false, files: files, scene)
}

// Runs a command that has to succeed, and returns what it printed.
fn sift(arguments: Str, input: Str = "") -> Text {
  outcome = run_command(arguments, input: input)
  expect (outcome.exit_code, outcome.stderr) == (0, "")
  outcome.stdout
}

fn refused(message: Str) -> CommandResult {
  CommandResult { exit_code: 1, stderr: "sift: {message}\n" }
}

test "terms tries a rule file on some words" with scenarios {
  with_files(() => {
    expect sift("terms v1 EN The tax-forms") == "The: (ignored)\ntax-forms: tax form\n"
    expect run_command("terms v1 e_n a") == refused(`"e_n" isn't a language tag`)
    expect run_command("terms bad en a")
      == refused("bad:2: expected replace, join, word, split, ignore, keep, ending or min-stem")
    expect run_command("terms missing en a")
      == CommandResult { exit_code: 3, stderr: "sift: \"missing\": no such file or folder\n" }
    expect run_command("terms v1 en").exit_code == 2
  })
}
