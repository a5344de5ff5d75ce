// The sift command: reads its arguments and input files, and prints the answer.
import cli
import io
import system
import ./analysis
import ./language { Language }
import ./rules { InvalidRule, Rules }

// A multilingual search store that stays searchable while its word rules change.
type Command =
  | terms(rules: cli.File, language: Text, words: Words)  // try a rule file on some words

type Words = List<Text> where it.size > 0

Command is cli.Cli

// A request that can't be carried out as it stands.
type Refusal { message: Text }

fn run(command: Command) -> Text {
  match command {
    :terms(file, tag, words) => try_rules(read_rules(file), parse_language(tag), words.join(" "))
  }
}

fn try_rules(draft: Rules, tag: Language, text: Str) -> Text {
  analysis.original_words(text)
    .map(word => {
      terms = draft.terms(tag, word)
      "{word}: {if terms.is_empty() { "(ignored)" } else { terms.join(" ") }}\n"
    })
    .join("")
}

fn read_rules(file: cli.File) -> Rules {
  rules.parse(io.read_text(file.path())) catch InvalidRule { line_number, mistake } {
    fail Refusal { message: "{file.text()}:{line_number}: {mistake.message}" }
  }
}

fn parse_language(tag: Str) -> Language {
  language.parse(tag) else fail Refusal { message: "\"{tag}\" isn't a language tag" }
}

fn report_error(exit_code: u8, message: Str) -> u8 {
  io.report(exit_code, "sift: {system.unquoted_line(message)}")
}

fn main() -> u8 {
  command = cli.read<Command>("sift") catch e { return cli.report(e) }
  output = run(command) catch failure {
    return match failure {
      Refusal(refusal) => report_error(1, refusal.message)
      io.Error(e) => report_error(3, "{e}")
    }
  }

  io.with_stdout(add => add(output)) catch e { return report_error(3, "output was lost: {e}") }

  0
}
