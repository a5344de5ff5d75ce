import ./report
import ./samples { SampleRule, SampleWord, english, rules_of, text_of }

fn shown(text: Str, query: Str, lines: [SampleRule] = []) -> Text? {
  report.passage_text(try Passage.of(english("a", text), rules_of(lines), clause.parse(query)))
}

test "a text needs a word to have a passage, but not a term" {
  expect shown(each("", " \n\u{A0}"), "a") is none
  expect shown("\t—\r\n\u{A0}? ", "a “”") == "— ?"
}

test "a passage has 20 code points before its word and 40 after, not counting brackets" {
  (before, after) = ("é".repeat(17), "房".repeat(37))
  expect shown("{before} b a b {after}", "“a” b") == "{before} [b] [a] [b] {after}"
  expect shown("{before}x b a b {after}x", "“a” b") == "… [b] [a] [b] …"
}

test "a long word is shown whole, or else ends the passage" {
  long = "住房".repeat(50)
  expect shown("x {long} y", "“房住”") == "x [{long}] y"
  expect shown("x {long} a {long} y", "a") == "… [a] …"
}

test "a passage is built around the earliest phrase, or else the first mark, or else the start" {
  text = ["start", "b", "c d", "a b", "c d end"].join(" {"x".repeat(40)} ")
  expect shown(text, "b “a b” “c d”") == "… [c] [d] …"
  expect shown(text, "a b “b a”") == "… [b] …"
  expect shown(text, "“b a”") == "start …"
}

test "a phrase marks just the words that give it a term, and an unquoted word any with a term" {
  expect shown("a x-a the — b-x b", "“a the b”", [:ignore_the]) == "a [x-a] the — [b-x] b"
  expect shown("a a a b a", "“a a”") == "[a] [a] [a] b a"
  expect shown("x b-c", "a-b") == "x [b-c]"
}

// A slow model, which follows README.md's description of `--passages`.
fn expected(words: [Str], unquoted: Str, phrases: [Text], rules: Rules) -> Text? {
  if words.is_empty() { return none }

  var terms = List<(Text, Int)>()
  for at, word in words {
    for term in rules.terms("en", word) { terms.push((term, at)) }
  }

  var marked = List<Int>(), phrase_starts = List<Int>()
  for position, (term, at) in terms {
    if rules.terms("en", unquoted).has(term) { marked.push(at) }
    for quoted in phrases {
      wanted = quoted.words().list().flat_map(word => rules.terms("en", word))
      run = terms[position..].first_items(wanted.size)
      if not wanted.is_empty() and run.map(pair => pair.0) == wanted {
        phrase_starts.push(at)
        marked.extend(run.map(pair => pair.1))
      }
    }
  }

  center = phrase_starts.min() else marked.min() else 0
  var printed = List<Text>()
  for at, word in words {
    is_left_out = (at < center and words[at..center].join(" ").char_count() + 1 > 20)
      or (at > center and words[center + 1..at + 1].join(" ").char_count() + 1 > 40)
    if not is_left_out {
      printed.push(if marked.has(at) { "[{word}]" } else { "{word}" })
    } else if printed.last() != "…" {
      printed.push("…")
    }
  }

  printed.join(" ")
}

test "a passage is the one that a slow model gives" (
  filler: [List<SampleWord>; 3],
  first: [SampleWord; 2],
  second: [SampleWord; 3],
  unquoted: SampleWord,
  lines: List<SampleRule>,
) {
  words =
    filler[0] + each(first[..], first[..1]) + filler[1] + each(second[..], second[1..]) + filler[2]
  phrases: List<Text> = [text_of(second), text_of(first)]
  expect shown(text_of(words), "{unquoted.text} “{phrases[0]}” “{phrases[1]}”", lines)
    == expected(words.map(word => word.text), unquoted.text, phrases, rules_of(lines))
}
