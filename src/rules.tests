const source = """
  # A comment, and then a blank line.

  [en]
  replace ’ = '
  join '
  split Childcare = child care
  ignore THE of
  keep news
  ending s 's
  ending ies = y

  [pt pt-BR]
  min-stem 2
  ending ões = ão
  [zh]
  word 住房
  [en]
  ignore and
  """

fn terms_of(tag: Language, text: Str) -> Text {
  rules = parse(source)
  analysis.original_words(text).flat_map(word => rules.terms(tag, word)).join(" ")
}

test "each language has its own table" {
  expect terms_of("en", "The city’s childcare news and families") == "city child care news family"
  expect terms_of(each("pt", "pt-br"), "the ações") == "the ação"
  expect terms_of("zh", "住房补贴") == "住房 补 贴"
  expect terms_of("so", "The families") == "the families"
}

test "a file from Windows is read too" {
  expect parse("\u{FEFF}[en]\r\nending s\r\n").terms("en", "forms") == ["form"]
}

test "a mistake is reported with its line" {
  (line, expected) = each(
    ("[en", Mistake.bad_heading),
    ("[]", Mistake.bad_heading),
    ("[en,es]", Mistake.bad_heading),
    ("strip s", Mistake.unknown_rule),
    ("ignore", Mistake.no_words),
    ("= a", Mistake.no_words),
    ("replace \u{AD} = a", Mistake.invisible_word),
    ("ignore a = b", Mistake.unexpected_equals),
    ("replace a b", Mistake.bad_replace),
    ("join --", Mistake.bad_join),
    ("split ab =", Mistake.bad_split),
    ("split a b = c", Mistake.bad_split),
    ("ending a = b c", Mistake.bad_ending),
    ("min-stem 0", Mistake.bad_min_stem),
    ("min-stem 9223372036854775807", Mistake.bad_min_stem),
    ("ending s = z", Mistake.contradiction),
  )

  expect parse("[en]\nending s\n{line}") fails InvalidRule { line_number: 3, mistake }
    and mistake == expected
}

expect parse("ignore the") fails InvalidRule { line_number: 1, mistake: :no_heading }

expect parse("[en]\nsplit ab = a b\nsplit ab = b a") fails InvalidRule {
  line_number: 3,
  mistake: :contradiction,
}

test "no line makes the parser panic" (words: List<Text>, sample: Text) {
  keyword = each("replace", "join", "word", "split", "ending", "min-stem", "[")
  rules = parse("[en]\n{keyword} {words.join(" ")}") catch InvalidRule { .. } { return }
  expect not rules.terms("en", sample).has("")
}
