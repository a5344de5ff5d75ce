import ./samples {
  SampleLetter, SampleReplacements, SampleRule, SampleWord, rules_of, source_of, spelling_of,
  text_of,
}

const source = """
  # A comment, and then a blank line.

  [en]
  replace ’ = '
  join '
  split Childcare = child care
  ignore THE of
  keep news
  ending s 's
  ending ies = y

  [pt pt-BR]
  min-stem 2
  ending ões = ão
  [zh]
  word 住房
  [en]
  ignore and
  """

fn terms_of(tag: Language, text: Str) -> Text {
  rules = parse(source)
  analysis.original_words(text).flat_map(word => rules.terms(tag, word)).join(" ")
}

test "each language has its own table" {
  expect terms_of("en", "The city’s childcare news and families") == "city child care news family"
  expect terms_of(each("pt", "pt-br"), "the ações") == "the ação"
  expect terms_of("zh", "住房补贴") == "住房 补 贴"
  expect terms_of("so", "The families") == "the families"
}

test "a file from Windows is read too" {
  expect parse("\u{FEFF}[en]\r\nending s\r\n").terms("en", "forms") == ["form"]
}

table LineEnd     | text: Str {
  unix            | "\n"
  windows         | "\r\n"
  old_mac         | "\r"
  converted_twice | "\r\r\n"
  padded          | "\r \n"
}

test "however its lines end, a file has all its rules or is refused at the first bad end" (
  rules: List<(SampleRule, [LineEnd; 3])>,
) {
  var written = "", ends = List<LineEnd>()
  for (rule, own_ends) in rules {
    for at, line in "# A comment\n{rule.lines}".lines() { written.add(line + own_ends[at].text) }
    ends.extend(own_ends)
  }

  if ends.find_where(end => end is not :unix | :windows) is some(at) {
    expect parse(written) fails InvalidRule { line_number, .. } and line_number == at + 1
  } else {
    expect parse(written).tables == rules_of(rules.map(((rule, _)) => rule)).tables
  }
}

type FewRules = List<SampleRule> where it.size <= 4

// A comment has a word in it here, since `join - #` lists a sign.
test "a comment changes no rule: on its own line it's skipped, and after another it's refused" (
  rules: FewRules,
  remark: List<SampleWord>,
) {
  comment = "{each(" # ", "\t#", "\u{A0}## ")}see {text_of(remark)}"
  plain = source_of(rules)
  lines = plain.lines().map(line => "{line}")
  for at, line in lines {
    var commented = copy lines
    commented[at] = "{line}\n{comment}"
    expect parse(commented.join("\n")).tables == parse(plain).tables

    commented[at] = line + comment
    expect parse(commented.join("\n")) fails InvalidRule { line_number, .. }
      and line_number == at + 1
  }
}

test "no word of a rule begins with #" {
  line = each(
    "ignore #",
    "ignore #a b",
    "keep a # b = c",
    "word 住 #",
    "break #",
    "break ™ # a",
    "split ab = a #b",
    "ending s = #",
    "min-stem 3 # a",
    "replace a = #",
    "replace # = a # b",
  )
  expect parse("[en]\n{line}") fails InvalidRule { line_number: 2, mistake: :trailing_comment }
}

test "a # may be listed by join, looked for by replace, or inside a word" {
  rules = parse("[en]\njoin # -\nreplace #1 #2 = top\nignore a#b")
  expect rules.terms("en", "#2,a#b,c#d") == ["top", "c#d"]
}

test "a break is taken as it's written" {
  (item, word, expected) = each(
    ("²", "1²2₂", "1 22"),
    ("X", "aXbxc", "a bxc"),
    ("１", "a１b1", "a b1"),
    ("é", "aébe\u{301}", "a bé"),
    ("\u{301}", "a\u{301}bá", "a bá"),
    ("\u{602}", "a\u{602}b", "a b"),
    ("\u{F02A}", "a\u{F02A}b", "a b"),
    ("🅪", "a🅪bmc", "a bmc"),
  )

  expect parse("[en]\nbreak {item}").terms("en", word).join(" ") == expected
}

test "a break is one visible character" {
  item = each(
    "tm",
    "¹²",
    "e\u{301}",
    "™\u{FE0F}",
    "\u{1}",
    "\u{9B}",
    "\u{AD}",
    "\u{200B}",
    "\u{200E}",
    "\u{3164}",
    "\u{FFF9}",
    "\u{13430}",
  )
  expect parse("[en]\nbreak ™ {item}") fails InvalidRule { line_number: 2, mistake: :bad_break }
}

test "no rule reaches across a break, and each part gets them all" {
  (rule, word, expected) = each(
    ("replace ab = x", "ab¹a¹b", "x a b"),
    ("replace 1 = x", "a¹b1", "a bx"),
    ("join -", "a-b¹-c-¹d", "a-b c d"),
    ("join †", "a†b", "a b"),
    ("word 住房", "住¹房住房", "住 房 住房"),
    ("split ab = x y", "a¹b¹ab", "a b x y"),
    ("ignore the", "the¹th¹e", "th e"),
    ("ending s", "¹forms¹¹gas¹rents¹", "form gas rent"),
  )

  expect parse("[en]\n{rule}\nbreak ¹ †").terms("en", word).join(" ") == expected
}

test "a word that's cut has the terms of its parts, in order" (
  lines: List<SampleRule>,
  parts: List<SampleWord>,
) {
  unbroken = rules_of(lines)
  broken = parse("[en]\nbreak ³\n{source_of(lines)}")
  word = parts.map(part => part.text).join("³")
  expect broken.terms("en", word) == parts.flat_map(part => unbroken.terms("en", part.text))
  expect broken.terms("es", word) == unbroken.terms("es", word)
}

test "a listed word is folded, and then replaced once and in order" {
  (lines, word, expected) = each(
    ("replace á = a\nignore MA\u{301}S", "mas,más", ""),
    ("replace a = b\nsplit x = a\nreplace b = c", "x", "c"),
    ("replace b = c\nsplit x = a\nreplace a = b", "x", "b"),
    ("replace a = aa\nsplit xa = ya\nending s = a", "xa,forms", "yaa formaa"),
    ("replace x = e\nsplit y = x\u{301}", "y,x\u{301}", "é é"),
    ("replace á = a\nignore e-máil", "e-mail", "e mail"),
    ("replace á = a\nending s = á\nending s = a", "forms", "forma"),
  )

  expect parse("[en]\n{lines}").terms("en", word).join(" ") == expected
}

test "spellings that replace turns into the same letters and accents have the same terms" (
  replacements: SampleReplacements,
  words: List<[SampleLetter; 3]>,
) {
  lines = replacements.map(line => line.texts()).map(((from, to)) => "replace {from} = {to}\n")
  written = "[yo]\n{lines.join("")}"
  rules = parse(written)
  for word in words.map(letters => "o{spelling_of(letters)}") {
    // Each term is just what folding makes of its letters and accents, typed one by one.
    terms = rules.terms("yo", word)
    listed = parse("{written}split q = {word}").terms("yo", "q")
    for term in terms + listed { expect term == analysis.normalize(unicode.nfd(term)) }

    expect rules.terms("yo", unicode.nfd(word)) == terms
  }
}

test "replace doesn't touch the items of break, join, replace or min-stem" {
  (lines, word, expected) = each(
    ("replace † = x\nbreak †", "a†bxc", "a bxc"),
    ("replace ’ = '\njoin ’", "a’b", "a b"),
    ("replace - =\njoin -\nbreak -", "a-b", "a b"),
    ("replace a = b\nreplace a = c\nreplace d = a", "abd", "bba"),
    ("replace 2 = 9\nmin-stem 2\nending s", "gas", "ga"),
  )

  expect parse("[en]\n{lines}").terms("en", word).join(" ") == expected
}

test "the first bad line is judged by every good replace line, and by no bad one" {
  (later, expected) = each(
    ("strip s\nreplace ь =", 2),
    ("replace a\n  replace ь =", 2),
    ("[uk\n[ru]\nreplace ь =", 2),
    ("[uk\nreplace ь =", 3),
    ("[uk]\r \nreplace ь =", 3),
    ("replace ь = # soft", 3),
    ("replace ь", 3),
    ("replaces ь =", 3),
  )

  expect parse("[ru]\nending ь\n{later}") fails InvalidRule { line_number, .. }
    and line_number == expected
}

table Letters | text: Str {
  a           | "a"
  accent      | "á"
  b           | "b"
  ab          | "ab"
  b_accent    | "bá"
  lone_accent | "\u{301}"
}

table Heading | tags: Str {
  spanish     | "es"
  portuguese  | "pt"
  both        | "es pt"
}

type SampleKeyword = replace | word | split | ignore | keep | ending

// A heading and one rule.
data SampleSection { heading: Heading, keyword: SampleKeyword, word: Letters, result: Letters? }

type SampleSections = List<SampleSection> where it.size <= 8

fn SampleSection.words(self) -> List<Text> {
  match (@keyword, @result) {
    (:replace | :split | :ending, some(result)) => [@word.text, result.text]
    (:split, none) => [@word.text, "c"]
    else => [@word.text]
  }
}

fn SampleSection.with_words(self, words: [Text]) -> Text {
  equals = if @keyword is :replace | :split | :ending { "=" } else { "" }
  "[{@heading.tags}]\n{@keyword.name} {words[0]} {equals} {words[1..].join(" ")}\n"
}

fn respell_by_hand(word: Str, tag: Language, sections: [SampleSection]) -> Text {
  var spelling: Text = word
  for section in sections {
    if section.keyword is :replace and section.heading.tags.contains(tag) {
      spelling = unicode.nfkc(spelling.replace(section.word.text, section.result?.text else ""))
    }
  }

  spelling
}

// The file that a translator had to write for one language, when listed words were only folded.
// Lines keep their numbers, and one with an emptied word is a mistake.
fn file_by_hand(tag: Language, sections: [SampleSection]) -> RuleFile {
  written = sections.map(section => {
    if not section.heading.tags.contains(tag) { return "\n\n" }
    if section.keyword is :replace { return section.with_words(section.words()) }

    words = section.words().map(word => respell_by_hand(word, tag, sections))
    if words.has("") { "\nmistake\n" } else { section.with_words(words) }
  })

  RuleFile { source: written.join(""), respells_lists: false, rejoins_accents: true }
}

test "a file has the tables, or the first bad line, that respelling its lists by hand gives" (
  others: SampleSections,
  replacements: [(SampleSection, u8); 3],
) {
  var sections: List<SampleSection> = others
  for (section, at) in replacements {
    sections.insert(Int(at) % (sections.size + 1), SampleSection { ..section, keyword: :replace })
  }

  var expected = Tables(), bad_lines = List<Int>()
  tags: List<Language> = ["es", "pt"]
  for tag in tags {
    by_hand = parse_saved(file_by_hand(tag, sections)) catch InvalidRule { line_number, .. } {
      bad_lines.push(line_number)
      continue
    }

    if by_hand.tables.get(tag) is some(table) { expected[tag] = table }
  }

  written = sections.map(section => section.with_words(section.words())).join("")
  if bad_lines.min() is some(first) {
    expect parse(written) fails InvalidRule { line_number, .. } and line_number == first
  } else {
    expect parse(written).tables == expected
  }
}

test "a mistake is reported with its line" {
  (line, expected) = each(
    ("\r", Mistake.lone_return),
    ("ignore a\r", Mistake.lone_return),
    ("[en", Mistake.bad_heading),
    ("[]", Mistake.bad_heading),
    ("[en,es]", Mistake.bad_heading),
    ("strip s", Mistake.unknown_rule),
    ("break_at ™", Mistake.unknown_rule),
    ("strip # s", Mistake.trailing_comment),
    ("strip", Mistake.no_words),
    ("strip \u{AD}", Mistake.invisible_word),
    ("ignore", Mistake.no_words),
    ("= a", Mistake.no_words),
    ("replace \u{AD} = a", Mistake.invisible_word),
    ("ignore a = b", Mistake.unexpected_equals),
    ("break", Mistake.no_words),
    ("break =", Mistake.no_words),
    ("break ™ =", Mistake.unexpected_equals),
    ("break ™ = tm", Mistake.unexpected_equals),
    ("replace a b", Mistake.bad_replace),
    ("join --", Mistake.bad_join),
    ("split ab =", Mistake.bad_split),
    ("split a b = c", Mistake.bad_split),
    ("ending a = b c", Mistake.bad_ending),
    ("min-stem 0", Mistake.bad_min_stem),
    ("min-stem 9223372036854775807", Mistake.bad_min_stem),
    ("ending s = z", Mistake.contradiction),
  )

  expect parse("[en]\nending s\n{line}") fails InvalidRule { line_number: 3, mistake }
    and mistake == expected
}

test "the first bad line is reported, whatever is wrong with it and with later ones" {
  mistakes = [
    ("# a\rb", Mistake.lone_return),
    ("ignore a # b", Mistake.trailing_comment),
    ("strip s", Mistake.unknown_rule),
  ]
  (first, expected) = each(mistakes)
  expect parse("[en]\r\n{first}\r\n{each(mistakes).0}") fails InvalidRule {
    line_number: 2,
    mistake,
  } and mistake == expected
}

expect parse("ignore the") fails InvalidRule { line_number: 1, mistake: :no_heading }

expect parse("[en]\nsplit ab = a b\nsplit ab = b a") fails InvalidRule {
  line_number: 3,
  mistake: :contradiction,
}

test "no line makes the parser panic" (words: List<Text>, sample: Text) {
  keyword = each("break", "replace", "join", "word", "split", "ending", "min-stem", "[")
  rules = parse("[en]\n{keyword} {words.join(" ")}") catch InvalidRule { .. } { return }
  expect not rules.terms("en", sample).has("")
}
