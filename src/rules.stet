// The translators' rule file: a table for each language. README.md describes its lines.
import bytes { Bytes }
import unicode
import ./analysis { Table }
import ./language { Language }
import ./respeller { Replacement, Respeller }

// Rule files are numbered in the order that they're published.
pub type Version = Int where it >= 1

// What a store keeps of a version. Segments were built by the meaning that its file had then, so a
// change to that meaning needs a field here, and a look at `Rules.is_same_as`.
pub data RuleFile {
  source: Text,
  respells_lists: Bool,           // whether listed words go through `replace`
  rejoins_accents: Bool = false,  // whether accents join their letters after each replacement
}

pub RuleFile is Bytes { is_saved = true }

pub type Rules { pub readonly file: RuleFile, tables: Tables }

type Tables = Map<Language, Table>

// A language with no table is only split at signs and folded to lower case.
const plain_table = Table {}

pub fn Rules.terms(self, language: Language, word: Str) -> List<Text> {
  if @tables.get(language) is some(table) { table.terms(word) } else { plain_table.terms(word) }
}

// One text can have two meanings, if an earlier build saved it. The builds differ only in what they
// make of `replace` lines, so a text with none means the same in them all.
pub fn Rules.is_same_as(self, other: Rules) -> Bool {
  if @tables.all((_, table) => table.respeller.is_empty()) {
    @file.source == other.file.source
  } else {
    @file == other.file
  }
}

pub table Mistake   | message: Str {
  lone_return       | "a carriage return needs a line feed after it"
  bad_heading       | "expected language tags in brackets, as in [en] or [pt pt-br]"
  no_heading        | "a rule has to come after a heading such as [en]"
  unknown_rule      | "expected break, replace, join, word, split, ignore, keep, ending or min-stem"
  trailing_comment  | "a comment needs a line of its own"
  no_words          | "this rule needs at least one word"
  invisible_word    | "a word has only invisible characters"
  emptied_word      | "replace leaves nothing of a word on this line"
  unexpected_equals | "this rule takes no ="
  bad_break         | "expected single visible characters, as in: break ™ ¹ ²"
  bad_replace       | "expected: replace LETTERS... = [LETTERS]"
  bad_join          | "expected single signs, as in: join - '"
  bad_split         | "expected: split WORD = PART..."
  bad_ending        | "expected: ending ENDING... [= REPLACEMENT]"
  bad_min_stem      | "expected: min-stem NUMBER, of 1 or more"
  contradiction     | "an earlier line gives this word or ending another result"
}

pub data InvalidRule { line_number: Int, mistake: Mistake }

// How a file is read.
data Dialect {
  is_strict: Bool,  // whether a lone carriage return, or a comment after a rule, is a mistake
  respells_lists: Bool,
  rejoins_accents: Bool,
}

fn RuleFile.dialect(self, is_strict: Bool) -> Dialect {
  Dialect { is_strict, respells_lists: @respells_lists, rejoins_accents: @rejoins_accents }
}

pub fn parse(source: Str) -> Rules {
  file = RuleFile { source, respells_lists: true, rejoins_accents: true }
  tables = parse_tables(source, file.dialect(is_strict: true))
  Rules { file, tables }
}

// Earlier builds saved files that `parse` refuses. Those have to keep the meaning that they had,
// since segments were built by it.
pub fn parse_saved(take file: RuleFile) -> Rules {
  tables = parse_tables(file.source, file.dialect(is_strict: false))
  Rules { file, tables }
}

// The `replace` lines count for the words above them too, so a table starts with all of its own.
fn parse_tables(source: Str, dialect: Dialect) -> Tables {
  Outline { sections, replacements, first_mistake } = Outline.of(source, dialect)
  var tables = Tables()
  for (tag, own) in take replacements.into_list() {
    tables[tag] = Table { respeller: Respeller.of(own, dialect.rejoins_accents) }
  }

  for section in sections {
    for (line_number, line) in section.lines {
      add_line(edit tables, line, section.languages, dialect) catch mistake {
        fail InvalidRule { line_number, mistake }
      }
    }
  }

  if first_mistake is some(invalid) { fail invalid }
  tables
}

// A file whose headings and `replace` lines have been read. Its sections have the other rules that
// come before the first mistake in those, since one of them may be an earlier mistake.
type Outline {
  sections: List<Section>,
  replacements: Map<Language, List<Replacement>> = Map(),
  first_mistake: InvalidRule? = none,
}

// The lines under one heading, with their numbers. A bad or missing heading gives no languages.
type Section { languages: List<Language> = [], lines: List<(Int, Str)> = [] }

fn Outline.of(source: Str, dialect: Dialect) -> Outline {
  var outline = Outline { sections: [Section {}] }
  for index, line in source.trim_prefix("\u{FEFF}").lines() {
    line_number = index + 1
    outline.add(line_number, line, dialect) catch mistake {
      outline.first_mistake = outline.first_mistake else InvalidRule { line_number, mistake }
    }
  }

  outline
}

fn Outline.add(edit self, line_number: Int, untrimmed: Str, dialect: Dialect) {
  from untrimmed

  line = unicode.trim(untrimmed)
  is_heading = line.starts_with("[")
  if is_heading { @sections.push(Section {}) }  // Even a bad heading ends the section before it.

  if dialect.is_strict and untrimmed.has('\r') { fail Mistake.lone_return }
  if line.is_empty() or line.starts_with("#") { return }

  edit section = @sections[@sections.size - 1]
  if is_heading {
    section.languages = parse_heading(line)
  } else if section.languages.is_empty() {
    fail Mistake.no_heading
  } else if Keyword.replace.begins(line) {
    added = parse_rule(line, dialect).replacements()
    for tag in section.languages { @replacements.get_or_insert(tag, []).extend(added) }
  } else if @first_mistake is none {
    section.lines.push((line_number, line))
  }
}

fn parse_heading(line: Str) -> List<Language> {
  tags = unicode.words(line.trim_prefix("[").strip_suffix("]") else fail Mistake.bad_heading)
  if tags.is_empty() { fail Mistake.bad_heading }
  Set.of(tags.map(tag => language.parse(tag) else fail Mistake.bad_heading)).into_list()
}

// `lists_words` is whether a rule's items are words, which go through `replace` as a text's do.
// `allows_hash` is whether those before its `=` may begin with #.
table Keyword | text: Str  | lists_words: Bool | allows_hash: Bool {
  break_at    | "break"    | false             | false
  replace     | "replace"  | false             | true
  join        | "join"     | false             | true
  word        | "word"     | true              | false
  split       | "split"    | true              | false
  ignore      | "ignore"   | true              | false
  keep        | "keep"     | true              | false
  ending      | "ending"   | true              | false
  min_stem    | "min-stem" | false             | false
}

// Whether this is the first word of a trimmed line.
fn Keyword.begins(self, line: Str) -> Bool {
  var rest = line.strip_prefix(@text) else return false
  rest.next_char()?.is_space() else true
}

// A line of the form `KEYWORD WORD... [= RESULT...]`.
type Rule { keyword: Keyword, words: List<Text>, results: List<Text>? }

fn parse_rule(line: Str, dialect: Dialect) -> Rule {
  fields = unicode.words(line)
  keyword = Keyword.all.first_where(known => known.text == fields[0])
  equals = fields.find("=")
  words_end = equals else fields.size

  may_be_comment = if keyword?.allows_hash == true { fields[words_end..] } else { fields[..] }
  if dialect.is_strict and may_be_comment.any(field => field.starts_with("#")) {
    fail Mistake.trailing_comment
  }

  if words_end < 2 { fail Mistake.no_words }

  // A break is taken as it's written, since normalizing would turn ² into any other 2.
  written = fields[1..words_end]
  words = if keyword == :break_at { written.map(word => "{word}") } else { normalize_all(written) }
  results = equals.map(at => normalize_all(fields[at + 1..]))
  Rule { keyword: keyword else fail Mistake.unknown_rule, words, results }
}

fn normalize_all(fields: [Str]) -> List<Text> {
  words = fields.map(field => analysis.normalize(field))
  if words.has("") { fail Mistake.invisible_word }
  words
}

fn Rule.respelled(self, respeller: Respeller) -> Rule {
  Rule {
    keyword: @keyword,
    words: respell_all(@words, respeller),
    results: @results.map(results => respell_all(results, respeller)),
  }
}

fn respell_all(listed: [Text], respeller: Respeller) -> List<Text> {
  words = listed.map(word => respeller.respell(word))
  if words.has("") { fail Mistake.emptied_word }
  words
}

fn add_line(edit tables: Tables, line: Str, languages: [Language], dialect: Dialect) {
  rule = parse_rule(line, dialect)
  for tag in languages {
    edit table = tables.get_or_insert_by(tag, () => Table {})
    if dialect.respells_lists and rule.keyword.lists_words and not table.respeller.is_empty() {
      add_rule(edit table, rule.respelled(table.respeller))
    } else {
      add_rule(edit table, rule)
    }
  }
}

fn add_rule(edit table: Table, rule: Rule) {
  match rule.keyword {
    :break_at => for word in rule.only_words() {
      [character] = word.char_list() else fail Mistake.bad_break
      if not is_visible(character) { fail Mistake.bad_break }
      table.breaks.add(character)
    }
    :replace => panic("an outline takes the replace lines out of its sections")
    :join => for word in rule.only_words() {
      [sign] = word.char_list() else fail Mistake.bad_join
      table.joiners.add(sign)
    }
    :word => for word in rule.only_words() { table.dictionary.add(word) }
    :split => {
      parts = rule.results else fail Mistake.bad_split
      if rule.words.size != 1 or parts.is_empty() { fail Mistake.bad_split }
      if table.compounds.put(rule.words[0], parts) is some(earlier) and earlier != parts {
        fail Mistake.contradiction
      }
    }
    :ignore => table.ignored.extend(rule.only_words())
    :keep => table.kept.extend(rule.only_words())
    :ending => for ending in rule.words {
      replacement = rule.only_result() else fail Mistake.bad_ending
      if table.endings.put(ending, replacement) is some(earlier) and earlier != replacement {
        fail Mistake.contradiction
      }
    }
    :min_stem => {
      [digits] = rule.only_words() else fail Mistake.bad_min_stem
      count = digits.to_int() else fail Mistake.bad_min_stem
      if count < 1 { fail Mistake.bad_min_stem }
      table.min_stem = Size.of(count) else fail Mistake.bad_min_stem
    }
  }
}

// Some format characters are visible, such as the Arabic footnote marker. Those that lay out
// annotations and hieroglyphs aren't, though Unicode doesn't call them ignorable.
fn is_visible(c: Char) -> Bool {
  unicode.category(c) != :control
    and not unicode.is_default_ignorable(c)
    and c is not '\u{FFF9}'..='\u{FFFB}' | '\u{13430}'..='\u{1343F}'
}

fn Rule.only_words(self) -> [Text] {
  if @results is not none { fail Mistake.unexpected_equals }
  @words
}

fn Rule.replacements(self) -> List<Replacement> {
  if @results is none { fail Mistake.bad_replace }
  by = @only_result() else fail Mistake.bad_replace
  @words.map(letters => Replacement { letters, by })
}

// Returns the one text after the `=`, which is empty if it's left out, or none if there are
// several.
fn Rule.only_result(self) -> Str? {
  results = @results else return ""
  match results {
    [] => ""
    [only] => only
    else => none
  }
}
