// Cuts a query into its clauses: the unquoted words, and the phrases in quotes.
import ./analysis
import ./language { Language }
import ./model { clause_terms }
import ./rules { Rules }

pub type Clause = word(Text) | phrase(List<Text>)

pub data UnclosedPhrase {}

// Returns the distinct clauses, in the order that they first come.
pub fn parse(query: Str) -> List<Clause> {
  var words = analysis.original_words(query), clauses = Set<Clause>(), at = 0
  while at < words.size {
    if (words[at].strip_prefix("\"") else words[at].strip_prefix("“")) is some(first) {
      words[at] = first
      size = close_phrase(edit words[at..])

      // A mark that stood alone has left an empty word.
      clauses.add(:phrase(words[at..at + size].filter(word => word != "").map(word => "{word}")))
      at += size
    } else {
      clauses.add(:word(words[at]))
      at += 1
    }
  }

  clauses.into_list()
}

// Drops the first closing mark, and returns the number of words up to it.
fn close_phrase(edit words: [Str]) -> Size {
  for at, edit word in words {
    word = word.strip_suffix("\"") else word.strip_suffix("”") else continue
    return at + 1
  }

  fail UnclosedPhrase {}
}

pub fn Clause.spelling(self) -> Text {
  match self {
    :word(word) => word
    :phrase(words) => "\"{words.join(" ")}\""
  }
}

// The terms of each of a query's clauses, under one rule version and in one language.
pub type Reading = List<List<Text>>

pub spec fn is_reading(
  reading: Reading,
  clauses: [Clause],
  rules: Rules,
  language: Language,
) -> Bool {
  reading.size == clauses.size
    and every at, wanted in clauses { reading[at] == clause_terms(rules, language, wanted) }
}

pub fn read_all(clauses: [Clause], rules: Rules, language: Language) -> Reading {
  claim is_reading(result, clauses, rules, language)

  clauses.map(wanted => wanted.terms(rules, language))
}

pub fn Clause.terms(self, rules: Rules, language: Language) -> List<Text> {
  claim result == clause_terms(rules, language, self)

  match self {
    :word(word) => rules.terms(language, word)
    :phrase(words) => words.flat_map(word => rules.terms(language, word))
  }
}
