// What documents and rules mean, with no index. Only claims use this.
import ./analysis
import ./clause { Clause }
import ./document { Document }
import ./language { Language }
import ./rules { Rules }

// A proof doesn't know that code returns, so it calls the code through these. To a proof, they're
// none if it wouldn't.
fn known_words(text: Str) -> List<Str>? { analysis.original_words(text) }

fn known_terms(rules: Rules, language: Language, word: Str) -> List<Text>? {
  rules.terms(language, word)
}

pub spec fn words_in(text: Str) -> [Str] {
  opaque
  known_words(text) else []
}

pub spec fn words_of(document: Document) -> [Str] {
  words_in(document.title) + words_in(document.text)
}

pub spec fn has_word(document: Document, language: Language, spelling: Str) -> Bool {
  document.language == language and words_of(document).has(spelling)
}

pub spec fn word_terms(rules: Rules, language: Language, word: Str) -> [Text] {
  opaque
  known_terms(rules, language, word) else []
}

// Which of a document's terms to count. Counting them all gives its length.
pub type Counted = one_term(Language, Text) | all_terms

pub spec fn Counted.covers(self, language: Language, term: Text) -> Bool {
  match self {
    :one_term(wanted_language, wanted) => language == wanted_language and term == wanted
    :all_terms => true
  }
}

pub spec fn Counted.among(self, language: Language, terms: [Text]) -> Int {
  terms.count(term => @covers(language, term))
}

pub spec fn Counted.in_words(self, language: Language, words: [Str], rules: Rules) -> Int {
  words.sum(word => @among(language, word_terms(rules, language, word)))
}

pub spec fn frequency(document: Document, rules: Rules, counted: Counted) -> Int {
  counted.in_words(document.language, words_of(document), rules)
}

pub spec fn least(counts: [Int]) -> Int? {
  claim (result is none) == counts.is_empty()
  claim if result is some(n) {
    counts.has(n) and every count in counts { n <= count }
  }

  last = try counts.last()
  min(least(counts[..counts.size - 1]) else last, last)
}

pub spec fn text_terms(rules: Rules, language: Language, text: Str) -> [Text] {
  words_in(text).flat_map(word => word_terms(rules, language, word))
}

pub spec fn clause_terms(rules: Rules, language: Language, wanted: Clause) -> [Text] {
  match wanted {
    :word(word) => word_terms(rules, language, word)
    :phrase(words) => words.flat_map(word => word_terms(rules, language, word))
  }
}

pub spec fn starts_at(phrase: [Text], terms: [Text], at: Int) -> Bool {
  0 <= at and at + phrase.size <= terms.size and terms[at..at + phrase.size] == phrase
}

pub spec fn count_starts(phrase: [Text], terms: [Text]) -> Int {
  range_list(0, terms.size).count(at => starts_at(phrase, terms, at))
}

// How often a document has the rarest of a clause's terms. It's none if there are no terms.
pub spec fn loose_count(document: Document, rules: Rules, wanted: Clause) -> Int? {
  language = document.language
  terms = clause_terms(rules, language, wanted)
  least(terms.map(term => frequency(document, rules, :one_term(language, term))))
}

// How often a document has a clause. It's none for one that the rules ignore.
pub spec fn clause_count(document: Document, rules: Rules, wanted: Clause) -> Int? {
  if wanted is :word(_) { return loose_count(document, rules, wanted) }

  terms = clause_terms(rules, document.language, wanted)
  if terms.is_empty() { return none }

  count_starts(terms, text_terms(rules, document.language, document.title))
    + count_starts(terms, text_terms(rules, document.language, document.text))
}

pub spec fn loose_counts(document: Document, rules: Rules, clauses: [Clause]) -> [Int?] {
  opaque
  clauses.map(wanted => loose_count(document, rules, wanted))
}

pub spec fn clause_counts(document: Document, rules: Rules, clauses: [Clause]) -> [Int?] {
  opaque
  clauses.map(wanted => clause_count(document, rules, wanted))
}

// A rule change affects a document unless this holds.
pub spec fn reads_same(document: Document, before: Rules, after: Rules) -> Bool {
  every word in words_of(document) {
    word_terms(before, document.language, word) == word_terms(after, document.language, word)
  }
}

pub proof fn unaffected_keeps_terms(document: Document, before: Rules, after: Rules) {
  claim if reads_same(document, before, after) {
    every counted: Counted {
      frequency(document, before, counted) == frequency(document, after, counted)
    }
  }
}
