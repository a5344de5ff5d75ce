// What documents and rules mean, with no index. Only claims use this.
import ./analysis
import ./document { Document }
import ./language { Language }
import ./rules { Rules }

// A proof doesn't know that code returns, so it calls the code through these. To a proof, they're
// none if it wouldn't.
fn known_words(text: Str) -> List<Str>? { analysis.original_words(text) }

fn known_terms(rules: Rules, language: Language, word: Str) -> List<Text>? {
  rules.terms(language, word)
}

pub spec fn words_in(text: Str) -> [Str] {
  opaque
  known_words(text) else []
}

pub spec fn words_of(document: Document) -> [Str] {
  words_in(document.title) + words_in(document.text)
}

pub spec fn has_word(document: Document, language: Language, spelling: Str) -> Bool {
  document.language == language and words_of(document).has(spelling)
}

pub spec fn word_terms(rules: Rules, language: Language, word: Str) -> [Text] {
  opaque
  known_terms(rules, language, word) else []
}
