// Why a document that lacks one of a phrase's terms needn't be read, and why a quotation is found.
part of phrase

proof fn unread_is_exact(found: Match?, document: Document, rules: Rules, clauses: [Clause]) {
  require needs_no_reading(found, clauses)

  claim refines(found, found, document, rules, clauses)

  prove every wanted in clauses { is_exact_if_absent(document, rules, wanted) } by {
    absence_is_exact(document, rules, wanted)
  }
}

spec fn is_exact_if_absent(document: Document, rules: Rules, wanted: Clause) -> Bool {
  loose = loose_count(document, rules, wanted)
  (loose is some(n) and n > 0) or loose == clause_count(document, rules, wanted)
}

proof fn absence_is_exact(document: Document, rules: Rules, wanted: Clause) {
  claim is_exact_if_absent(document, rules, wanted)

  language = document.language
  terms = model.clause_terms(rules, language, wanted)
  title = text_terms(rules, language, document.title)
  text = text_terms(rules, language, document.text)
  prove every term in terms {
    model.frequency(document, rules, :one_term(language, term))
      == title.count_of(term) + text.count_of(term)
  } by {
    words_give_terms(model.words_in(document.title), rules, language, term)
    words_give_terms(model.words_in(document.text), rules, language, term)
  }

  start_needs_every_term(terms, title)
  start_needs_every_term(terms, text)
}

proof fn words_give_terms(words: [Str], rules: Rules, language: Language, term: Text) {
  claim model.Counted.one_term(language, term).in_words(language, words, rules)
    == words.flat_map(word => model.word_terms(rules, language, word)).count_of(term)

  if not words.is_empty() {
    words_give_terms(words[..words.size - 1], rules, language, term)
  }
}

proof fn start_needs_every_term(phrase: [Text], terms: [Text]) {
  claim count_starts(phrase, terms) == 0 or every term in phrase { terms.has(term) }
}

// Whoever quotes some words from a document's text finds it, unless the rules ignore them all.
pub proof fn quotation_is_found(document: Document, rules: Rules, quoted: List<Text>, at: Size) {
  spec words = model.words_in(document.text)

  require at + quoted.size <= words.size and every i, word in quoted { words[at + i] == word }

  claim clause_count(document, rules, :phrase(quoted)) != 0

  language = document.language
  before = words[..at].flat_map(word => model.word_terms(rules, language, word))
  terms = model.clause_terms(rules, language, :phrase(quoted))
  flat_map_same(
    words[at..at + quoted.size],
    word => model.word_terms(rules, language, word),
    quoted,
    word => model.word_terms(rules, language, word),
  )
  flat_map_join(words[..at], words[at..], word => model.word_terms(rules, language, word))
  start_is_counted(terms, text_terms(rules, language, document.text), before.size)
}

proof fn start_is_counted(phrase: [Text], terms: [Text], at: Int) {
  claim if not phrase.is_empty() and starts_at(phrase, terms, at) {
    count_starts(phrase, terms) > 0
  }

  prove if 0 <= at < terms.size { range_list(0, terms.size)[at] == at }
}
