import ./samples { SampleDocument, SampleRule, documents_of, english, plain_terms, rules_of }

test "a segment remembers each word as it was written, even an ignored one" {
  documents = [english("a", "The forms forms"), english("b", "form forms")]
  built = build(documents, rules_of([:ignore_the, :plurals]), 7)
  expect built.built_with == 7
  expect built.vocabulary == [
    Word { language: "en", spelling: "The", terms: [], slots: [0] },
    Word { language: "en", spelling: "form", terms: ["form"], slots: [1] },
    Word { language: "en", spelling: "forms", terms: ["form"], slots: [0, 1] },
  ]

  expect built.postings == [Postings { language: "en", term: "form", occurrences: [0, 0, 1, 1] }]
}

test "the postings have exactly the terms of each document" (
  given: List<SampleDocument>,
  lines: List<SampleRule>,
) {
  rules = rules_of(lines)
  built = build(documents_of(given), rules, 1)
  expect built.postings.map(postings => (postings.language, postings.term)).is_sorted()
  for slot, document in built.documents {
    indexed = built.postings
      .filter(postings => postings.language == document.language)
      .flat_map(
        postings => List.filled(postings.occurrences.count(at => at == slot), postings.term)
      )
    expect indexed == plain_terms(document, rules).sorted()
    expect built.lengths()[slot] == indexed.size
  }
}
