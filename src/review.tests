import ./samples { SampleDocument, SampleRule, documents_of, english, plain_terms, rules_of }

fn affected_by(before: [SampleRule], after: [SampleRule]) -> List<Slot> {
  documents = [english("a", "The form"), english("b", "forms"), english("c", "e-mail forms")]
  built = segment.build(documents, rules_of(before), 1)
  examine(built.vocabulary, rules_of(after)).affected.keys().sorted()
}

expect affected_by([], [:plurals]) == [1, 2]
expect affected_by([], [:hyphens]) == [2]

test "a word that's no longer ignored affects its documents" {
  expect affected_by([:ignore_the], []) == [0]
}

test "rules for other words or languages affect nothing, and nor do rules that cancel out" {
  expect affected_by([], [:unused, :spanish_plurals]).is_empty()
  expect affected_by([], [:plurals, :keep_forms]).is_empty()
}

test "no document's terms change unnoticed" (
  given: List<SampleDocument>,
  before: List<SampleRule>,
  after: List<SampleRule>,
) {
  (old_rules, new_rules) = (rules_of(before), rules_of(after))
  built = segment.build(documents_of(given), old_rules, 1)
  affected = examine(built.vocabulary, new_rules).affected
  for slot, document in built.documents {
    expect affected.has(slot)
      or plain_terms(document, old_rules) == plain_terms(document, new_rules)
  }
}
