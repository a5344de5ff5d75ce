import ./samples { SampleDocument, SampleRule, documents_of, english, rules_of }

test "repacking the unaffected documents gives the very segment that rebuilding them would" (
  sources: [(List<SampleDocument>, List<SampleRule>); 2],
  latest: List<SampleRule>,
) {
  new_rules = rules_of(latest)
  var repacker = Repacker(), unaffected = List<Document>()
  for (given, earlier) in sources {
    source = segment.build(documents_of(given), rules_of(earlier), 1)
    affected = review.examine(source.vocabulary, new_rules).affected
    kept = List.filled_by(given.size, slot => Slot(slot)).filter(slot => not affected.has(slot))
    repacker.add(source, Set.of(kept))
    for slot in kept { unaffected.push(source.documents[slot]) }
  }

  expect repacker.finish(new_rules, 2) == segment.build(unaffected, new_rules, 2)
}

test "an affected document can't be repacked, even after one that has the new terms" {
  var repacker = Repacker()
  repacker.add(segment.build([english("a", "forms")], rules_of([:plurals]), 2), Set.of([0]))
  repacker.add(segment.build([english("b", "forms")], rules_of([]), 1), Set.of([0]))
  expect repacker.finish(rules_of([:plurals]), 2) is none
}
