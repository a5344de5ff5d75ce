import ./samples { english, rules_of }

fn Catalog.add(edit self, ids: [DocumentId]) {
  @admit(segment.build(ids.map(id => english(id, "two words")), rules_of([]), @version))
}

test "the latest copy of a document is its home" {
  var catalog = Catalog()
  catalog.add(["a", "b"])
  catalog.add(["b", "c", "b"])
  expect catalog.homes.size == 3
  expect catalog.homes["a"] == Home { segment: 1, slot: 0, language: "en", length: 2 }
  expect catalog.homes["b"] == Home { segment: 2, slot: 2, language: "en", length: 2 }
}

test "a segment is dropped once its last document has gone, and its number isn't used again" {
  var catalog = Catalog()
  catalog.add(["a"])
  catalog.add(["b", "c"])
  expect catalog.remove("b") and not catalog.remove("b")
  catalog.drop_vacant_segments()
  expect catalog.segments.keys() == [1, 2]

  expect catalog.remove("c")
  catalog.drop_vacant_segments()
  catalog.add(["d"])
  expect catalog.segments.keys() == [1, 3]
}

test "a segment is current for as long as the latest rules agree with it" {
  built = segment.build([english("a", "form"), english("b", "forms")], rules_of([]), 1)
  var catalog = Catalog()
  catalog.admit(built)

  catalog.publish(Map.of_pairs([(1, review.examine(built.vocabulary, rules_of([:plurals])))]))
  expect catalog.segments[1] == Entry { built_with: 1, version: 1, slots: 2, affected: Set.of([1]) }

  catalog.publish(Map.of_pairs([(1, review.examine(built.vocabulary, rules_of([:unused])))]))
  expect catalog.segments[1] == Entry { built_with: 1, version: 3, slots: 2 }
}
