import ./samples { english, rules_of }

// The first segment has a, b and c, of 2, 2 and 5 terms. The second has a newer copy of a.
fn sample_catalog() -> Catalog {
  var sample = Catalog()
  documents = [english("a", "1 2"), english("b", "1 2"), english("c", "1 2 3 4 5")]
  sample.admit(segment.build(documents, rules_of([]), 1))
  sample.admit(segment.build([documents[0]], rules_of([]), 1))
  sample
}

fn ranked(take matches: List<((SegmentNumber, Slot), Match)>, need: Need = :every_word) -> Text {
  hits = rank(sample_catalog(), Map.of_pairs(matches), need)
  hits.map(hit => "{hit.id} {hit.score.to_fixed(3)}").join(", ")
}

// The scores were worked out by hand. Here ln(1 + 2.5 / 1.5) * 2.2 / 1.9 is 1.136.
expect ranked([((1, 1), [1])]) == "b 1.136"

test "a replaced copy is neither found nor counted" {
  expect ranked([((1, 0), [1]), ((1, 1), [1])]) == "b 1.136"
}

test "shorter documents and more occurrences rank higher, and ids break ties" {
  expect ranked([((1, 2), [1]), ((1, 1), [1]), ((2, 0), [1])]) == "a 0.155, b 0.155, c 0.105"
  expect ranked([((1, 2), [5]), ((1, 1), [1])]) == "c 0.760, b 0.544"
}

test "an ignored word isn't needed, and isn't enough" {
  expect ranked([((1, 1), [1, none])]) == "b 1.136"
  expect ranked([((1, 1), [none])], each(Need.all)) == ""
  expect ranked([((1, 1), [1, 0])]) == ""
  expect ranked([((1, 1), [1, 0])], :any_word) == "b 1.136"
}
