import ./review
import ./samples { english, rules_of }

test "a step takes a whole batch, but never more than fits in a segment" {
  documents = List.filled_by(segment.capacity + 1, at => english("d{at}", "forms"))
  built = segment.build(documents, rules_of([]), 1)
  var sample = Catalog()
  sample.admit(built)
  sample.publish(Map.of_pairs([(1, review.examine(built.vocabulary, rules_of([:plurals])))]))

  (batch_size, expected) = each((7, 7), (4096, 4096), (4097, 4096), (Int.max_value(), 4096))
  expect next_step(sample, batch_size) is some(:reindex(ids)) and ids.size == expected
}
