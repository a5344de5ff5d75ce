import ./samples { english, rules_of }

fn with_sizes(sizes: [Size]) -> Catalog {
  var sample = Catalog()
  for at, size in sizes {
    documents = List.filled_by(size, slot => english("{at + 1}.{slot}", "text"))
    sample.admit(segment.build(documents, rules_of([]), 1))
  }

  sample
}

expect next_merge(with_sizes([4, 2, 3, 1]), 6) == [4, 2, 3]
expect next_merge(with_sizes([4, 3]), 6) is none
expect next_merge(with_sizes([]), 6) is none

test "a segment that fits with no other is still cleared of superseded copies" {
  var sample = with_sizes([4, 4])
  expect sample.remove("2.0")
  expect next_merge(sample, 6) == [2]
}
