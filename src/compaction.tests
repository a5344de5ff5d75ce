import ./sample_catalog { SampleCatalog, documents_by_size }

fn with_sizes(sizes: [Size]) -> Catalog {
  SampleCatalog.of(documents_by_size(sizes, "text")).catalog
}

expect next_merge(with_sizes([4, 2, 3, 1]), 6) == [4, 2, 3]
expect next_merge(with_sizes([4, 3]), 6) is none
expect next_merge(with_sizes([]), 6) is none

test "a segment that fits with no other is still cleared of superseded copies" {
  var sample = with_sizes([4, 4])
  expect sample.remove("2.0")
  expect next_merge(sample, 6) == [2]
}
