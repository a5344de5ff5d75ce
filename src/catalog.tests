import ./document { Document }
import ./sample_catalog { SampleCatalog }
import ./samples { english }

fn named(ids: [DocumentId]) -> List<Document> { ids.map(id => english(id, "two words")) }

test "the latest copy of a document is its home" {
  catalog = SampleCatalog.of([named(["a", "b"]), named(["b", "c", "b"])]).catalog
  expect catalog.homes.size == 3
  expect catalog.homes["a"] == Home { segment: 1, slot: 0, language: "en", length: 2 }
  expect catalog.homes["b"] == Home { segment: 2, slot: 2, language: "en", length: 2 }
}

test "a segment is dropped once its last document has gone, and its number isn't used again" {
  var sample = SampleCatalog.of([named(["a"]), named(["b", "c"])])
  expect sample.catalog.remove("b") and not sample.catalog.remove("b")
  sample.catalog.drop_vacant_segments()
  expect sample.catalog.segments.keys() == [1, 2]

  expect sample.catalog.remove("c")
  sample.catalog.drop_vacant_segments()
  sample.add(named(["d"]))
  expect sample.catalog.segments.keys() == [1, 3]
}

test "a segment is current for as long as the latest rules agree with it" {
  var sample = SampleCatalog.of([[english("a", "form"), english("b", "forms")]])
  sample.publish([:plurals])
  expect sample.catalog.segments[1]
    == Entry { built_with: 1, version: 1, slots: 2, affected: Set.of([1]) }

  sample.publish([:unused])
  expect sample.catalog.segments[1] == Entry { built_with: 1, version: 3, slots: 2 }
}
