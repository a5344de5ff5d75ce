import system { FakeDisk }
import ./maintenance
import ./sample_catalog { SampleCatalog, documents_by_size }
import ./samples { english, rules_of }
import ./store

test "a step takes a whole batch, but never more than fits in a segment" {
  var sample = SampleCatalog.of(documents_by_size([segment.capacity + 1], "forms"))
  sample.publish([:plurals])

  (batch_size, expected) = each((7, 7), (4096, 4096), (4097, 4096), (Int.max_value(), 4096))
  expect next_step(sample.catalog, batch_size) is some(:reindex(ids)) and ids.size == expected
}

table SegmentSize | documents: Size {
  tiny            | 1
  small           | 100
  half            | 2048
  nearly_full     | 4095
  full            | 4096
}

type SegmentSizes = List<SegmentSize> where it.size <= 6

// Each step rewrites the catalog, so their number has to go by the documents and not the segments.
test "the steps that repack are more than half full on average, and none overflows" (
  sizes: SegmentSizes,
) with Fs, Disk, FileInfo, FileControl = FakeDisk.new() {
  store.create("s", rules_of([]))
  store.change("s", (edit opened) => {
    for kept in documents_by_size(sizes.map(size => size.documents), "") {
      // A segment is stale if it has a word that changes, even in a document that's been removed.
      opened.seal(segment.build(kept + [english("gone", "forms")], rules_of([]), 1))
      expect opened.remove("gone")
    }

    opened.publish(rules_of([:plurals]))
  })

  var steps = 0
  while store.change("s", (edit opened) => maintenance.take_step(edit opened, 1)) is not none {
    steps += 1
  }

  expect steps / 2 * segment.capacity <= sizes.sum(size => size.documents)
  expect store.view(
    "s",
    opened => opened.catalog.segments.all((_, entry) => entry.slots <= segment.capacity),
  )
}
