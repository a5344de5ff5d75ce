// Moves documents to new segments, to catch up with the latest rules or to save space.
import ./backlog { BatchSize, Step }
import ./compaction
import ./document { DocumentId }
import ./repack { Repacker }
import ./segment { SegmentNumber }
import ./store { Store }
import ./verification

// Does the next piece of the backlog, and returns what that was.
pub fn take_step(edit store: Store, batch_size: BatchSize) -> Step? {
  // No document drops out of the catalog, even if the step fails.
  claim every id, _ in old store.catalog.homes { store.catalog.homes.has(id) }

  step = try backlog.next_step(store.catalog, batch_size)
  match step {
    :reindex(ids) => reindex(edit store, ids)
    :repack(number) => repack_segments(edit store, [number])
  }

  step
}

// Returns false if there's nothing left to merge.
pub fn merge_once(edit store: Store) -> Bool {
  claim every id, _ in old store.catalog.homes { store.catalog.homes.has(id) }

  numbers = compaction.next_merge(store.catalog, segment.capacity) else return false
  repack_segments(edit store, numbers)
  true
}

fn reindex(edit store: Store, ids: [DocumentId]) {
  version = store.catalog.version
  store.seal(segment.build(store.documents(ids).values(), store.rules(version), version))
}

fn repack_segments(edit store: Store, numbers: [SegmentNumber]) {
  current = store.catalog.current_slots()
  var repacker = Repacker()
  for number in numbers {
    repacker.add(store.read_segment(number, current[number]), current[number])
  }

  version = store.catalog.version
  packed = repacker.finish(store.rules(version), version) else {
    verification.verify(store)  // If a segment's file is at fault, this names it.
    panic("the latest rules change a document that their review found unaffected")
  }

  store.seal(packed)
}
