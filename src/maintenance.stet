// Moves documents to new segments, to catch up with the latest rules or to save space.
import ./backlog { BatchSize, Step }
import ./catalog { Catalog }
import ./compaction
import ./contents { Contents }
import ./document { Document, DocumentId }
import ./repack { Repacker }
import ./segment { Segment, SegmentNumber }
import ./store { Store, files_hold }
import ./verification

// No document drops out of the catalog, and no removed one comes back.
spec fn keeps_ids(before: Catalog, after: Catalog) -> Bool {
  every id: DocumentId { after.homes.has(id) == before.homes.has(id) }
}

// Each document has the text that it had, so no replaced copy comes back, and it's still indexed
// correctly.
spec fn keeps_documents(contents: Contents, before: Catalog, after: Catalog) -> Bool {
  contents.fits(after) and after.version == before.version and every id: DocumentId {
    contents.document(after, id) == contents.document(before, id)
  }
}

// Does the next piece of the backlog, and returns what that was.
pub fn take_step(edit store: Store, batch_size: BatchSize) -> Step? {
  claim keeps_ids(old store.catalog, store.catalog)
  claim every contents: Contents {
    if succeeds and files_hold(contents) and contents.fits(old store.catalog) {
      keeps_documents(contents, old store.catalog, store.catalog)
    }
  }

  // The step that it reports has been done.
  claim if succeeds and result is some(:reindex(ids)) {
    every id in ids {
      store.catalog.homes.get(id)?.segment == old store.catalog.next_segment
    }
  }

  claim every contents: Contents {
    if succeeds
        and files_hold(contents)
        and contents.fits(old store.catalog)
        and result is some(:repack(numbers)) {
      every _, home in store.catalog.homes { not numbers.has(home.segment) }
    }
  }

  step = try backlog.next_step(store.catalog, batch_size)
  match step {
    :reindex(ids) => reindex(edit store, ids)
    :repack(numbers) => store.seal(repacked(store, numbers))
  }

  step
}

// Returns false if there's nothing left to merge.
pub fn merge_once(edit store: Store) -> Bool {
  claim keeps_ids(old store.catalog, store.catalog)
  claim every contents: Contents {
    if succeeds and files_hold(contents) and contents.fits(old store.catalog) {
      keeps_documents(contents, old store.catalog, store.catalog)
    }
  }

  numbers = compaction.next_merge(store.catalog, segment.capacity) else return false
  store.seal(repacked(store, numbers))
  true
}

fn reindex(edit store: Store, ids: [DocumentId]) {
  claim keeps_ids(old store.catalog, store.catalog)
  claim every contents: Contents {
    if succeeds and files_hold(contents) and contents.fits(old store.catalog) {
      keeps_documents(contents, old store.catalog, store.catalog)
    }
  }

  claim if succeeds {
    every id in ids {
      store.catalog.homes.get(id)?.segment == old store.catalog.next_segment
    }
  }

  version = store.catalog.version
  documents = store.documents(ids).values()
  prove every id: DocumentId { documents.any(document => document.id == id) == ids.has(id) }
  store.seal(segment.build(documents, store.rules(version), version))
}

spec fn has_all_from(documents: [Document], catalog: Catalog, numbers: [SegmentNumber]) -> Bool {
  every id, home in catalog.homes {
    if numbers.has(home.segment) { documents.any(document => document.id == id) }
  }
}

spec fn are_unaffected(catalog: Catalog, numbers: [SegmentNumber]) -> Bool {
  every _, home in catalog.homes {
    if numbers.has(home.segment) { not catalog.segments[home.segment].affected.has(home.slot) }
  }
}

// Makes one segment of these segments' current documents.
fn repacked(store: Store, numbers: [SegmentNumber]) -> Segment {
  proved require are_unaffected(store.catalog, numbers)

  claim if succeeds {
    every document in result.documents { store.catalog.homes.has(document.id) }
  }

  claim every contents: Contents {
    if succeeds and files_hold(contents) and contents.fits(store.catalog) {
      result.is_index_by(contents.rules[store.catalog.version])
        and every document in result.documents {
          contents.document(store.catalog, document.id) == document
        }
    }
  }

  claim every contents: Contents {
    if succeeds and files_hold(contents) and contents.fits(store.catalog) {
      has_all_from(result.documents, store.catalog, numbers)
    }
  }

  current = store.catalog.current_slots()
  version = store.catalog.version
  var repacker = Repacker()
  for done, number in numbers {
    invariant every document in repacker.documents { store.catalog.homes.has(document.id) }
    invariant every contents: Contents {
      if files_hold(contents) and contents.fits(store.catalog) {
        has_all_from(repacker.documents, store.catalog, numbers[..done])
          and repacker.is_index_by(contents.rules[version])
          and every document in repacker.documents {
            contents.document(store.catalog, document.id) == document
          }
      }
    }

    kept = current[number]
    source = store.read_segment(number, kept)
    prove every contents: Contents {
      if files_hold(contents) and contents.fits(store.catalog) {
        repack.can_keep_terms(
          source,
          kept,
          contents.rules[store.catalog.segments[number].version],
          contents.rules[version],
        )
      }
    }

    repacker.add(source, kept)
  }

  repacker.finish(store.rules(version), version) else {
    verification.verify(store)  // If a segment's file is at fault, this names it.
    panic("the latest rules change a document that their review found unaffected")
  }
}
