// Checks a store against its own documents, by indexing them all afresh.
import ./catalog { Catalog }
import ./review
import ./rules { Rules, Version }
import ./segment { Segment, SegmentNumber }
import ./store { Store }

pub table Fault   | message: Str {
  wrong_terms     | "differs from a fresh index of its documents"
  wrong_backlog   | "has other affected documents than the catalog says"
  wrong_documents | "doesn't have the documents that the catalog says"
}

pub data Inconsistent { segment: SegmentNumber, fault: Fault }

pub fn verify(store: Store) {
  // Every rule file is checked, but only those in use are kept, since each may hold a dictionary.
  var in_use = Map<Version, Rules>()
  for version in 1..=store.catalog.version {
    rules = store.rules(version)
    if store.catalog.segments.any((_, entry) => entry.version == version) {
      in_use[version] = rules
    }
  }

  latest = store.rules(store.catalog.version)
  for number, entry in store.catalog.segments {
    saved = store.open_segment(number).read_all()
    if saved != segment.build(saved.documents, in_use[entry.version], entry.built_with) {
      fail Inconsistent { segment: number, fault: :wrong_terms }
    }

    if review.examine(saved.vocabulary, latest).affected != entry.affected {
      fail Inconsistent { segment: number, fault: :wrong_backlog }
    }

    if not has_its_documents(store.catalog, number, saved) {
      fail Inconsistent { segment: number, fault: :wrong_documents }
    }
  }
}

fn has_its_documents(catalog: Catalog, number: SegmentNumber, saved: Segment) -> Bool {
  lengths = saved.lengths()
  catalog.homes.all((id, home) => {
    if home.segment != number { return true }
    document = saved.documents.get(home.slot) else return false
    document.id == id and document.language == home.language and lengths[home.slot] == home.length
  })
}
