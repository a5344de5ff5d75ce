// The work that a rule change has left.
import ./catalog { Catalog }
import ./document { DocumentId }
import ./segment { SegmentNumber }

pub data Backlog {
  affected: List<DocumentId>,  // the documents to reindex
  stale: List<SegmentNumber>,  // the segments that are still read by earlier rules
}

spec fn is_affected(catalog: Catalog, id: DocumentId) -> Bool {
  catalog.homes.get(id) is some(home)
    and catalog.segments.get(home.segment) is some(entry)
    and entry.affected.has(home.slot)
}

pub fn Backlog.of(catalog: Catalog) -> Backlog {
  claim every id: DocumentId { result.affected.has(id) == is_affected(catalog, id) }
  claim every number: SegmentNumber {
    result.stale.has(number)
      == (catalog.segments.get(number) is some(entry) and entry.version != catalog.version)
  }

  // With no stale segment, there's nothing to reindex, and every document has the latest rules.
  claim if result.stale.is_empty() {
    result.affected.is_empty() and every _, home in catalog.homes {
      catalog.segments.get(home.segment)?.version == catalog.version
    }
  }

  var affected = List<DocumentId>(), stale = List<SegmentNumber>()
  for id, home in catalog.homes {
    if catalog.segments[home.segment].affected.has(home.slot) { affected.push(id) }
  }

  for number, entry in catalog.segments {
    if entry.version < catalog.version { stale.push(number) }
  }

  Backlog { affected, stale }
}
