// The work that a rule change has left.
import ./catalog { Catalog }
import ./document { DocumentId }
import ./segment { SegmentNumber }

pub data Backlog {
  affected: List<DocumentId>,  // the documents to reindex
  stale: List<SegmentNumber>,  // the segments that are still read by earlier rules
}

spec fn is_affected(catalog: Catalog, id: DocumentId) -> Bool {
  catalog.homes.get(id) is some(home)
    and catalog.segments.get(home.segment) is some(entry)
    and entry.affected.has(home.slot)
}

pub fn Backlog.of(catalog: Catalog) -> Backlog {
  claim every id: DocumentId { result.affected.has(id) == is_affected(catalog, id) }
  claim every number: SegmentNumber {
    result.stale.has(number)
      == (catalog.segments.get(number) is some(entry) and entry.version != catalog.version)
  }

  // With no stale segment, there's nothing to reindex, and every document has the latest rules.
  claim if result.stale.is_empty() {
    result.affected.is_empty() and every _, home in catalog.homes {
      catalog.segments.get(home.segment)?.version == catalog.version
    }
  }

  var affected = List<DocumentId>(), stale = List<SegmentNumber>()
  for id, home in catalog.homes {
    if catalog.segments[home.segment].affected.has(home.slot) { affected.push(id) }
  }

  for number, entry in catalog.segments {
    if entry.version < catalog.version { stale.push(number) }
  }

  Backlog { affected, stale }
}

pub type BatchSize = Int where it >= 1, "must be 1 or more"

// A stale segment that's down to unaffected documents still has the words of those that left, so it
// can't be declared current. Repacking it leaves those words behind.
pub type Step = reindex(List<DocumentId>) | repack(List<SegmentNumber>)

pub fn next_step(catalog: Catalog, batch_size: BatchSize) -> Step? {
  // Only affected documents are reindexed, and no more at once than fit in a segment.
  claim if result is some(:reindex(ids)) {
    1 <= ids.size <= min(batch_size, segment.capacity)
      and every id in ids { is_affected(catalog, id) }
  }

  // They all go before any repacking.
  claim if result is some(:repack(numbers)) {
    not numbers.is_empty()
      and (every number in numbers {
        catalog.segments.get(number) is some(entry) and entry.version < catalog.version
      })
      and every id, _ in catalog.homes { not is_affected(catalog, id) }
  }

  // The work ends exactly when every segment is current.
  claim (result is none) == every _, entry in catalog.segments { entry.version == catalog.version }

  backlog = Backlog.of(catalog)
  if backlog.stale.is_empty() { return none }
  if backlog.affected.is_empty() {
    // Each step rewrites the catalog, so a step for every small segment would be slow.
    slots = catalog.current_slots()
    sizes = backlog.stale.map(number => Size(slots[number].size))
    return :repack(backlog.stale[..segment.count_fitting(sizes, segment.capacity)])
  }

  :reindex(backlog.affected.first_items(min(batch_size, segment.capacity)))
}
