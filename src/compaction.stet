// Chooses segments to merge. Each addition and each step of a reindex makes a segment, and a search
// has to open them all.
import ./catalog { Catalog }
import ./segment { SegmentNumber }

// Returns the smallest segments that fit into one, or else one that holds superseded copies. Stale
// segments are left to the reindex.
pub fn next_merge(catalog: Catalog, capacity: Size) -> List<SegmentNumber>? {
  claim if result is some(numbers) {
    every number in numbers { catalog.segments.get(number)?.version == catalog.version }
  }

  slots = catalog.current_slots()
  candidates = catalog.segments.keys()
    .filter(number => catalog.segments[number].version == catalog.version)
    .sorted_by(number => slots[number].size)

  count = segment.count_fitting(candidates.map(number => Size(slots[number].size)), capacity)
  if count > 1 { return candidates[..count] }
  [try candidates.first_where(number => slots[number].size < catalog.segments[number].slots)]
}
