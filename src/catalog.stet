// The store's table of contents. Segments never change, so one may hold copies of documents that
// have since been replaced, removed or reindexed. The catalog says which copy of each is current.
import bytes { Bytes }
import ./document { DocumentId }
import ./language { Language }
import ./review { Review }
import ./rules { Version }
import ./segment { Segment, SegmentNumber, Slot }

// Where a document's current copy is, and what ranking needs to know about it.
pub data Home { segment: SegmentNumber, slot: Slot, language: Language, length: Size }

// Where one copy of a document is, whether or not it's the current one.
pub data Place { segment: SegmentNumber, slot: Slot }

pub fn Home.place(self) -> Place { Place { segment: @segment, slot: @slot } }

pub spec fn is_home_of(home: Home, id: DocumentId, sealed: Segment) -> Bool {
  sealed.documents.get(home.slot) is some(document)
    and document.id == id
    and document.language == home.language
    and home.length == segment.tally(sealed.postings, :all_terms, home.slot)
}

pub data Entry {
  built_with: Version,
  version: Version,  // the rules by which a query is read for this segment
  slots: Size,
  affected: Set<Slot> = Set(),  // the copies whose terms differ under the latest rules
}

pub type Catalog {
  pub readonly version: Version,  // the latest rules
  pub readonly segments: Map<SegmentNumber, Entry>,
  pub readonly homes: Map<DocumentId, Home>,
  pub readonly next_segment: SegmentNumber,
}
  // Every current document is in a segment that's searched.
  claim every _, home in @homes { @segments.has(home.segment) }
  // A new segment never takes an earlier one's number, since a reader may still be using that file.
  claim every number, _ in @segments { number < @next_segment }
  claim every method { @next_segment >= old @next_segment }
  // A current segment has nothing left to reindex.
  claim every _, entry in @segments {
    entry.version < @version or (entry.version == @version and entry.affected.is_empty())
  }

pub Catalog is Bytes { is_saved = true }

pub fn Catalog.new() -> Catalog {
  Catalog { version: 1, segments: Map(), homes: Map(), next_segment: 1 }
}

// The version of the rules by which the document is searched.
pub spec fn Catalog.version_of(self, id: DocumentId) -> Version? {
  @segments.get((try @homes.get(id)).segment)?.version
}

// Whether this is where the document's current copy is.
pub fn Catalog.is_at(self, id: DocumentId, place: Place) -> Bool {
  @homes.get(id) is some(home) and home.place() == place
}

// Returns the slots of each segment that hold a current copy.
pub fn Catalog.current_slots(self) -> Map<SegmentNumber, Set<Slot>> {
  claim every number: SegmentNumber { result.has(number) == @segments.has(number) }
  claim every number, slots in result {
    every slot: Slot {
      slots.has(slot) == any _, home in @homes { home.segment == number and home.slot == slot }
    }
  }

  var slots = Map.of(@segments.keys(), number => (number, Set<Slot>()))
  for _, current in @homes {
    invariant every number, found in slots {
      every slot: Slot {
        found.has(slot) == any id, home in @homes {
          not _rest.has(id) and home.segment == number and home.slot == slot
        }
      }
    }

    slots[current.segment].add(current.slot)
  }

  slots
}

// Makes a new segment the home of its documents, in place of any copies that the store had.
pub fn Catalog.admit(edit self, sealed: Segment) {
  require sealed.built_with == @version

  // Each of its documents is found there from now on, and no other document is touched.
  claim every document in sealed.documents {
    @homes.get(document.id) is some(home)
      and home.segment == old @next_segment
      and is_home_of(home, document.id, sealed)
  }

  claim every id: DocumentId {
    sealed.documents.any(document => document.id == id) or @homes.get(id) == (old @homes).get(id)
  }

  // It's current, and the other segments are as they were.
  claim @version == old @version
  claim @segments.get(old @next_segment)?.version == @version
  claim every other: SegmentNumber {
    other == old @next_segment or identical(@segments.get(other), (old @segments).get(other))
  }

  number = @next_segment
  @next_segment += 1
  @segments[number] = Entry {
    built_with: @version,
    version: @version,
    slots: sealed.documents.size,
  }

  lengths = sealed.lengths()
  for slot, document in sealed.documents {
    @homes[document.id] = Home {
      segment: number,
      slot,
      language: document.language,
      length: lengths[slot],
    }
  }
}

// Returns false if there's no such document.
pub fn Catalog.remove(edit self, id: DocumentId) -> Bool {
  claim result == (old @homes).has(id) and not @homes.has(id)
  claim every other: DocumentId { other == id or @homes.get(other) == (old @homes).get(other) }

  @homes.swap_remove(id) is not none
}

// Starts a new rule version, given each segment's review under those rules.
pub fn Catalog.publish(edit self, reviews: Map<SegmentNumber, Review>) {
  require every number, _ in @segments { reviews.has(number) }

  claim @version == old @version + 1 and identical(@homes, old @homes)

  // A segment is declared current exactly when its review found no change. Any other goes on being
  // read by the rules that it had.
  claim every number, before in old @segments {
    @segments.get(number) is some(entry)
      and entry.version == (if reviews[number].is_unchanged { @version } else { before.version })
      and entry.affected == reviews[number].affected
  }

  claim every number, _ in @segments { (old @segments).has(number) }

  @version += 1
  for number, edit entry in @segments {
    entry.affected = reviews[number].affected
    if reviews[number].is_unchanged { entry.version = @version }
  }
}

// Forgets the segments that are no longer any document's home.
pub fn Catalog.drop_vacant_segments(edit self) {
  claim identical(@homes, old @homes) and @version == old @version
  claim every number, entry in @segments {
    (old @segments).get(number) is some(before) and identical(entry, before)
  }

  claim every number, _ in @segments {
    any _, home in @homes { home.segment == number }
  }

  var occupied = Set<SegmentNumber>()
  for _, home in @homes { occupied.add(home.segment) }
  @segments.retain((number, _) => occupied.has(number))
}
