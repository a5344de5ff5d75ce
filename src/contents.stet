// What a store's files hold, and what it means for a catalog to be right about them. Only claims
// use this.
import ./catalog { Catalog, Entry, is_home_of }
import ./document { Document, DocumentId }
import ./model { reads_same }
import ./review { Review }
import ./rules { Rules, Version }
import ./segment { Segment, SegmentNumber, Slot }

// These files never change, so one value has both those that a call finds and those that it saves.
pub spec data Contents { segments: SpecMap<SegmentNumber, Segment>, rules: SpecMap<Version, Rules> }

// The copy of a document that the catalog calls current.
pub spec fn Contents.document(self, catalog: Catalog, id: DocumentId) -> Document? {
  home = try catalog.homes.get(id)
  (try @segments.get(home.segment)).documents.get(home.slot)
}

pub spec fn Contents.rules_for(self, catalog: Catalog, id: DocumentId) -> Rules? {
  @rules.get(try catalog.version_of(id))
}

pub spec fn Contents.are_current(
  self,
  documents: Map<DocumentId, Document>,
  catalog: Catalog,
) -> Bool {
  every id, document in documents { document.id == id and @document(catalog, id) == document }
}

pub spec fn Contents.has_rules(self, version: Version, rules: Rules) -> Bool {
  @rules.get(version) is some(saved) and identical(saved, rules)
}

pub spec fn Contents.has_all_rules(self, loaded: Map<Version, Rules>) -> Bool {
  every version, rules in loaded { @has_rules(version, rules) }
}

// Every change keeps this true, and a search relies on it.
pub spec fn Contents.fits(self, catalog: Catalog) -> Bool {
  @rules.has(catalog.version)
    and (every number, entry in catalog.segments {
      @segments.get(number) is some(sealed)
        and @rules.get(entry.version) is some(own)
        and is_entry_of(entry, sealed, own, @rules[catalog.version])
    })
    and every id, home in catalog.homes {
      @segments.get(home.segment) is some(sealed) and is_home_of(home, id, sealed)
    }
}

// The segment is indexed by the rules that read its queries, and its marked documents are exactly
// those that the latest rules read differently.
pub spec fn is_entry_of(entry: Entry, sealed: Segment, own: Rules, latest: Rules) -> Bool {
  sealed.is_index_by(own) and every slot: Slot {
    entry.affected.has(slot)
      == (slot < sealed.documents.size and not reads_same(sealed.documents[slot], own, latest))
  }
}

// Each segment has the review of its own vocabulary.
pub spec fn Contents.are_reviews(
  self,
  reviews: Map<SegmentNumber, Review>,
  catalog: Catalog,
  draft: Rules,
) -> Bool {
  every number, _ in catalog.segments {
    @segments.get(number) is some(sealed)
      and reviews.get(number) is some(found)
      and found.is_of(sealed.vocabulary, draft)
  }
}

// What `Catalog.publish` writes in an entry is right, whether or not it's declared current.
pub proof fn review_updates_entry(sealed: Segment, own: Rules, draft: Rules, found: Review) {
  require sealed.is_index_by(own), found.is_of(sealed.vocabulary, draft)

  claim every entry: Entry {
    if entry.affected == found.affected {
      is_entry_of(entry, sealed, own, draft)
        and if found.is_unchanged { is_entry_of(entry, sealed, draft, draft) }
    }
  }

  review.vocabulary_is_enough(sealed, own, draft)

  // This is why it may be read by the new rules with no rebuilding.
  if found.is_unchanged { review.unchanged_is_current(sealed, own, draft) }
}
