// Finds phrases in documents' own texts, since a segment doesn't store where each term comes. Only
// the current documents that have all of a phrase's terms are read.
import ./analysis
import ./catalog { Catalog }
import ./clause { Clause }
import ./document { Document, DocumentId }
import ./language { Language }
import ./ranking { Match, Matches }
import ./rules { Rules, Version }
import ./segment { SegmentNumber }
import ./store { Store }

// The postings count a phrase as if its terms could come in any order. This makes the counts exact.
pub fn settle(store: Store, clauses: [Clause], loaded: Map<Version, Rules>, edit matches: Matches) {
  if not clauses.any(wanted => wanted is :phrase(_)) { return }

  // Only one segment's documents are in memory at a time.
  for number, ids in candidates(store.catalog, clauses, matches) {
    tables = loaded[store.catalog.segments[number].version]
    for id, document in store.documents(ids) {
      place = (number, store.catalog.homes[id].slot)
      recount(edit matches[place], document, tables, clauses)
      if not matches[place].any(count => count is some(n) and n > 0) {
        _ = matches.swap_remove(place)
      }
    }
  }
}

fn candidates(
  catalog: Catalog,
  clauses: [Clause],
  matches: Matches,
) -> Map<SegmentNumber, List<DocumentId>> {
  var by_segment = Map<SegmentNumber, List<DocumentId>>()
  for id, home in catalog.homes {
    if may_have_phrase(matches.get((home.segment, home.slot)) else continue, clauses) {
      by_segment.get_or_insert(home.segment, []).push(id)
    }
  }

  by_segment
}

fn may_have_phrase(found: Match, clauses: [Clause]) -> Bool {
  for at, wanted in clauses {
    if is_unsettled(wanted, found[at]) { return true }
  }

  false
}

fn is_unsettled(wanted: Clause, count: Int?) -> Bool {
  wanted is :phrase(_) and count is some(n) and n > 0
}

fn recount(edit found: Match, document: Document, tables: Rules, clauses: [Clause]) {
  title = terms_in(document.title, tables, document.language)
  text = terms_in(document.text, tables, document.language)
  for at, wanted in clauses {
    if is_unsettled(wanted, found[at]) {
      phrase = wanted.terms(tables, document.language)
      found[at] = starts(phrase, title).size + starts(phrase, text).size
    }
  }
}

fn terms_in(text: Str, tables: Rules, language: Language) -> List<Text> {
  analysis.original_words(text).flat_map(word => tables.terms(language, word))
}

// Returns each place in `terms` where the phrase starts, overlaps included.
pub fn starts(phrase: [Text], terms: [Text]) -> List<Size> {
  var places = List<Size>()
  for at in 0..terms.size {
    if terms[at..].starts_with(phrase) { places.push(at) }
  }

  places
}
