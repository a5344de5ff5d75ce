// Finds phrases in documents' own texts, since a segment doesn't store where each term comes. Only
// the current documents that have all of a phrase's terms are read.
part proofs/phrase

import ./analysis
import ./catalog { Catalog }
import ./clause { Clause }
import ./contents { Contents }
import ./document { Document, DocumentId }
import ./language { Language }
import ./matching { is_match }
import ./model {
  clause_count, clause_counts, count_starts, loose_count, loose_counts, starts_at, text_terms,
}
import ./ranking { Match, Matches }
import ./rules { Rules, Version }
import ./segment { SegmentNumber }
import ./store { Store, files_hold }

// If the document's match had the loose counts before, it has the exact ones after.
pub spec fn is_settled(
  id: DocumentId,
  before: Matches,
  after: Matches,
  contents: Contents,
  catalog: Catalog,
  clauses: [Clause],
) -> Bool {
  catalog.homes.get(id) is some(home)
    and contents.document(catalog, id) is some(document)
    and contents.rules_for(catalog, id) is some(own)
    and refines(before.get(home.place()), after.get(home.place()), document, own, clauses)
}

pub spec fn refines(
  before: Match?,
  after: Match?,
  document: Document,
  rules: Rules,
  clauses: [Clause],
) -> Bool {
  opaque
  (before is not none or after is none)
    and if is_match(before, loose_counts(document, rules, clauses)) {
      is_match(after, clause_counts(document, rules, clauses))
    }
}

// The postings count a phrase as if its terms could come in any order. This makes the counts exact.
pub fn settle(store: Store, clauses: [Clause], loaded: Map<Version, Rules>, edit matches: Matches) {
  claim every contents: Contents {
    if succeeds
        and files_hold(contents)
        and contents.fits(store.catalog)
        and contents.has_all_rules(loaded) {
      every id, _ in store.catalog.homes {
        is_settled(id, old matches, matches, contents, store.catalog, clauses)
      }
    }
  }

  prove every found: Match?, document: Document, rules: Rules {
    if needs_no_reading(found, clauses) { refines(found, found, document, rules, clauses) }
  } by {
    unread_is_exact(found, document, rules, clauses)
  }

  prove every contents: Contents {
    if contents.fits(store.catalog) { has_distinct_homes(store.catalog) }
  }

  unsettled = candidates(store.catalog, clauses, matches)

  // Only one segment's documents are in memory at a time.
  for number, ids in unsettled {
    invariant every _, home in store.catalog.homes {
      if has_distinct_homes(store.catalog) and _rest.has(home.segment) {
        matches.get(home.place()) == (old matches).get(home.place())
      }
    }

    invariant every contents: Contents {
      if files_hold(contents) and contents.fits(store.catalog) and contents.has_all_rules(loaded) {
        every id, home in store.catalog.homes {
          _rest.has(home.segment)
            or is_settled(id, old matches, matches, contents, store.catalog, clauses)
        }
      }
    }

    rules = loaded[store.catalog.segments[number].version]
    settle_documents(store.documents(ids), store.catalog, rules, clauses, edit matches)
  }
}

fn settle_documents(
  documents: Map<DocumentId, Document>,
  catalog: Catalog,
  rules: Rules,
  clauses: [Clause],
  edit matches: Matches,
) {
  claim if has_distinct_homes(catalog) {
    every id, home in catalog.homes {
      place = home.place()
      if documents.has(id) {
        refines((old matches).get(place), matches.get(place), documents[id], rules, clauses)
      } else {
        matches.get(place) == (old matches).get(place)
      }
    }
  }

  for next, document in documents {
    invariant if has_distinct_homes(catalog) {
      every id, home in catalog.homes {
        place = home.place()
        if documents.has(id) and not _rest.has(id) {
          refines((old matches).get(place), matches.get(place), documents[id], rules, clauses)
        } else {
          matches.get(place) == (old matches).get(place)
        }
      }
    }

    home = catalog.homes[next]
    place = home.place()
    if recount(matches[place], document, rules, clauses) is some(exact) {
      matches[place] = exact
    } else {
      _ = matches.swap_remove(place)
    }
  }
}

spec fn has_distinct_homes(catalog: Catalog) -> Bool {
  every id, home in catalog.homes {
    every other_id, other in catalog.homes { id == other_id or home.place() != other.place() }
  }
}

fn candidates(
  catalog: Catalog,
  clauses: [Clause],
  matches: Matches,
) -> Map<SegmentNumber, List<DocumentId>> {
  claim every number, ids in result {
    every id in ids { catalog.homes.get(id)?.segment == number }
  }

  // The others are exact as they are.
  claim every id, home in catalog.homes {
    found = matches.get(home.place())
    (result.get(home.segment) is some(ids) and ids.has(id)) or needs_no_reading(found, clauses)
  }

  if not clauses.any(wanted => wanted is :phrase(_)) { return Map() }

  var by_segment = Map<SegmentNumber, List<DocumentId>>()
  for id, home in catalog.homes {
    if may_have_phrase(matches.get(home.place()) else continue, clauses) {
      by_segment.get_or_insert(home.segment, []).push(id)
    }
  }

  by_segment
}

spec fn needs_no_reading(found: Match?, clauses: [Clause]) -> Bool {
  counts = found else return true
  every at, wanted in clauses { at >= counts.size or not is_unsettled(wanted, counts[at]) }
}

fn may_have_phrase(found: Match, clauses: [Clause]) -> Bool {
  claim result == not needs_no_reading(found, clauses)

  for at, wanted in clauses {
    if is_unsettled(wanted, found[at]) { return true }
  }

  false
}

fn is_unsettled(wanted: Clause, count: Int?) -> Bool {
  wanted is :phrase(_) and count is some(n) and n > 0
}

// Returns none if the document turns out to have no clause at all.
fn recount(loose: Match, document: Document, rules: Rules, clauses: [Clause]) -> Match? {
  claim refines(loose, result, document, rules, clauses)

  prove every wanted in clauses { is_exact_if_absent(document, rules, wanted) } by {
    absence_is_exact(document, rules, wanted)
  }

  title = terms_in(document.title, rules, document.language)
  text = terms_in(document.text, rules, document.language)
  var exact = loose
  for at, wanted in clauses {
    invariant exact.size == loose.size
    invariant if loose == loose_counts(document, rules, clauses) {
      every other, count in exact {
        count
          == if other < at { clause_count(document, rules, clauses[other]) } else { loose[other] }
      }
    }

    if is_unsettled(wanted, loose[at]) {
      phrase = wanted.terms(rules, document.language)
      exact[at] = starts(phrase, title).size + starts(phrase, text).size
    }
  }

  if exact.any(count => count is some(n) and n > 0) { exact } else { none }
}

fn terms_in(text: Str, rules: Rules, language: Language) -> List<Text> {
  claim result == text_terms(rules, language, text)

  analysis.original_words(text).flat_map(word => rules.terms(language, word))
}

// Returns each place in `terms` where the phrase starts, overlaps included.
pub fn starts(phrase: [Text], terms: [Text]) -> List<Size> {
  claim result.size == count_starts(phrase, terms)
  claim every at: Size {
    result.has(at) == (at < terms.size and starts_at(phrase, terms, at))
  }

  var places = List<Size>()
  for at in 0..terms.size {
    if terms[at..].starts_with(phrase) { places.push(at) }
  }

  places
}
