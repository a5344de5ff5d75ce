// Finds and ranks documents. A query's clauses are read separately for each segment, by that
// segment's rule version, and for each language in it.
part freshness

import ./catalog { Catalog }
import ./clause { Clause, Reading }
import ./contents { Contents }
import ./document { Document, DocumentId }
import ./language { Language }
import ./matching
import ./model { clause_counts, loose_counts }
import ./passage { Passage }
import ./phrase
import ./ranking { Hit, Matches, Need }
import ./rules { Rules, Version }
import ./segment { SegmentNumber }
import ./store { Store, files_hold }

pub data Query {
  clauses: List<Clause>,
  language: Language?,
  need: Need,
  limit: Size,
  wants_passages: Bool,
}

pub type Readings = Map<(Version, Language), Reading>

pub data Answer {
  readings: Readings,
  best: List<(Hit, Document)>,  // as many results as the limit allows
  passages: List<Passage?>,     // one for each of those
  total: Size,
}

// Whether the document's current text has the clauses, by the rules of the segment that it's in.
spec fn is_wanted(id: DocumentId, contents: Contents, catalog: Catalog, query: Query) -> Bool {
  contents.document(catalog, id) is some(document)
    and (query.language is none or query.language == document.language)
    and contents.rules_for(catalog, id) is some(own)
    and ranking.has_needed_clauses(clause_counts(document, own, query.clauses), query.need)
}

// The answer is the top of the ranking that the documents' own texts give.
pub spec fn is_answer(answer: Answer, contents: Contents, catalog: Catalog, query: Query) -> Bool {
  has_passages(answer, contents, catalog, query) and any matches: Matches, hits: List<Hit> {
    are_matches(matches, contents, catalog, query.clauses, query.language)
      and ranking.is_ranking(hits, catalog, matches, query.need)
      and shows(answer, hits, contents, catalog, query.limit)
  }
}

// Each passage is what the rules of its document's segment make of that document.
spec fn has_passages(answer: Answer, contents: Contents, catalog: Catalog, query: Query) -> Bool {
  answer.passages.size == answer.best.size and every at, (hit, document) in answer.best {
    contents.rules_for(catalog, hit.id) is some(own)
      and known_passage(document, own, query) is some(known)
      and known == answer.passages[at]
  }
}

// For claims, as in the model.
fn known_passage(document: Document, rules: Rules, query: Query) -> (Passage?)? {
  some(passage_for(document, rules, query))
}

spec fn shows(
  answer: Answer,
  hits: [Hit],
  contents: Contents,
  catalog: Catalog,
  limit: Size,
) -> Bool {
  answer.total == hits.size
    and answer.best.size == min(hits.size, limit)
    and every at, (hit, document) in answer.best {
      identical(hit, hits[at]) and contents.document(catalog, hit.id) == document
    }
}

pub fn run(store: Store, query: Query) -> Answer {
  // No document is listed twice, and as many are listed as the limit allows.
  claim if succeeds {
    result.best.size == min(result.total, query.limit) and every j in 0..result.best.size {
      every i in 0..j { result.best[i].0.id != result.best[j].0.id }
    }
  }

  // Each result is the current copy of a document that has the clauses, and names the rules that
  // read it.
  claim every contents: Contents {
    if succeeds and files_hold(contents) and contents.fits(store.catalog) {
      every (hit, document) in result.best {
        contents.document(store.catalog, hit.id) == document
          and is_wanted(hit.id, contents, store.catalog, query)
          and store.catalog.version_of(hit.id) == hit.version
      }
    }
  }

  // Every such document is counted, and only the limit keeps one from being listed.
  claim every contents: Contents {
    if succeeds and files_hold(contents) and contents.fits(store.catalog) {
      result.total == store.catalog.homes.entry_list()
        .count(entry => is_wanted(entry.key, contents, store.catalog, query))
    }
  }

  claim every contents: Contents {
    if succeeds and files_hold(contents) and contents.fits(store.catalog) {
      is_answer(result, contents, store.catalog, query)
    }
  }

  var readings: Readings = Map(), loaded = Map<Version, Rules>()
  matches = find_matches(store, query.clauses, query.language, edit readings, edit loaded)
  prove every contents: Contents {
    if files_hold(contents) and contents.fits(store.catalog) {
      every id, home in store.catalog.homes {
        ranking.is_result(home, matches, query.need)
          == is_wanted(id, contents, store.catalog, query)
      }
    }
  }

  check_lengths(store, matches)
  hits = ranking.rank(store.catalog, matches, query.need)
  shown = hits.first_items(query.limit)
  documents = store.documents(shown.map(hit => hit.id))
  best = shown.map(hit => (hit, documents[hit.id]))
  passages = best.map(((hit, document)) => passage_for(document, loaded[hit.version], query))
  Answer { readings, best, passages, total: hits.size }
}

fn passage_for(document: Document, rules: Rules, query: Query) -> Passage? {
  if query.wants_passages { Passage.of(document, rules, query.clauses) } else { none }
}

// A segment from another store may have words in a document that the catalog says has none.
fn check_lengths(store: Store, matches: Matches) {
  for _, home in store.catalog.homes {
    if home.length == 0 and matches.has(home.place()) { fail store.damaged_segment(home.segment) }
  }
}

// Each current copy's match is what its own text gives, under the rules of its segment.
spec fn are_matches(
  matches: Matches,
  contents: Contents,
  catalog: Catalog,
  clauses: [Clause],
  only: Language?,
) -> Bool {
  have_counts(
    matches,
    contents,
    catalog,
    only,
    (document, own) => clause_counts(document, own, clauses),
  )
}

spec fn have_counts(
  matches: Matches,
  contents: Contents,
  catalog: Catalog,
  only: Language?,
  counts_of: fn(Document, Rules) -> [Int?],
) -> Bool {
  every id, home in catalog.homes {
    found = matches.get(home.place())
    if only is none or only == home.language {
      contents.document(catalog, id) is some(document)
        and contents.rules_for(catalog, id) is some(own)
        and matching.is_match(found, counts_of(document, own))
    } else {
      found is none
    }
  }
}

fn find_matches(
  store: Store,
  clauses: [Clause],
  only: Language?,
  edit readings: Readings,
  edit loaded: Map<Version, Rules>,
) -> Matches {
  proved require loaded.is_empty()

  claim every contents: Contents {
    if succeeds and files_hold(contents) and contents.fits(store.catalog) {
      are_matches(result, contents, store.catalog, clauses, only) and contents.has_all_rules(loaded)
    }
  }

  var matches = find_loose_matches(store, clauses, only, edit readings, edit loaded)
  phrase.settle(store, clauses, loaded, edit matches)
  matches
}

fn find_loose_matches(
  store: Store,
  clauses: [Clause],
  only: Language?,
  edit readings: Readings,
  edit loaded: Map<Version, Rules>,
) -> Matches {
  proved require loaded.is_empty()

  claim every contents: Contents {
    if succeeds and files_hold(contents) and contents.fits(store.catalog) {
      have_counts(
        result,
        contents,
        store.catalog,
        only,
        (document, own) => loose_counts(document, own, clauses),
      ) and contents.has_all_rules(loaded)
    }
  }

  var matches: Matches = Map()
  wanted = languages_to_search(store.catalog, only)
  for number, languages in wanted {
    invariant every place, _ in matches {
      wanted.has(place.segment) and not _rest.has(place.segment)
    }

    invariant every contents: Contents {
      if files_hold(contents) { contents.has_all_rules(loaded) }
    }

    invariant every contents: Contents {
      if files_hold(contents) and contents.fits(store.catalog) {
        every done, searched in wanted {
          _rest.has(done)
            or matching.has_matches_of(
              matches,
              done,
              contents.segments[done],
              searched,
              contents.rules[store.catalog.segments[done].version],
              clauses,
            )
        }
      }
    }

    version = store.catalog.segments[number].version
    if not loaded.has(version) { loaded[version] = store.rules(version) }
    used = matching.add_matches(store, number, languages, loaded[version], clauses, edit matches)
    for (language, reading) in take used { readings[(version, language)] = reading }
  }

  matches
}

fn languages_to_search(catalog: Catalog, only: Language?) -> Map<SegmentNumber, Set<Language>> {
  claim every number, _ in result { catalog.segments.has(number) }
  claim every _, home in catalog.homes {
    (result.get(home.segment) is some(found) and found.has(home.language))
      == (only is none or only == home.language)
  }

  var languages = Map<SegmentNumber, Set<Language>>()
  for _, home in catalog.homes {
    invariant every _, found in languages {
      every language in found { only is none or only == language }
    }

    invariant every id, done in catalog.homes {
      if not _rest.has(id) and (only is none or only == done.language) {
        languages.get(done.segment) is some(found) and found.has(done.language)
      }
    }

    if only is none or only == home.language {
      languages.get_or_insert(home.segment, Set()).add(home.language)
    }
  }

  languages
}
