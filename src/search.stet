// Finds and ranks documents. A query's words are read separately for each segment, by that
// segment's rule version, and for each language in it.
part freshness

import ./analysis
import ./catalog { Catalog }
import ./contents { Contents }
import ./document { Document, DocumentId }
import ./language { Language }
import ./model { word_counts, word_terms }
import ./ranking { Hit, Match, Matches, Need }
import ./rules { Rules, Version }
import ./segment { Segment, SegmentNumber, Slot, tally }
import ./segment_file { SegmentFile, reads_back }
import ./store { Store, files_hold }

pub data Query { text: Text, language: Language?, need: Need, limit: Size }

// The terms of each of a query's words, under one rule version and in one language.
pub type Reading = List<List<Text>>
pub type Readings = Map<(Version, Language), Reading>

pub data Answer {
  words: List<Text>,  // the query's distinct words
  readings: Readings,
  best: List<(Hit, Document)>,  // as many results as the limit allows
  total: Size,
}

// Whether the document's current text has the words, by the rules of the segment that it's in.
spec fn is_wanted(
  id: DocumentId,
  contents: Contents,
  catalog: Catalog,
  words: [Text],
  query: Query,
) -> Bool {
  contents.document(catalog, id) is some(document)
    and (query.language is none or query.language == document.language)
    and contents.rules_for(catalog, id) is some(own)
    and ranking.has_needed_words(word_counts(document, own, words), query.need)
}

pub spec fn is_answer(answer: Answer, contents: Contents, catalog: Catalog, query: Query) -> Bool {
  known_words(query.text) == answer.words and any matches: Matches, hits: List<Hit> {
    are_matches(matches, contents, catalog, answer.words, query.language)
      and ranking.is_ranking(hits, catalog, matches, query.need)
      and shows(answer, hits, contents, catalog, query.limit)
  }
}

spec fn shows(
  answer: Answer,
  hits: [Hit],
  contents: Contents,
  catalog: Catalog,
  limit: Size,
) -> Bool {
  answer.total == hits.size
    and answer.best.size == min(hits.size, limit)
    and every at, (hit, document) in answer.best {
      identical(hit, hits[at]) and contents.document(catalog, hit.id) == document
    }
}

pub fn run(store: Store, query: Query) -> Answer {
  // No document is listed twice, and as many are listed as the limit allows.
  claim if succeeds {
    result.best.size == min(result.total, query.limit) and every j in 0..result.best.size {
      every i in 0..j { result.best[i].0.id != result.best[j].0.id }
    }
  }

  // Each result is the current copy of a document that has the words, and names the rules that read
  // it.
  claim every contents: Contents {
    if succeeds and files_hold(contents) and contents.fits(store.catalog) {
      every (hit, document) in result.best {
        contents.document(store.catalog, hit.id) == document
          and is_wanted(hit.id, contents, store.catalog, result.words, query)
          and store.catalog.version_of(hit.id) == hit.version
      }
    }
  }

  // Every such document is counted, and only the limit keeps one from being listed.
  claim every contents: Contents {
    if succeeds and files_hold(contents) and contents.fits(store.catalog) {
      result.total == store.catalog.homes.entry_list()
        .count(entry => is_wanted(entry.key, contents, store.catalog, result.words, query))
    }
  }

  claim every contents: Contents {
    if succeeds and files_hold(contents) and contents.fits(store.catalog) {
      is_answer(result, contents, store.catalog, query)
    }
  }

  words = distinct_words(query.text)
  var readings: Readings = Map()
  matches = find_matches(store, words, query.language, edit readings)
  prove every contents: Contents {
    if files_hold(contents) and contents.fits(store.catalog) {
      every id, home in store.catalog.homes {
        ranking.is_result(home, matches, query.need)
          == is_wanted(id, contents, store.catalog, words, query)
      }
    }
  }

  hits = ranking.rank(store.catalog, matches, query.need)
  shown = hits.first_items(query.limit)
  documents = store.documents(shown.map(hit => hit.id))
  best = shown.map(hit => (hit, documents[hit.id]))
  Answer { words, readings, best, total: hits.size }
}

fn distinct_words(text: Str) -> List<Text> {
  Set.of(analysis.original_words(text)).map(word => "{word}")
}

// For claims, as in the model.
fn known_words(text: Str) -> List<Text>? { distinct_words(text) }

// A copy has a match only if it has one of the words.
spec fn is_match(found: Match?, counts: [Int?]) -> Bool {
  if counts.any(count => count is some(n) and n > 0) {
    found is some(given) and given == counts
  } else {
    found is none
  }
}

// Each current copy's match is what its own text gives, under the rules of its segment.
spec fn are_matches(
  matches: Matches,
  contents: Contents,
  catalog: Catalog,
  words: [Text],
  only: Language?,
) -> Bool {
  every id, home in catalog.homes {
    found = matches.get((home.segment, home.slot))
    if only is none or only == home.language {
      contents.document(catalog, id) is some(document)
        and contents.rules_for(catalog, id) is some(own)
        and is_match(found, word_counts(document, own, words))
    } else {
      found is none
    }
  }
}

fn find_matches(store: Store, words: [Text], only: Language?, edit readings: Readings) -> Matches {
  claim every contents: Contents {
    if succeeds and files_hold(contents) and contents.fits(store.catalog) {
      are_matches(result, contents, store.catalog, words, only)
    }
  }

  var loaded = Map<Version, Rules>(), matches: Matches = Map()
  wanted = languages_to_search(store.catalog, only)
  for number, languages in wanted {
    invariant every key, _ in matches { wanted.has(key.0) and not _rest.has(key.0) }
    invariant every contents: Contents {
      if files_hold(contents) {
        every version, tables in loaded { contents.has_rules(version, tables) }
      }
    }

    invariant every contents: Contents {
      if files_hold(contents) and contents.fits(store.catalog) {
        every done, searched in wanted {
          _rest.has(done)
            or has_matches_of(
              matches,
              done,
              contents.segments[done],
              searched,
              contents.rules[store.catalog.segments[done].version],
              words,
            )
        }
      }
    }

    version = store.catalog.segments[number].version
    if not loaded.has(version) { loaded[version] = store.rules(version) }
    tables = loaded[version]
    for language in languages {
      readings[(version, language)] = read_words(words, tables, language)
    }

    add_matches(store, number, languages, tables, words, edit matches)
  }

  matches
}

fn languages_to_search(catalog: Catalog, only: Language?) -> Map<SegmentNumber, Set<Language>> {
  claim every number, _ in result { catalog.segments.has(number) }
  claim every _, home in catalog.homes {
    (result.get(home.segment) is some(found) and found.has(home.language))
      == (only is none or only == home.language)
  }

  var languages = Map<SegmentNumber, Set<Language>>()
  for _, home in catalog.homes {
    invariant every _, found in languages {
      every language in found { only is none or only == language }
    }

    invariant every id, done in catalog.homes {
      if not _rest.has(id) and (only is none or only == done.language) {
        languages.get(done.segment) is some(found) and found.has(done.language)
      }
    }

    if only is none or only == home.language {
      languages.get_or_insert(home.segment, Set()).add(home.language)
    }
  }

  languages
}

fn read_words(words: [Text], tables: Rules, language: Language) -> Reading {
  claim result.size == words.size
    and every at, word in words { result[at] == word_terms(tables, language, word) }

  words.map(word => tables.terms(language, word))
}

spec fn has_matches_of(
  matches: Matches,
  number: SegmentNumber,
  sealed: Segment,
  languages: Set<Language>,
  tables: Rules,
  words: [Text],
) -> Bool {
  every slot, document in sealed.documents {
    found = matches.get((number, slot))
    if languages.has(document.language) {
      is_match(found, word_counts(document, tables, words))
    } else {
      found is none
    }
  }
}

fn add_matches(
  store: Store,
  number: SegmentNumber,
  languages: Set<Language>,
  tables: Rules,
  words: [Text],
  edit matches: Matches,
) {
  proved require every key, _ in matches { key.0 != number }

  claim every other: SegmentNumber, slot: Slot {
    other == number or matches.get((other, slot)) == (old matches).get((other, slot))
  }

  claim every contents: Contents {
    if succeeds
        and reads_back(contents)
        and contents.segments.get(number) is some(sealed)
        and sealed.is_index_by(tables) {
      has_matches_of(matches, number, sealed, languages, tables, words)
    }
  }

  file = store.open_segment(number)
  for language in languages {
    invariant every contents: Contents {
      if reads_back(contents)
          and contents.segments.get(number) is some(sealed)
          and sealed.is_index_by(tables) {
        every slot, document in sealed.documents {
          found = matches.get((number, slot))
          if languages.has(document.language) and not _rest.has(document.language) {
            is_match(found, word_counts(document, tables, words))
          } else {
            found is none
          }
        }
      }
    }

    put_all(find(file, language, tables, words), number, edit matches)
  }
}

fn put_all(by_slot: Map<Slot, Match>, number: SegmentNumber, edit matches: Matches) {
  claim every other: SegmentNumber, slot: Slot {
    matches.get((other, slot))
      == if other == number and by_slot.has(slot) {
        by_slot.get(slot)
      } else {
        (old matches).get((other, slot))
      }
  }

  for at, found in by_slot {
    invariant every other: SegmentNumber, slot: Slot {
      matches.get((other, slot))
        == if other == number and by_slot.has(slot) and not _rest.has(slot) {
          by_slot.get(slot)
        } else {
          (old matches).get((other, slot))
        }
    }

    matches[(number, at)] = found
  }
}

spec fn rarest(sealed: Segment, language: Language, terms: [Text], slot: Slot) -> Int? {
  model.least(terms.map(term => tally(sealed.postings, :one_term(language, term), slot)))
}

// Returns the documents that have any of the words, whether or not they're still current.
fn find(file: SegmentFile, language: Language, tables: Rules, words: [Text]) -> Map<Slot, Match> {
  claim every contents: Contents {
    if succeeds
        and reads_back(contents)
        and contents.segments.get(file.number()) is some(sealed)
        and sealed.is_index_by(tables) {
      every slot, document in sealed.documents {
        if document.language == language {
          is_match(result.get(slot), word_counts(document, tables, words))
        } else {
          not result.has(slot)
        }
      }
    }
  }

  reading = read_words(words, tables, language)
  found = count_words(file, language, reading)
  prove every sealed: Segment {
    every slot, document in sealed.documents {
      if sealed.is_index_by(tables)
          and is_match(found.get(slot), counts_in(sealed, language, reading, slot)) {
        if document.language == language {
          is_match(found.get(slot), word_counts(document, tables, words))
        } else {
          not found.has(slot)
        }
      }
    }
  } by {
    postings_give_counts(sealed, slot, tables, language, words, reading)
  }

  found
}

spec fn counts_in(sealed: Segment, language: Language, reading: Reading, slot: Slot) -> [Int?] {
  reading.map(terms => rarest(sealed, language, terms, slot))
}

proof fn postings_give_counts(
  sealed: Segment,
  slot: Slot,
  tables: Rules,
  language: Language,
  words: [Text],
  reading: Reading,
) {
  require sealed.is_index_by(tables), slot < sealed.documents.size
  require reading.size == words.size
    and every at, word in words { reading[at] == word_terms(tables, language, word) }

  spec document = sealed.documents[slot]
  spec counts = counts_in(sealed, language, reading, slot)
  claim if document.language == language {
    counts == word_counts(document, tables, words)
  } else {
    is_match(none, counts)
  }

  prove every term: Text {
    tally(sealed.postings, :one_term(language, term), slot)
      == model.frequency(document, tables, :one_term(language, term))
  }

  prove every term: Text {
    document.language == language
      or model.frequency(document, tables, :one_term(language, term)) == 0
  }
}

fn count_words(file: SegmentFile, language: Language, reading: Reading) -> Map<Slot, Match> {
  claim every contents: Contents, slot: Slot {
    if succeeds and reads_back(contents) and contents.segments.get(file.number()) is some(sealed) {
      is_match(result.get(slot), counts_in(sealed, language, reading, slot))
    }
  }

  no_match: Match = reading.map(terms => if terms.is_empty() { none } else { 0 })
  var matches = Map<Slot, Match>()
  for word_at, terms in reading {
    invariant every _, found in matches { found.size == reading.size }
    invariant every contents: Contents, slot: Slot {
      if reads_back(contents) and contents.segments.get(file.number()) is some(sealed) {
        matches.has(slot) == (any at in 0..word_at {
          rarest(sealed, language, reading[at], slot) is some(n) and n > 0
        })
          and every at, count in matches.get(slot) else no_match {
            count
              == if at < word_at {
                rarest(sealed, language, reading[at], slot)
              } else {
                no_match[at]
              }
          }
      }
    }

    record(count_word(file, language, terms), word_at, no_match, edit matches)
  }

  matches
}

fn record(counts: Map<Slot, Int>, word_at: Size, no_match: Match, edit matches: Map<Slot, Match>) {
  proved require word_at < no_match.size
    and every _, found in matches { found.size == no_match.size }

  claim every slot: Slot {
    if counts.get(slot) is some(count) {
      matches.get(slot) is some(found)
        and found == ((old matches).get(slot) else no_match).with_item_at(word_at, count)
    } else {
      matches.get(slot) == (old matches).get(slot)
    }
  }

  for slot, count in counts { matches.get_or_insert(slot, no_match)[word_at] = count }
}

// A count of 0 is left out.
spec fn has_count(counts: Map<Slot, Int>, slot: Slot, count: Int) -> Bool {
  if counts.get(slot) is some(found) { found == count and count > 0 } else { count == 0 }
}

// A word that's split into several terms occurs in a document as often as the rarest of them.
fn count_word(file: SegmentFile, language: Language, terms: [Text]) -> Map<Slot, Int> {
  claim every contents: Contents, slot: Slot {
    if succeeds and reads_back(contents) and contents.segments.get(file.number()) is some(sealed) {
      has_count(result, slot, rarest(sealed, language, terms, slot) else 0)
    }
  }

  var counts = count_term(file, language, terms.first() else return Map())
  for at in 1..terms.size {
    invariant every contents: Contents, slot: Slot {
      if reads_back(contents) and contents.segments.get(file.number()) is some(sealed) {
        has_count(counts, slot, rarest(sealed, language, terms[..at], slot) else 0)
      }
    }

    counts = in_both(counts, count_term(file, language, terms[at]))
  }

  counts
}

fn in_both(first: Map<Slot, Int>, second: Map<Slot, Int>) -> Map<Slot, Int> {
  claim every slot: Slot {
    if first.get(slot) is some(a) and second.get(slot) is some(b) {
      result.get(slot) == min(a, b)
    } else {
      not result.has(slot)
    }
  }

  var counts = Map<Slot, Int>()
  for slot, count in second {
    if first.get(slot) is some(so_far) { counts[slot] = min(so_far, count) }
  }

  counts
}

fn count_term(file: SegmentFile, language: Language, term: Str) -> Map<Slot, Int> {
  claim every contents: Contents, slot: Slot {
    if succeeds and reads_back(contents) and contents.segments.get(file.number()) is some(sealed) {
      has_count(result, slot, tally(sealed.postings, :one_term(language, term), slot))
    }
  }

  count_slots(file.occurrences(language, term))
}

fn count_slots(slots: [Slot]) -> Map<Slot, Int> {
  claim every slot: Slot { has_count(result, slot, slots.count_of(slot)) }

  var counts = Map<Slot, Int>()
  for slot in slots { counts.increment(slot) }
  counts
}
