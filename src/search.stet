// Finds and ranks documents. A query's words are read separately for each segment, by that
// segment's rule version, and for each language in it.
import ./analysis
import ./document { Document }
import ./language { Language }
import ./ranking { Hit, Match, Need }
import ./rules { Rules, Version }
import ./segment { SegmentNumber, Slot }
import ./segment_file { SegmentFile }
import ./store { Store }

pub data Query { text: Text, language: Language?, need: Need, limit: Size }

// The terms of each of a query's words, under one rule version and in one language.
pub type Reading = List<List<Text>>

pub data Answer {
  words: List<Text>,  // the query's distinct words
  readings: Map<(Version, Language), Reading>,
  best: List<(Hit, Document)>,  // as many results as the limit allows
  total: Size,
}

pub fn run(store: Store, query: Query) -> Answer {
  words = Set.of(analysis.original_words(query.text)).map(word => "{word}")
  var loaded = Map<Version, Rules>(), readings = Map<(Version, Language), Reading>()
  var matches = Map<(SegmentNumber, Slot), Match>()
  for number, languages in languages_to_search(store, query) {
    version = store.catalog.segments[number].version
    tables = loaded.get_or_insert_by(version, () => store.rules(version))
    file = store.open_segment(number)
    for language in languages {
      reading = words.map(word => tables.terms(language, word))
      for slot, found in find(file, language, reading) { matches[(number, slot)] = found }
      readings[(version, language)] = reading
    }
  }

  hits = ranking.rank(store.catalog, matches, query.need)
  shown = hits.first_items(query.limit)
  documents = store.documents(shown.map(hit => hit.id))
  best = shown.map(hit => (hit, documents[hit.id]))
  Answer { words, readings, best, total: hits.size }
}

fn languages_to_search(store: Store, query: Query) -> Map<SegmentNumber, Set<Language>> {
  var languages = Map<SegmentNumber, Set<Language>>()
  for _, home in store.catalog.homes {
    if query.language is none or query.language == home.language {
      languages.get_or_insert(home.segment, Set()).add(home.language)
    }
  }

  languages
}

// Returns the documents that have any of the words, whether or not they're still current.
fn find(file: SegmentFile, language: Language, reading: Reading) -> Map<Slot, Match> {
  no_match: Match = reading.map(terms => if terms.is_empty() { none } else { 0 })
  var matches = Map<Slot, Match>()
  for word_at, terms in reading {
    for slot, count in count_word(file, language, terms) {
      matches.get_or_insert(slot, no_match)[word_at] = count
    }
  }

  matches
}

// A word that's split into several terms occurs in a document as often as the rarest of them.
fn count_word(file: SegmentFile, language: Language, terms: [Text]) -> Map<Slot, Int> {
  var counts = count_term(file, language, terms.first() else return Map())
  for term in terms[1..] {
    var with_term = Map<Slot, Int>()
    for slot, count in count_term(file, language, term) {
      if counts.get(slot) is some(so_far) { with_term[slot] = min(so_far, count) }
    }

    counts = with_term
  }

  counts
}

fn count_term(file: SegmentFile, language: Language, term: Str) -> Map<Slot, Int> {
  var counts = Map<Slot, Int>()
  for slot in file.occurrences(language, term) { counts.increment(slot) }
  counts
}
