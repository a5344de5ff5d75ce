// Decides which matches are results, and scores them by BM25.
//
// Everything is counted for each word of the query, and not for each term, so that scores are
// comparable across rule versions. And only current documents are counted, so that a score doesn't
// depend on the store's history or on how it's divided into segments.
import ./catalog { Catalog, Home }
import ./document { DocumentId }
import ./language { Language }
import ./rules { Version }
import ./segment { SegmentNumber, Slot }

// How often a document has each word of the query. It's none for a word that its rules ignore.
pub type Match = List<Int?>
pub type Matches = Map<(SegmentNumber, Slot), Match>

pub type Need = every_word | any_word

pub data Hit { id: DocumentId, version: Version, score: F64 }

// BM25's usual k1 and b.
const saturation = 1.2
const length_weight = 0.75

pub spec fn has_needed_words(found: [Int?], need: Need) -> Bool {
  has_one = any count in found { count is some(n) and n > 0 }
  match need {
    :any_word => has_one
    :every_word => has_one and every count in found { count != 0 }
  }
}

fn meets(found: Match, need: Need) -> Bool {
  claim result == has_needed_words(found, need)

  found.any(count => count is some(n) and n > 0) and (need is :any_word or not found.has(0))
}

pub spec fn is_result(home: Home, matches: Matches, need: Need) -> Bool {
  matches.get((home.segment, home.slot)) is some(found) and has_needed_words(found, need)
}

spec fn is_right(hit: Hit, catalog: Catalog, matches: Matches, need: Need) -> Bool {
  catalog.homes.get(hit.id) is some(home)
    and is_result(home, matches, need)
    and catalog.segments.get(home.segment)?.version == hit.version
}

// Returns the results, best first, and in the order of their ids if they tie.
pub fn rank(catalog: Catalog, matches: Matches, need: Need) -> List<Hit> {
  // No document is listed twice, however many copies of it matched.
  claim every j in 0..result.size {
    every i in 0..j { result[i].id != result[j].id }
  }

  // Each result is a document whose current copy matched, and names that copy's rule version.
  claim every hit in result { is_right(hit, catalog, matches, need) }

  // None of those is left out.
  claim every id, home in catalog.homes {
    if is_result(home, matches, need) {
      any hit in result { hit.id == id }
    }
  }

  claim result.size
    == catalog.homes.entry_list().count(entry => is_result(entry.value, matches, need))

  statistics = statistics_by_language(catalog, matches)
  var hits = List<Hit>()
  for id, home in catalog.homes {
    invariant every hit in hits {
      is_right(hit, catalog, matches, need) and not _rest.has(hit.id)
    }

    found = matches.get((home.segment, home.slot)) else continue
    if not meets(found, need) { continue }

    score = statistics[home.language].score(found, home.length)
    hits.push(Hit { id, version: catalog.segments[home.segment].version, score })
  }

  hits.sort_by(hit => (-hit.score, hit.id[..]))
  hits
}

// Counts over the current documents of one language.
type Statistics { documents: Int = 0, total_length: Int = 0, documents_with_word: List<Int> = [] }

fn statistics_by_language(catalog: Catalog, matches: Matches) -> Map<Language, Statistics> {
  var by_language = Map<Language, Statistics>()
  for _, home in catalog.homes {
    edit statistics = by_language.get_or_insert(home.language, Statistics {})
    statistics.documents += 1
    statistics.total_length += home.length

    found = matches.get((home.segment, home.slot)) else continue
    statistics.documents_with_word.grow_to(found.size, 0)
    for word_at, count in found {
      if count is some(n) and n > 0 { statistics.documents_with_word[word_at] += 1 }
    }
  }

  by_language
}

fn Statistics.score(self, found: Match, length: Size) -> F64 {
  relative_length = F64(length) * F64(@documents) / F64(@total_length)
  damping = saturation * (1.0 - length_weight + length_weight * relative_length)
  var score = 0.0
  for word_at, count in found {
    frequency = F64(count else continue)
    having = F64(@documents_with_word[word_at])
    rarity = (1.0 + (F64(@documents) - having + 0.5) / (having + 0.5)).ln()
    score += rarity * frequency * (saturation + 1.0) / (frequency + damping)
  }

  score
}
