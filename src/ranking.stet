// Decides which matches are results, and scores them by BM25.
//
// Everything is counted for each clause of the query, and not for each term, so that scores are
// comparable across rule versions. And only current documents are counted, so that a score doesn't
// depend on the store's history or on how it's divided into segments.
part proofs/ranking

import ./catalog { Catalog, Home, Place }
import ./document { DocumentId }
import ./language { Language }
import ./rules { Version }

// How often a document has each clause of the query. It's none for one that its rules ignore.
pub type Match = List<Int?>
pub type Matches = Map<Place, Match>

pub type Need = every_clause | any_clause

// A document that matches has a length, so there's no 0 / 0. A NaN would leave the order open.
pub type Score = F64 where not it.is_nan()

pub data Hit { id: DocumentId, version: Version, score: Score }

// BM25's usual k1 and b.
const saturation = 1.2
const length_weight = 0.75

pub spec fn has_needed_clauses(found: [Int?], need: Need) -> Bool {
  has_one = any count in found { count is some(n) and n > 0 }
  match need {
    :any_clause => has_one
    :every_clause => has_one and every count in found { count != 0 }
  }
}

fn meets(found: Match, need: Need) -> Bool {
  claim result == has_needed_clauses(found, need)

  found.any(count => count is some(n) and n > 0) and (need is :any_clause or not found.has(0))
}

pub spec fn is_result(home: Home, matches: Matches, need: Need) -> Bool {
  matches.get(home.place()) is some(found) and has_needed_clauses(found, need)
}

spec fn is_right(hit: Hit, catalog: Catalog, matches: Matches, need: Need) -> Bool {
  catalog.homes.get(hit.id) is some(home)
    and is_result(home, matches, need)
    and catalog.segments.get(home.segment)?.version == hit.version
}

// All that a document's score takes from the store, which leaves out where it's kept.
pub data Evidence { language: Language, length: Size, found: Match? }

pub spec fn evidence_for(home: Home, matches: Matches) -> Evidence {
  Evidence { language: home.language, length: home.length, found: matches.get(home.place()) }
}

spec fn all_evidence(catalog: Catalog, matches: Matches) -> [Evidence] {
  catalog.homes.entry_list().map(entry => evidence_for(entry.value, matches))
}

spec fn has_its_score(hit: Hit, catalog: Catalog, matches: Matches) -> Bool {
  catalog.homes.get(hit.id) is some(home)
    and matches.get(home.place()) is some(found)
    and any statistics: Statistics {
      statistics.are_of(all_evidence(catalog, matches), home.language)
        and known_score(statistics, found, home.length) is some(score)
        and identical(score, hit.score)
    }
}

fn known_score(statistics: Statistics, found: Match, length: Size) -> F64? {
  statistics.score(found, length)
}

// Scores that the formula makes equal can differ in their last bits. So they're compared by their
// first 34, or about ten digits. No score is negative, so its bits rise as it does.
fn rounded(score: Score) -> Int { (Int(score.bits() >> 18) + 1) / 2 }

spec fn outranks(a: (DocumentId, Score), b: (DocumentId, Score)) -> Bool {
  rounded(a.1) > rounded(b.1) or (rounded(a.1) == rounded(b.1) and a.0 < b.0)
}

// Each result is a document whose current copy matched, with that copy's rule version and its
// score. None of those is left out, and they're in order.
pub spec fn is_ranking(hits: [Hit], catalog: Catalog, matches: Matches, need: Need) -> Bool {
  opaque
  (every hit in hits {
    is_right(hit, catalog, matches, need) and has_its_score(hit, catalog, matches)
  })
    and (every id, home in catalog.homes {
      if is_result(home, matches, need) {
        any hit in hits { hit.id == id }
      }
    })
    and hits.strictly_sorted((a, b) => outranks((a.id, a.score), (b.id, b.score)))
}

// Returns the results, best first, and in the order of their ids if they tie.
pub fn rank(catalog: Catalog, matches: Matches, need: Need) -> List<Hit> {
  proved require every _, home in catalog.homes {
    if matches.has(home.place()) { home.length > 0 }
  }

  // No document is listed twice, however many copies of it matched.
  claim every j in 0..result.size {
    every i in 0..j { result[i].id != result[j].id }
  }

  claim is_ranking(result, catalog, matches, need)
  claim result.size
    == catalog.homes.entry_list().count(entry => is_result(entry.value, matches, need))

  statistics = statistics_by_language(catalog, matches)
  var hits = List<Hit>()
  for id, home in catalog.homes {
    invariant every hit in hits {
      is_right(hit, catalog, matches, need)
        and has_its_score(hit, catalog, matches)
        and not _rest.has(hit.id)
    }

    invariant hits.size == catalog.homes.entry_list()[..catalog.homes.size - _rest.size()]
      .count(entry => is_result(entry.value, matches, need))

    found = matches.get(home.place()) else continue
    if not meets(found, need) { continue }

    score = statistics[home.language].score(found, home.length)
    prove known_score(statistics[home.language], found, home.length) is some(known)
      and identical(known, score)
    hits.push(Hit { id, version: catalog.segments[home.segment].version, score })
  }

  hits.sort_by(hit => (-rounded(hit.score), hit.id[..]))
  hits
}

// Counts over the current documents of one language.
type Statistics { documents: Int = 0, total_length: Int = 0, documents_with_clause: List<Int> = [] }

spec fn Evidence.has_clause(self, at: Size) -> Bool {
  @found is some(found) and at < found.size and found[at] is some(n) and n > 0
}

spec fn Statistics.are_of(self, all: [Evidence], language: Language) -> Bool {
  opaque
  @documents == all.count(one => one.language == language)
    and @total_length == all.sum(one => if one.language == language { one.length } else { 0 })
    and every at: Size {
      (@documents_with_clause.get(at) else 0)
          == all.count(one => one.language == language and one.has_clause(at))
        and (at < @documents_with_clause.size) == all.any(
          one => one.language == language and one.found is some(found) and at < found.size
        )
    }
}

fn statistics_by_language(catalog: Catalog, matches: Matches) -> Map<Language, Statistics> {
  claim every language, statistics in result {
    statistics.are_of(all_evidence(catalog, matches), language)
  }

  var by_language = Map<Language, Statistics>()
  for _, home in catalog.homes {
    invariant every language: Language {
      (by_language.get(language) else Statistics {}).are_of(
        all_evidence(catalog, matches)[..catalog.homes.size - _rest.size()],
        language,
      )
    }

    by_language.get_or_insert(home.language, Statistics {}).add(home, matches)
  }

  by_language
}

fn Statistics.add(edit self, home: Home, matches: Matches) {
  spec evidence = evidence_for(home, matches)
  claim @documents == old @documents + 1 and @total_length == old @total_length + home.length
  claim @documents_with_clause.size
    == max(old @documents_with_clause.size, evidence.found?.size else 0)
  claim every at: Size {
    (@documents_with_clause.get(at) else 0)
      == ((old @documents_with_clause).get(at) else 0) + Int(evidence.has_clause(at))
  }

  @documents += 1
  @total_length += home.length

  found = matches.get(home.place()) else return
  @documents_with_clause.grow_to(found.size, 0)
  for clause_at, count in found {
    if count is some(n) and n > 0 { @documents_with_clause[clause_at] += 1 }
  }
}

fn Statistics.score(self, found: Match, length: Size) -> F64 {
  relative_length = F64(length) * F64(@documents) / F64(@total_length)
  damping = saturation * (1.0 - length_weight + length_weight * relative_length)
  var score = 0.0
  for clause_at, count in found {
    frequency = F64(count else continue)
    having = F64(@documents_with_clause[clause_at])
    rarity = (1.0 + (F64(@documents) - having + 0.5) / (having + 0.5)).ln()
    score += rarity * frequency * (saturation + 1.0) / (frequency + damping)
  }

  score
}
