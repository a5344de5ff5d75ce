// Counts a query's clauses in the documents of one segment, from its postings. Those don't say
// where a term comes, so here a phrase is counted like a word that has the same terms.
import ./catalog { Place }
import ./clause { Clause, Reading }
import ./contents { Contents }
import ./language { Language }
import ./model { loose_counts }
import ./ranking { Match, Matches }
import ./rules { Rules }
import ./segment { Segment, SegmentNumber, Slot, tally }
import ./segment_file { SegmentFile, reads_back }
import ./store { Store }

// A copy has a match only if it has one of the clauses.
pub spec fn is_match(found: Match?, counts: [Int?]) -> Bool {
  if counts.any(count => count is some(n) and n > 0) {
    found is some(given) and given == counts
  } else {
    found is none
  }
}

pub spec fn has_matches_of(
  matches: Matches,
  number: SegmentNumber,
  sealed: Segment,
  languages: Set<Language>,
  rules: Rules,
  clauses: [Clause],
) -> Bool {
  every slot, document in sealed.documents {
    found = matches.get(Place { segment: number, slot })
    if languages.has(document.language) {
      is_match(found, loose_counts(document, rules, clauses))
    } else {
      found is none
    }
  }
}

// Adds a match for each copy in this segment and these languages that has one of the clauses.
// Returns how the clauses were read in each language.
pub fn add_matches(
  store: Store,
  number: SegmentNumber,
  languages: Set<Language>,
  rules: Rules,
  clauses: [Clause],
  edit matches: Matches,
) -> List<(Language, Reading)> {
  proved require every place, _ in matches { place.segment != number }

  claim every place: Place {
    place.segment == number or matches.get(place) == (old matches).get(place)
  }

  claim every contents: Contents {
    if succeeds
        and reads_back(contents)
        and contents.segments.get(number) is some(sealed)
        and sealed.is_index_by(rules) {
      has_matches_of(matches, number, sealed, languages, rules, clauses)
    }
  }

  file = store.open_segment(number)
  var readings = List<(Language, Reading)>()
  for language in languages {
    invariant every contents: Contents {
      if reads_back(contents)
          and contents.segments.get(number) is some(sealed)
          and sealed.is_index_by(rules) {
        every slot, document in sealed.documents {
          found = matches.get(Place { segment: number, slot })
          if languages.has(document.language) and not _rest.has(document.language) {
            is_match(found, loose_counts(document, rules, clauses))
          } else {
            found is none
          }
        }
      }
    }

    (reading, by_slot) = find(file, language, rules, clauses)
    put_all(by_slot, number, edit matches)
    readings.push((language, reading))
  }

  readings
}

fn put_all(by_slot: Map<Slot, Match>, number: SegmentNumber, edit matches: Matches) {
  claim every place: Place {
    matches.get(place)
      == if place.segment == number and by_slot.has(place.slot) {
        by_slot.get(place.slot)
      } else {
        (old matches).get(place)
      }
  }

  for slot, found in by_slot {
    invariant every place: Place {
      matches.get(place)
        == if place.segment == number and by_slot.has(place.slot) and not _rest.has(place.slot) {
          by_slot.get(place.slot)
        } else {
          (old matches).get(place)
        }
    }

    matches[Place { segment: number, slot }] = found
  }
}

spec fn rarest(sealed: Segment, language: Language, terms: [Text], slot: Slot) -> Int? {
  model.least(terms.map(term => tally(sealed.postings, :one_term(language, term), slot)))
}

// Returns how the rules read the clauses, and the documents that have any of them, whether or not
// they're still current.
fn find(
  file: SegmentFile,
  language: Language,
  rules: Rules,
  clauses: [Clause],
) -> (Reading, Map<Slot, Match>) {
  claim every contents: Contents {
    if succeeds
        and reads_back(contents)
        and contents.segments.get(file.number()) is some(sealed)
        and sealed.is_index_by(rules) {
      every slot, document in sealed.documents {
        if document.language == language {
          is_match(result.1.get(slot), loose_counts(document, rules, clauses))
        } else {
          not result.1.has(slot)
        }
      }
    }
  }

  reading = clause.read_all(clauses, rules, language)
  found = count_clauses(file, language, reading)
  prove every sealed: Segment {
    every slot, document in sealed.documents {
      if sealed.is_index_by(rules)
          and is_match(found.get(slot), counts_in(sealed, language, reading, slot)) {
        if document.language == language {
          is_match(found.get(slot), loose_counts(document, rules, clauses))
        } else {
          not found.has(slot)
        }
      }
    }
  } by {
    postings_give_counts(sealed, slot, rules, language, clauses, reading)
  }

  (reading, found)
}

spec fn counts_in(sealed: Segment, language: Language, reading: Reading, slot: Slot) -> [Int?] {
  reading.map(terms => rarest(sealed, language, terms, slot))
}

proof fn postings_give_counts(
  sealed: Segment,
  slot: Slot,
  rules: Rules,
  language: Language,
  clauses: [Clause],
  reading: Reading,
) {
  require sealed.is_index_by(rules), slot < sealed.documents.size
  require clause.is_reading(reading, clauses, rules, language)

  spec document = sealed.documents[slot]
  spec counts = counts_in(sealed, language, reading, slot)
  claim if document.language == language {
    counts == loose_counts(document, rules, clauses)
  } else {
    is_match(none, counts)
  }

  prove every term: Text {
    tally(sealed.postings, :one_term(language, term), slot)
      == model.frequency(document, rules, :one_term(language, term))
  }

  prove every term: Text {
    document.language == language
      or model.frequency(document, rules, :one_term(language, term)) == 0
  }
}

fn count_clauses(file: SegmentFile, language: Language, reading: Reading) -> Map<Slot, Match> {
  claim every contents: Contents, slot: Slot {
    if succeeds and reads_back(contents) and contents.segments.get(file.number()) is some(sealed) {
      is_match(result.get(slot), counts_in(sealed, language, reading, slot))
    }
  }

  no_match: Match = reading.map(terms => if terms.is_empty() { none } else { 0 })
  var matches = Map<Slot, Match>()
  for clause_at, terms in reading {
    invariant every _, found in matches { found.size == reading.size }
    invariant every contents: Contents, slot: Slot {
      if reads_back(contents) and contents.segments.get(file.number()) is some(sealed) {
        matches.has(slot) == (any at in 0..clause_at {
          rarest(sealed, language, reading[at], slot) is some(n) and n > 0
        })
          and every at, count in matches.get(slot) else no_match {
            count
              == if at < clause_at {
                rarest(sealed, language, reading[at], slot)
              } else {
                no_match[at]
              }
          }
      }
    }

    record(count_clause(file, language, terms), clause_at, no_match, edit matches)
  }

  matches
}

// Fills in one clause's counts. A document that had no match yet starts from `no_match`.
fn record(
  counts: Map<Slot, Int>,
  clause_at: Size,
  no_match: Match,
  edit matches: Map<Slot, Match>,
) {
  proved require clause_at < no_match.size
    and every _, found in matches { found.size == no_match.size }

  claim every slot: Slot {
    if counts.get(slot) is some(count) {
      matches.get(slot) is some(found)
        and found == ((old matches).get(slot) else no_match).with_item_at(clause_at, count)
    } else {
      matches.get(slot) == (old matches).get(slot)
    }
  }

  for slot, count in counts { matches.get_or_insert(slot, no_match)[clause_at] = count }
}

// A count of 0 is left out.
spec fn has_count(counts: Map<Slot, Int>, slot: Slot, count: Int) -> Bool {
  if counts.get(slot) is some(found) { found == count and count > 0 } else { count == 0 }
}

// A clause that has several terms occurs in a document as often as the rarest of them.
fn count_clause(file: SegmentFile, language: Language, terms: [Text]) -> Map<Slot, Int> {
  claim every contents: Contents, slot: Slot {
    if succeeds and reads_back(contents) and contents.segments.get(file.number()) is some(sealed) {
      has_count(result, slot, rarest(sealed, language, terms, slot) else 0)
    }
  }

  var counts = count_term(file, language, terms.first() else return Map())
  for at in 1..terms.size {
    invariant every contents: Contents, slot: Slot {
      if reads_back(contents) and contents.segments.get(file.number()) is some(sealed) {
        has_count(counts, slot, rarest(sealed, language, terms[..at], slot) else 0)
      }
    }

    counts = in_both(counts, count_term(file, language, terms[at]))
  }

  counts
}

fn in_both(first: Map<Slot, Int>, second: Map<Slot, Int>) -> Map<Slot, Int> {
  claim every slot: Slot {
    if first.get(slot) is some(a) and second.get(slot) is some(b) {
      result.get(slot) == min(a, b)
    } else {
      not result.has(slot)
    }
  }

  var counts = Map<Slot, Int>()
  for slot, count in second {
    if first.get(slot) is some(so_far) { counts[slot] = min(so_far, count) }
  }

  counts
}

fn count_term(file: SegmentFile, language: Language, term: Str) -> Map<Slot, Int> {
  claim every contents: Contents, slot: Slot {
    if succeeds and reads_back(contents) and contents.segments.get(file.number()) is some(sealed) {
      has_count(result, slot, tally(sealed.postings, :one_term(language, term), slot))
    }
  }

  count_slots(file.occurrences(language, term))
}

fn count_slots(slots: [Slot]) -> Map<Slot, Int> {
  claim every slot: Slot { has_count(result, slot, slots.count_of(slot)) }

  var counts = Map<Slot, Int>()
  for slot in slots { counts.increment(slot) }
  counts
}
