// Copies documents to a new segment with the terms that they already have. No text is read again.
import ./document { Document }
import ./language { Language }
import ./review
import ./rules { Rules, Version }
import ./segment { Occurrences, Segment, Slot, Word }

pub type Repacker {
  documents: List<Document> = [],
  // The terms are part of the key, so that `finish` notices if two sources disagree on a word.
  words: Map<(Language, Text, List<Text>), List<Slot>> = Map(),
  occurrences: Occurrences = Map(),
}

pub fn Repacker.new() -> Repacker { Repacker {} }

// Takes the documents in the `kept` slots, and just the words and terms that they have.
pub fn Repacker.add(edit self, source: Segment, kept: Set<Slot>) {
  var new_slots = List<Slot?>()
  for slot, document in source.documents {
    new_slots.push(if kept.has(slot) { @documents.size } else { none })
    if kept.has(slot) { @documents.push(document) }
  }

  for word in source.vocabulary {
    slots = word.slots.filter_map(slot => new_slots[slot])
    if slots.is_empty() { continue }

    @words.get_or_insert((word.language, word.spelling, word.terms), []).append(slots)
  }

  for postings in source.postings {
    slots = postings.occurrences.filter_map(slot => new_slots[slot])
    if slots.is_empty() { continue }

    @occurrences.get_or_insert((postings.language, postings.term), []).append(slots)
  }
}

// Returns none unless `rules` give identical terms for every word that was taken.
pub fn Repacker.finish(take self, rules: Rules, version: Version) -> Segment? {
  claim if result is some(packed) {
    packed.built_with == version and segment.has_terms_by(packed.vocabulary, rules)
  }

  Repacker { documents, words, occurrences } = take self
  vocabulary =
    words.map(((language, spelling, terms), slots) => Word { language, spelling, terms, slots })
  if not review.examine(vocabulary, rules).changes.is_empty() { return none }
  segment.assemble(version, documents, vocabulary, occurrences)
}
