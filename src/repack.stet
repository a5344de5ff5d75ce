// Copies documents to a new segment with the terms that they already have. No text is read again.
import ./document { Document }
import ./language { Language }
import ./model { Counted, reads_same }
import ./review
import ./rules { Rules, Version }
import ./segment {
  Occurrences, Postings, Segment, Slot, Word, frequency_at, lists, tally, tally_so_far,
}

// The terms are part of the key, so that `finish` notices if two sources disagree on a word.
type Words = Map<(Language, Text, List<Text>), List<Slot>>

pub type Repacker {
  pub readonly documents: List<Document> = [],
  words: Words = Map(),
  occurrences: Occurrences = Map(),
}

spec fn lists_so_far(words: Words, language: Language, spelling: Str, slot: Slot) -> Bool {
  any key, slots in words { key.0 == language and key.1 == spelling and slots.has(slot) }
}

// As for a Segment.
pub spec fn Repacker.is_index_by(self, rules: Rules) -> Bool {
  opaque
  (every language: Language, spelling: Text, slot: Slot {
    lists_so_far(@words, language, spelling, slot)
      == (slot < @documents.size and model.has_word(@documents[slot], language, spelling))
  })
    and every counted: Counted, slot: Slot {
      tally_so_far(@occurrences, counted, slot) == frequency_at(@documents, rules, counted, slot)
    }
}

pub fn Repacker.new() -> Repacker {
  claim result.documents.is_empty() and every rules: Rules { result.is_index_by(rules) }

  Repacker {}
}

// Takes the documents in the `kept` slots, and just the words and terms that they have.
pub fn Repacker.add(edit self, source: Segment, kept: Set<Slot>) {
  // Those documents are taken as they are, and no others.
  claim every document: Document {
    @documents.has(document)
      == ((old @documents).has(document)
        or any slot in kept { source.documents.get(slot) == document })
  }

  // If a rule change doesn't affect them, they end up indexed by the new rules.
  claim every before: Rules, after: Rules {
    if (old self).is_index_by(after) and can_keep_terms(source, kept, before, after) {
      @is_index_by(after)
    }
  }

  new_slots = copy_documents(source.documents, kept, edit @documents)
  copy_words(source.vocabulary, new_slots, edit @words)
  copy_postings(source.postings, new_slots, edit @occurrences)
}

pub spec fn can_keep_terms(source: Segment, kept: Set<Slot>, before: Rules, after: Rules) -> Bool {
  source.is_index_by(before) and every slot, document in source.documents {
    if kept.has(slot) { reads_same(document, before, after) }
  }
}

// Where each of a source's documents went, if it was taken.
type NewSlots = List<Slot?>

spec fn are_distinct(new_slots: [Slot?]) -> Bool {
  every j, new_slot in new_slots {
    every i in 0..j { new_slot is none or new_slots[i] != new_slot }
  }
}

fn copy_documents(source: [Document], kept: Set<Slot>, edit documents: List<Document>) -> NewSlots {
  claim result.size == source.size and are_distinct(result)
  claim (old documents).is_prefix_of(documents)
  claim every slot: Slot {
    result.has(slot) == (old documents.size <= slot < documents.size)
  }

  claim every slot, new_slot in result {
    if new_slot is some(at) {
      kept.has(slot) and documents.get(at) == source[slot]
    } else {
      not kept.has(slot)
    }
  }

  var new_slots: NewSlots = []
  for slot, document in source {
    new_slots.push(if kept.has(slot) { documents.size } else { none })
    if kept.has(slot) { documents.push(document) }
  }

  new_slots
}

// Leaves out the documents that weren't taken.
fn renumbered(slots: [Slot], new_slots: NewSlots) -> List<Slot> {
  proved require are_distinct(new_slots)

  claim every slot: Slot {
    result.count_of(slot)
      == if new_slots.find(slot) is some(origin) { slots.count_of(origin) } else { 0 }
  }

  claim every slot: Slot {
    result.has(slot) == (new_slots.find(slot) is some(origin) and slots.has(origin))
  }

  slots.filter_map(slot => new_slots[slot])
}

fn copy_words(source: [Word], new_slots: NewSlots, edit words: Words) {
  proved require are_distinct(new_slots)

  claim every language: Language, spelling: Text, slot: Slot {
    lists_so_far(words, language, spelling, slot)
      == (lists_so_far(old words, language, spelling, slot)
        or (new_slots.find(slot) is some(origin) and lists(source, language, spelling, origin)))
  }

  for word in source {
    slots = renumbered(word.slots, new_slots)
    if slots.is_empty() { continue }

    words.get_or_insert((word.language, word.spelling, word.terms), []).append(slots)
  }
}

fn copy_postings(source: [Postings], new_slots: NewSlots, edit occurrences: Occurrences) {
  proved require are_distinct(new_slots)

  claim every counted: Counted, slot: Slot {
    tally_so_far(occurrences, counted, slot)
      == tally_so_far(old occurrences, counted, slot)
        + (if new_slots.find(slot) is some(origin) { tally(source, counted, origin) } else { 0 })
  }

  for postings in source {
    slots = renumbered(postings.occurrences, new_slots)
    if slots.is_empty() { continue }

    occurrences.get_or_insert((postings.language, postings.term), []).append(slots)
  }
}

// Returns none unless `rules` give identical terms for every word that was taken.
pub fn Repacker.finish(take self, rules: Rules, version: Version) -> Segment? {
  claim if result is some(packed) {
    packed.built_with == version and segment.has_terms_by(packed.vocabulary, rules)
  }

  claim if result is some(packed) {
    packed.documents == @documents and if @is_index_by(rules) { packed.is_index_by(rules) }
  }

  Repacker { documents, words, occurrences } = take self
  vocabulary =
    words.map(((language, spelling, terms), slots) => Word { language, spelling, terms, slots })
  if not review.examine(vocabulary, rules).is_unchanged { return none }
  segment.assemble(version, documents, vocabulary, occurrences)
}
