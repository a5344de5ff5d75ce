// A segment: some documents, indexed under one rule version. It never changes once it's sealed.
import bytes { Bytes }
import ./analysis
import ./document { Document }
import ./language { Language }
import ./model { Counted, frequency, has_word, word_terms, words_of }
import ./rules { Rules, Version }

// The most documents that are put in one segment.
pub const capacity = 4096

// Given how many documents each of some segments has, returns how many of the first ones fit in
// `room` together. The first always counts, so that work on them can go on.
pub fn count_fitting(sizes: [Size], room: Size) -> Size {
  claim min(1, sizes.size) <= result <= sizes.size

  var documents = 0
  for at, size in sizes {
    documents += size
    if at > 0 and documents > room { return at }
  }

  sizes.size
}

// No two segments of a store ever have the same number.
pub type SegmentNumber = Int where it >= 1

// A document's position in its segment.
pub type Slot = Size

// An original word, the terms that it was indexed as, and the documents that have it.
pub data Word is Bytes { language: Language, spelling: Text, terms: List<Text>, slots: List<Slot> }

// Where a term occurs. A slot is listed once for each occurrence, in ascending order.
pub data Postings is Bytes { language: Language, term: Text, occurrences: List<Slot> }

pub data Segment {
  built_with: Version,
  documents: List<Document>,
  vocabulary: List<Word>,    // includes the ignored words, since later rules may not ignore them
  postings: List<Postings>,  // sorted by language, and then by term
}

pub type Occurrences = Map<(Language, Text), List<Slot>>

pub spec fn lists(vocabulary: [Word], language: Language, spelling: Str, slot: Int) -> Bool {
  any word in vocabulary {
    word.language == language and word.spelling == spelling and word.slots.has(slot)
  }
}

// Each document is listed under all of its original words, and under no other.
pub spec fn is_vocabulary_of(vocabulary: [Word], documents: [Document]) -> Bool {
  every language: Language, spelling: Text, slot: Slot {
    lists(vocabulary, language, spelling, slot)
      == (slot < documents.size and has_word(documents[slot], language, spelling))
  }
}

pub spec fn has_terms_by(vocabulary: [Word], rules: Rules) -> Bool {
  every word in vocabulary {
    word.terms == word_terms(rules, word.language, word.spelling)
  }
}

// How often the postings say that the document in this slot has the counted terms.
pub spec fn tally(postings: [Postings], counted: Counted, slot: Slot) -> Int {
  postings.sum(list => if counted.covers(list.language, list.term) {
    list.occurrences.count_of(slot)
  } else {
    0
  })
}

// The same, before they're assembled.
pub spec fn tally_so_far(occurrences: Occurrences, counted: Counted, slot: Slot) -> Int {
  occurrences.entry_list().sum(entry => if counted.covers(entry.key.0, entry.key.1) {
    entry.value.count_of(slot)
  } else {
    0
  })
}

pub spec fn frequency_at(documents: [Document], rules: Rules, counted: Counted, slot: Slot) -> Int {
  if slot < documents.size { frequency(documents[slot], rules, counted) } else { 0 }
}

// The vocabulary and the postings say just what these rules make of the documents.
pub spec fn Segment.is_index_by(self, rules: Rules) -> Bool {
  opaque
  is_vocabulary_of(@vocabulary, @documents)
    and has_terms_by(@vocabulary, rules)
    and every counted: Counted, slot: Slot {
      tally(@postings, counted, slot) == frequency_at(@documents, rules, counted, slot)
    }
}

// Indexes the titles and texts. The rules run once for each distinct word.
pub fn build(take documents: List<Document>, rules: Rules, version: Version) -> Segment {
  claim result.documents == documents and result.built_with == version
  claim result.is_index_by(rules)

  var indexer = Indexer {}
  for slot, document in documents {
    invariant has_terms_by(indexer.vocabulary, rules)
    invariant is_vocabulary_of(indexer.vocabulary, documents[..slot])
    invariant every counted: Counted, at: Slot {
      tally_so_far(indexer.occurrences, counted, at)
        == frequency_at(documents[..slot], rules, counted, at)
    }

    indexer.add_document(document, slot, rules)
  }

  Indexer { vocabulary, occurrences, .. } = take indexer
  assemble(version, documents, vocabulary, occurrences)
}

type Indexer {
  vocabulary: List<Word> = [],
  occurrences: Occurrences = Map(),
  seen: Set<(Str, Str)> = Set(),
  term_positions: List<List<Int>> = [],
}
  // The last two run parallel to the vocabulary, and the positions are in `occurrences`.
  claim @seen.size == @vocabulary.size and @term_positions.size == @vocabulary.size
  claim every at, word in @vocabulary { @seen.keys()[at] == (word.language, word.spelling) }
  claim every at, word in @vocabulary {
    are_positions_of(@term_positions[at], word.language, word.terms, @occurrences)
  }

spec fn are_positions_of(
  positions: [Int],
  language: Language,
  terms: [Text],
  occurrences: Occurrences,
) -> Bool {
  positions.size == terms.size and every at, position in positions {
    0 <= position < occurrences.size
      and occurrences.entry_list()[position].key == (language, terms[at])
  }
}

fn Indexer.add_document(edit self, document: Document, new_slot: Slot, rules: Rules) {
  from document
  proved require has_terms_by(@vocabulary, rules)

  claim has_terms_by(@vocabulary, rules)
  claim every language: Language, spelling: Text, slot: Slot {
    lists(@vocabulary, language, spelling, slot)
      == (lists(old @vocabulary, language, spelling, slot)
        or (slot == new_slot and has_word(document, language, spelling)))
  }

  claim every counted: Counted, slot: Slot {
    tally_so_far(@occurrences, counted, slot)
      == tally_so_far(old @occurrences, counted, slot)
        + (if slot == new_slot { frequency(document, rules, counted) } else { 0 })
  }

  words = original_words(document)
  for done, word in words {
    invariant every language: Language, spelling: Text, slot: Slot {
      lists(@vocabulary, language, spelling, slot)
        == (lists(old @vocabulary, language, spelling, slot)
          or (slot == new_slot and language == document.language and words[..done].has(spelling)))
    }

    invariant every counted: Counted, slot: Slot {
      tally_so_far(@occurrences, counted, slot)
        == tally_so_far(old @occurrences, counted, slot)
          + (if slot == new_slot {
            counted.in_words(document.language, words[..done], rules)
          } else {
            0
          })
    }

    at = @find_or_add(document.language, word, rules)
    @add_occurrence(at, new_slot)
  }
}

// Returns the word's position in the vocabulary.
fn Indexer.find_or_add(edit self, tag: Language, word: Str, rules: Rules) -> Size {
  from tag, word

  claim result < @vocabulary.size
  claim @vocabulary[result].language == tag and @vocabulary[result].spelling == word
  claim if has_terms_by(old @vocabulary, rules) { has_terms_by(@vocabulary, rules) }
  claim every language: Language, spelling: Text, slot: Slot {
    lists(@vocabulary, language, spelling, slot) == lists(old @vocabulary, language, spelling, slot)
  }

  claim every counted: Counted, slot: Slot {
    tally_so_far(@occurrences, counted, slot) == tally_so_far(old @occurrences, counted, slot)
  }

  if @seen.position((tag, word)) is some(at) { return at }

  terms = rules.terms(tag, word)
  @term_positions.push(positions_of(tag, terms, edit @occurrences))
  @vocabulary.push(Word { language: tag, spelling: word, terms, slots: [] })
  @seen.add((tag, word))
  @vocabulary.size - 1
}

// A term that's new gets an empty list.
fn positions_of(language: Language, terms: [Text], edit occurrences: Occurrences) -> List<Int> {
  claim are_positions_of(result, language, terms, occurrences)
  claim keeps_positions(old occurrences, occurrences)
  claim every counted: Counted, slot: Slot {
    tally_so_far(occurrences, counted, slot) == tally_so_far(old occurrences, counted, slot)
  }

  terms.map(term => occurrences.position_or_insert((language, term), []))
}

spec fn keeps_positions(before: Occurrences, after: Occurrences) -> Bool {
  before.size <= after.size
    and every at, entry in before.entry_list() { after.entry_list()[at].key == entry.key }
}

fn Indexer.add_occurrence(edit self, at: Size, new_slot: Slot) {
  require at < @vocabulary.size

  spec word = (old @vocabulary)[at]
  claim every rules: Rules {
    if has_terms_by(old @vocabulary, rules) { has_terms_by(@vocabulary, rules) }
  }

  claim every language: Language, spelling: Text, slot: Slot {
    lists(@vocabulary, language, spelling, slot)
      == (lists(old @vocabulary, language, spelling, slot)
        or (slot == new_slot and language == word.language and spelling == word.spelling))
  }

  claim every counted: Counted, slot: Slot {
    tally_so_far(@occurrences, counted, slot)
      == tally_so_far(old @occurrences, counted, slot)
        + (if slot == new_slot { counted.among(word.language, word.terms) } else { 0 })
  }

  if @vocabulary[at].slots.last() != new_slot { @vocabulary[at].slots.push(new_slot) }
  for done, position in @term_positions[at] {
    invariant keeps_positions(old @occurrences, @occurrences)
    invariant every counted: Counted, slot: Slot {
      tally_so_far(@occurrences, counted, slot)
        == tally_so_far(old @occurrences, counted, slot)
          + (if slot == new_slot { counted.among(word.language, word.terms[..done]) } else { 0 })
    }

    @occurrences.value_at(position).push(new_slot)
  }
}

fn original_words(document: Document) -> List<Str> {
  claim result == words_of(document)

  analysis.original_words(document.title) + analysis.original_words(document.text)
}

// The vocabulary is sorted too, so that the same documents and rules always give an equal segment.
pub fn assemble(
  built_with: Version,
  take documents: List<Document>,
  take words: List<Word>,
  take occurrences: Occurrences,
) -> Segment {
  claim result.documents == documents and result.built_with == built_with
  claim is_permutation(result.vocabulary, words)
  claim every counted: Counted, slot: Slot {
    tally(result.postings, counted, slot) == tally_so_far(occurrences, counted, slot)
  }

  var vocabulary = words
  vocabulary.sort_by(word => (word.language[..], word.spelling[..]))

  var postings = List<Postings>()
  for ((language, term), slots) in take occurrences.into_list() {
    postings.push(Postings { language, term, occurrences: slots })
  }

  postings.sort_by(each_term => (each_term.language[..], each_term.term[..]))
  Segment { built_with, documents, vocabulary, postings }
}

// Returns the number of terms in each document.
pub fn Segment.lengths(self) -> List<Size> {
  claim result.size == @documents.size
  claim every slot, length in result { length == tally(@postings, :all_terms, slot) }

  var lengths = List.filled(@documents.size, Size(0))
  for postings in @postings {
    for slot in postings.occurrences { lengths[slot] += 1 }
  }

  lengths
}
