// A segment: some documents, indexed under one rule version. It never changes once it's sealed.
import bytes { Bytes }
import ./analysis
import ./document { Document }
import ./language { Language }
import ./rules { Rules, Version }

// The most documents that are put in one segment.
pub const capacity = 4096

// No two segments of a store ever have the same number.
pub type SegmentNumber = Int where it >= 1

// A document's position in its segment.
pub type Slot = Size

// An original word, the terms that it was indexed as, and the documents that have it.
pub data Word is Bytes { language: Language, spelling: Text, terms: List<Text>, slots: List<Slot> }

// Where a term occurs. A slot is listed once for each occurrence, in ascending order.
pub data Postings is Bytes { language: Language, term: Text, occurrences: List<Slot> }

pub data Segment {
  built_with: Version,
  documents: List<Document>,
  vocabulary: List<Word>,    // includes the ignored words, since later rules may not ignore them
  postings: List<Postings>,  // sorted by language, and then by term
}

pub type Occurrences = Map<(Language, Text), List<Slot>>

// Indexes the titles and texts. The rules run once for each distinct word.
pub fn build(take documents: List<Document>, rules: Rules, version: Version) -> Segment {
  var vocabulary = List<Word>(), occurrences: Occurrences = Map()

  // These two run parallel to the vocabulary. The second has positions in `occurrences`.
  var seen = Set<(Str, Str)>(), term_positions = List<List<Int>>()

  for slot, document in documents {
    language = document.language
    for spelling in original_words(document) {
      at = seen.position((language, spelling)) else {
        terms = rules.terms(language, spelling)
        term_positions.push(terms.map(term => occurrences.position_or_insert((language, term), [])))
        vocabulary.push(Word { language, spelling, terms, slots: [] })
        seen.add((language, spelling))
        vocabulary.size - 1
      }

      if vocabulary[at].slots.last() != slot { vocabulary[at].slots.push(slot) }
      for position in term_positions[at] { occurrences.value_at(position).push(slot) }
    }
  }

  assemble(version, documents, vocabulary, occurrences)
}

fn original_words(document: Document) -> List<Str> {
  analysis.original_words(document.title) + analysis.original_words(document.text)
}

// The vocabulary is sorted too, so that the same documents and rules always give an equal segment.
pub fn assemble(
  built_with: Version,
  take documents: List<Document>,
  take words: List<Word>,
  take occurrences: Occurrences,
) -> Segment {
  var vocabulary = words
  vocabulary.sort_by(word => (word.language[..], word.spelling[..]))

  var postings = List<Postings>()
  for ((language, term), slots) in take occurrences.into_list() {
    postings.push(Postings { language, term, occurrences: slots })
  }

  postings.sort_by(each_term => (each_term.language[..], each_term.term[..]))
  Segment { built_with, documents, vocabulary, postings }
}

// Returns the number of terms in each document.
pub fn Segment.lengths(self) -> List<Size> {
  claim result.size == @documents.size

  var lengths = List.filled(@documents.size, Size(0))
  for postings in @postings {
    for slot in postings.occurrences { lengths[slot] += 1 }
  }

  lengths
}
