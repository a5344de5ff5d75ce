// Shows translators what publishing a draft of the rules would do.
import ./backlog { Backlog }
import ./language { Language }
import ./review { Review }
import ./rules { Rules }
import ./segment { SegmentNumber }
import ./store { Store }

pub data WordChange { language: Language, spelling: Text, before: PackedTerms, after: PackedTerms }

// A word's terms in one text, which for Chinese is a tenth of a list's size. A term may have a
// space in it, but never a line end.
pub type PackedTerms { lines: Text }

fn PackedTerms.of(terms: [Text]) -> PackedTerms { PackedTerms { lines: terms.join("\n") } }

pub fn PackedTerms.list(self) -> List<Text> { @lines.lines().map(term => "{term}") }

pub data Preview {
  documents_by_change: Map<WordChange, Int>,  // only for words that a current document has
  backlog: Backlog,
}

pub fn Preview.of(store: Store, draft: Rules) -> Preview {
  current = store.catalog.current_slots()
  var documents_by_change = Map<WordChange, Int>(), reviews = Map<SegmentNumber, Review>()
  for number, slots in current {
    vocabulary = store.open_segment(number).vocabulary()
    reviews[number] = review.examine_with(vocabulary, draft, (word, new_terms) => {
      count = word.slots.count(slot => slots.has(slot))
      if count == 0 { return }

      change = WordChange {
        language: word.language,
        spelling: word.spelling,
        before: PackedTerms.of(word.terms),
        after: PackedTerms.of(new_terms),
      }

      documents_by_change.get_or_insert(change, 0) += count
    })
  }

  var published = copy store.catalog
  published.publish(reviews)
  Preview { documents_by_change, backlog: Backlog.of(published) }
}
