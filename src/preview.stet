// Shows translators what publishing a draft of the rules would do.
import ./backlog { Backlog }
import ./language { Language }
import ./rules { Rules }
import ./store { Store }

pub data WordChange { language: Language, spelling: Text, before: List<Text>, after: List<Text> }

pub data Preview {
  documents_by_change: Map<WordChange, Int>,  // only for words that a current document has
  backlog: Backlog,
}

pub fn Preview.of(store: Store, draft: Rules) -> Preview {
  reviews = store.examine(draft)
  current = store.catalog.current_slots()
  var documents_by_change = Map<WordChange, Int>()
  for number, review in reviews {
    for change in review.changes {
      word = change.word
      count = word.slots.count(slot => current[number].has(slot))
      if count == 0 { continue }

      key = WordChange {
        language: word.language,
        spelling: word.spelling,
        before: word.terms,
        after: change.new_terms,
      }

      documents_by_change.get_or_insert(key, 0) += count
    }
  }

  var published = copy store.catalog
  published.publish(reviews)
  Preview { documents_by_change, backlog: Backlog.of(published) }
}
