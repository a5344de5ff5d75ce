// Finds out what new rules would change in a segment, from its vocabulary alone.
import ./rules { Rules }
import ./segment { Slot, Word }

pub data Change { word: Word, new_terms: List<Text> }

// Only `examine` can make one.
pub type Review { pub readonly changes: List<Change>, pub readonly affected: Set<Slot> }
  claim if @changes.is_empty() { @affected.is_empty() }

pub fn examine(vocabulary: [Word], rules: Rules) -> Review {
  // There are no changes exactly when the rules give identical terms for all the original words.
  claim result.changes.is_empty()
    == every word in vocabulary { rules.terms(word.language, word.spelling) == word.terms }

  // A document is affected exactly when it has a word whose terms change.
  claim every slot: Slot {
    result.affected.has(slot) == any word in vocabulary {
      word.slots.has(slot) and rules.terms(word.language, word.spelling) != word.terms
    }
  }

  var changes = List<Change>(), affected = Set<Slot>()
  for word in vocabulary {
    new_terms = rules.terms(word.language, word.spelling)
    if new_terms != word.terms {
      affected.extend(word.slots)
      changes.push(Change { word, new_terms })
    }
  }

  Review { changes, affected }
}
