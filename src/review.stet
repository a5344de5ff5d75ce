// Finds out what new rules would change in a segment, from its vocabulary alone.
import ./model { reads_same, word_terms }
import ./rules { Rules }
import ./segment { Segment, Slot, Word, has_terms_by }

// Only this module can make one. It holds no words, since every segment's is in memory at once.
pub type Review { pub readonly is_unchanged: Bool, pub readonly affected: Set<Slot> }
  claim if @is_unchanged { @affected.is_empty() }

pub spec fn changes_slot(vocabulary: [Word], rules: Rules, slot: Slot) -> Bool {
  any word in vocabulary {
    word.slots.has(slot) and word_terms(rules, word.language, word.spelling) != word.terms
  }
}

pub spec fn Review.is_of(self, vocabulary: [Word], rules: Rules) -> Bool {
  opaque

  // There are no changes exactly when the rules give identical terms for all the original words,
  // and a document is affected exactly when it's listed under a word whose terms change.
  @is_unchanged == has_terms_by(vocabulary, rules)
    and every slot: Slot { @affected.has(slot) == changes_slot(vocabulary, rules, slot) }
}

pub fn examine(vocabulary: [Word], rules: Rules) -> Review {
  claim result.is_of(vocabulary, rules)

  examine_with(vocabulary, rules, (_, _) => {})
}

// Also passes on each word that changes, with its new terms.
pub fn examine_with(vocabulary: [Word], rules: Rules, on_change: fn(Word, [Text])) -> Review {
  claim result.is_of(vocabulary, rules)

  var is_unchanged = true, affected = Set<Slot>()
  for done, word in vocabulary {
    invariant is_unchanged == has_terms_by(vocabulary[..done], rules)
    invariant every slot: Slot {
      affected.has(slot) == changes_slot(vocabulary[..done], rules, slot)
    }

    new_terms = rules.terms(word.language, word.spelling)
    prove new_terms == word_terms(rules, word.language, word.spelling) by {
      unfold word_terms(rules, word.language, word.spelling)
    }

    if new_terms != word.terms {
      affected.extend(word.slots)
      is_unchanged = false
      on_change(word, new_terms)
    }
  }

  Review { is_unchanged, affected }
}

// The vocabulary shows just what reading each document's own words again would.
pub proof fn vocabulary_is_enough(sealed: Segment, before: Rules, after: Rules) {
  require sealed.is_index_by(before)

  claim every slot: Slot {
    changes_slot(sealed.vocabulary, after, slot)
      == (slot < sealed.documents.size and not reads_same(sealed.documents[slot], before, after))
  }

  prove every word in sealed.vocabulary {
    every slot in word.slots {
      segment.lists(sealed.vocabulary, word.language, word.spelling, slot)
    }
  }
}

// A segment that's declared current has the terms that rebuilding it would give.
pub proof fn unchanged_is_current(sealed: Segment, before: Rules, after: Rules) {
  require sealed.is_index_by(before), has_terms_by(sealed.vocabulary, after)

  claim every document in sealed.documents { reads_same(document, before, after) }
  claim sealed.is_index_by(after)

  vocabulary_is_enough(sealed, before, after)

  // The postings stay right, since words that read the same give the same terms.
  prove every document in sealed.documents {
    every counted: model.Counted {
      model.frequency(document, before, counted) == model.frequency(document, after, counted)
    }
  } by {
    model.unaffected_keeps_terms(document, before, after)
  }
}
