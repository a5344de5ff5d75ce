// Chooses the piece of a result's text that shows why it was found.
import ./analysis
import ./clause { Clause }
import ./document { Document }
import ./phrase
import ./rules { Rules }

// In code points, with one for each word's space.
const room_before = 20
const room_after = 40

pub data Word { spelling: Text, is_marked: Bool }
pub data Passage { words: List<Word>, omits_start: Bool, omits_end: Bool }

// Returns none if the text has no word.
pub fn Passage.of(document: Document, rules: Rules, clauses: [Clause]) -> Passage? {
  words = analysis.original_words(document.text)
  if words.is_empty() { return none }

  terms_by_word = words.map(word => rules.terms(document.language, word))
  var phrases = List<List<Text>>(), unquoted = Set<Text>()
  for wanted in clauses {
    terms = wanted.terms(rules, document.language)
    match wanted {
      :word(_) => unquoted.extend(terms)
      :phrase(_) => phrases.push(terms)
    }
  }

  in_phrase = phrase_marks(terms_by_word, phrases)
  marks = List.filled_by(
    words.size,
    at => in_phrase[at] or terms_by_word[at].any(term => unquoted.has(term)),
  )

  center = in_phrase.find(true) else marks.find(true) else 0
  start = center - count_fitting(words[..center].reversed(), room_before)
  end = center + 1 + count_fitting(words[center + 1..], room_after)
  Passage {
    words: List.filled_by(end - start, at => Word {
      spelling: words[start + at],
      is_marked: marks[start + at],
    }),
    omits_start: start > 0,
    omits_end: end < words.size,
  }
}

// Returns whether each word gives a term to an occurrence of one of the phrases.
fn phrase_marks(terms_by_word: [List<Text>], phrases: [List<Text>]) -> List<Bool> {
  var terms = List<Text>(), word_of_term = List<Size>()
  for at, given in terms_by_word {
    terms.extend(given)
    word_of_term.grow_by(given.size, at)
  }

  var marks = List.filled(terms_by_word.size, false)
  for wanted in phrases {
    for start in phrase.starts(wanted, terms) {
      for at in word_of_term[start..start + wanted.size] { marks[at] = true }
    }
  }

  marks
}

spec fn width(words: [Str]) -> Int { words.sum(word => word.char_count() + 1) }

// Returns how many of the first words fit.
fn count_fitting(words: [Str], room: Size) -> Size {
  claim result <= words.size and width(words[..result]) <= room
  claim result == words.size or width(words[..result + 1]) > room

  var used = 0
  for at, word in words {
    used += word.char_count() + 1
    if used > room { return at }
  }

  words.size
}
