// Puts a word through a language's replacements, each once and in order.
//
// A Chinese table may have thousands, which is too many to try on every word. So the word is cut
// into stretches that no replacement can reach across, which are mostly single letters, and the
// replacements for each stretch are looked up by its own letters.
import unicode
import ./accents

// Both have been normalized, and `letters` isn't empty.
pub data Replacement { letters: Text, by: Text }

fn Replacement.apply(self, edit word: Text, rejoins_accents: Bool) {
  if word == @letters {
    word.clear()  // This is the usual case for a stretch, so it's worth keeping the memory.
    word.add(@by)
  } else if rejoins_accents {
    word = accents.replace_and_rejoin(word, @letters, @by)
  } else {
    word = word.replace(@letters, @by)
  }
}

pub type Respeller {
  replacements: List<Replacement>,
  rejoins_accents: Bool,
  // of the replacements that look for these letters, in order
  positions: Map<List<u8>, List<Size>>,
  sizes: Set<Size>,  // of those letters, in bytes
  // the base letters that a replacement may tie to the one before, as they are or once replaced
  tied: Set<Int>,
}

// With no more replacements than this, trying each is quicker than cutting a word up.
const few_replacements = 64

// In a word of more bytes than this, about this many can be tried in the time of one lookup.
const long_word_size = 4096
const tries_per_lookup = 1024

pub fn Respeller.of(
  take replacements: List<Replacement>,
  rejoins_accents: Bool = true,
) -> Respeller {
  var positions = Map<List<u8>, List<Size>>(), sizes = Set<Size>()
  for position, replacement in replacements {
    positions.get_or_insert(replacement.letters.bytes, []).push(position)
    sizes.add(replacement.letters.size)
  }

  Respeller { tied: tied_letters(replacements), replacements, rejoins_accents, positions, sizes }
}

fn tied_letters(replacements: [Replacement]) -> Set<Int> {
  var tied = Set<Int>()
  for replacement in reverse replacements {
    exposes_tie = replacement.by.is_empty() or is_tied(replacement.by.char_list()[0], tied)
    for at, c in replacement.letters.char_list() {
      if at > 0 or exposes_tie { tied.add(accents.base_code(c)) }
    }
  }

  tied
}

// This goes by the base letter, since a replacement may give a letter an accent.
fn is_tied(c: Char, tied: Set<Int>) -> Bool {
  accents.may_join(c) or (not tied.is_empty() and tied.has(accents.base_code(c)))
}

pub fn Respeller.is_empty(self) -> Bool { @replacements.is_empty() }

// The word has to have been normalized.
pub fn Respeller.respell(self, take word: Text) -> Text {
  few = if word.size > long_word_size { tries_per_lookup * @sizes.size } else { few_replacements }
  if @replacements.size > few { return @respell_by_stretches(word) }

  @try_each(edit word, 0)
  word
}

// Tries the replacements after those passed.
fn Respeller.try_each(self, edit word: Text, passed: Size) {
  var is_ascii = word.is_ascii()  // While it is, it has no accents to look for.
  for replacement in @replacements[passed..] {
    if not word.contains(replacement.letters) { continue }

    is_ascii = is_ascii and replacement.by.is_ascii()
    replacement.apply(edit word, @rejoins_accents and not is_ascii)
  }
}

fn Respeller.respell_by_stretches(self, word: Str) -> Text {
  var respelled = "", stretch = ""
  for c in word.chars {
    if not is_tied(c, @tied) {
      @respell_stretch(edit stretch)
      respelled.add(stretch)
      stretch.clear()
    }

    stretch.push_char(c)
  }

  @respell_stretch(edit stretch)
  respelled + stretch
}

// A stretch is looked through again after each replacement. Once that would cost more than trying
// them all, they're tried instead.
fn Respeller.respell_stretch(self, edit stretch: Text) {
  var passed: Size = 0, lookups = 0
  loop {
    lookups += stretch.size * @sizes.size
    if lookups > @replacements.size * (1 + stretch.size / tries_per_lookup) { break }

    position = @next_match(stretch, passed) else return
    @replacements[position].apply(edit stretch, @rejoins_accents)
    passed = position + 1
  }

  @try_each(edit stretch, passed)
}

// Returns the position of the first replacement, after those passed, whose letters are in the word.
fn Respeller.next_match(self, word: [u8], passed: Int) -> Size? {
  var first: Size? = none
  for size in @sizes {
    for end in size..=word.size {
      positions = @positions.get(word[end - size..end]) else continue
      position = positions.first_where(at => at >= passed) else continue
      first = min(position, first else position)
    }
  }

  first
}
