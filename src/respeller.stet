// Puts a word through a language's replacements, each once and in order.
//
// A Chinese table may have thousands, which is too many to try on every word. So the word is cut
// into stretches that no replacement can reach across, which are mostly single letters, and the
// replacements for each stretch are looked up by its own letters.
import unicode
import ./accents

// Both have been normalized, and `letters` isn't empty.
pub data Replacement { letters: Text, by: Text }

fn Replacement.apply(self, edit word: Text, rejoins_accents: Bool) {
  if word == @letters {
    word.clear()  // This is the usual case for a stretch, so it's worth keeping the memory.
    word.add(@by)
  } else if rejoins_accents {
    word = accents.replace_and_rejoin(word, @letters, @by)
  } else {
    word = word.replace(@letters, @by)
  }
}

pub type Respeller {
  replacements: List<Replacement>,
  rejoins_accents: Bool,
  positions: Map<List<u8>, List<Size>>,  // of the replacements for these letters, in order
  sizes: Set<Size>,                      // of those letters, in bytes
  tied: Set<Int>,                        // the base letters that a word mustn't be cut before
}

pub fn Respeller.of(
  take replacements: List<Replacement>,
  rejoins_accents: Bool = true,
) -> Respeller {
  var positions = Map<List<u8>, List<Size>>(), sizes = Set<Size>()
  for position, replacement in replacements {
    positions.get_or_insert(replacement.letters.bytes, []).push(position)
    sizes.add(replacement.letters.size)
  }

  Respeller { tied: tied_letters(replacements), replacements, rejoins_accents, positions, sizes }
}

// A letter is tied if a replacement may come to match both it, or what it turns into, and the
// letter before. So `replace ab = x` ties b, and an earlier `replace c = b` ties c too, since "ac"
// becomes "ab". An accent is always tied, since it may join its letter.
//
// Only later replacements see what one leaves. Going backward, their ties are known when it's
// reached, so one pass follows a chain of any length.
fn tied_letters(replacements: [Replacement]) -> Set<Int> {
  var tied = Set<Int>()
  for replacement in reverse replacements {
    ties_first_letter = replacement.may_leave_tied_letter(tied)
    for at, c in replacement.letters.char_list() {
      if at > 0 or ties_first_letter { tied.add(accents.base_code(c)) }
    }
  }

  tied
}

// Whether a tied letter may end up where its letters began. If it drops them, whatever came after
// them moves there.
fn Replacement.may_leave_tied_letter(self, tied: Set<Int>) -> Bool {
  @by.is_empty() or is_tied(@by.char_list()[0], tied)
}

// This goes by the base letter, since a replacement may give a letter an accent.
fn is_tied(c: Char, tied: Set<Int>) -> Bool {
  accents.may_join(c) or (not tied.is_empty() and tied.has(accents.base_code(c)))
}

pub fn Respeller.is_empty(self) -> Bool { @replacements.is_empty() }

// The word has to have been normalized.
pub fn Respeller.respell(self, take word: Text) -> Text {
  if @are_lookups_quicker(word.size) { return @respell_by_stretches(word) }

  @try_each(edit word, 0)
  word
}

// Tries the replacements after those passed.
fn Respeller.try_each(self, edit word: Text, passed: Size) {
  var is_ascii = word.is_ascii()  // While it is, it has no accents to look for.
  for replacement in @replacements[passed..] {
    if not word.contains(replacement.letters) { continue }

    is_ascii = is_ascii and replacement.by.is_ascii()
    replacement.apply(edit word, @rejoins_accents and not is_ascii)
  }
}

fn Respeller.respell_by_stretches(self, word: Str) -> Text {
  var respelled = "", stretch = ""
  for c in word.chars {
    if not is_tied(c, @tied) {
      @respell_stretch(edit stretch)
      respelled.add(stretch)
      stretch.clear()
    }

    stretch.push_char(c)
  }

  @respell_stretch(edit stretch)
  respelled + stretch
}

// A stretch is looked through again after each replacement. Once that would cost more than trying
// them all, they're tried instead.
fn Respeller.respell_stretch(self, edit stretch: Text) {
  var passed: Size = 0, spent = 0
  loop {
    spent += @cost_of_looking_up(stretch.size)
    if spent > @cost_of_trying_each(stretch.size) { break }

    position = @next_match(stretch, passed) else return
    @replacements[position].apply(edit stretch, @rejoins_accents)
    passed = position + 1
  }

  @try_each(edit stretch, passed)
}

// Returns the position of the first replacement, after those passed, whose letters are in the word.
fn Respeller.next_match(self, word: [u8], passed: Int) -> Size? {
  var first: Size? = none
  for size in @sizes {
    for end in size..=word.size {
      positions = @positions.get(word[end - size..end]) else continue
      position = positions.first_where(at => at >= passed) else continue
      first = min(position, first else position)
    }
  }

  first
}

// The rest chooses between lookups and trying each replacement. Both give the same word, so these
// rough figures only affect speed. Costs are counted in lookups.

// Trying a replacement is a scan for its letters, which covers this much in a lookup's time.
const bytes_scanned_per_lookup = 1024

// `next_match` makes a lookup at each byte, for each size that a replacement's letters have.
fn Respeller.cost_of_looking_up(self, bytes: Size) -> Int { bytes * @sizes.size }

// Starting a scan costs about one lookup, however short the text.
fn Respeller.cost_of_trying_each(self, bytes: Size) -> Int {
  @replacements.size * (1 + bytes / bytes_scanned_per_lookup)
}

// With no more replacements than this, trying each is quicker than cutting an ordinary word up.
const few_replacements = 64

// Past this many bytes, starting the scans hardly counts, so only the cost for each byte matters.
const long_word_size = 4096

fn Respeller.are_lookups_quicker(self, word_size: Size) -> Bool {
  if word_size <= long_word_size { return @replacements.size > few_replacements }

  // Each byte is either scanned once for every replacement, or looked up.
  @replacements.size > bytes_scanned_per_lookup * @cost_of_looking_up(1)
}
