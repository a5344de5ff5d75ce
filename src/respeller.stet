// Puts listed words through a table's replacements, with the same results as `Table.respell`.
//
// Every search reads the rule file, and a Chinese table may have thousands of replacements and a
// whole dictionary. Trying each on every word would take seconds, so this looks them up by the
// word's own letters. That only pays for short words, which a text's needn't be.
import ./analysis { Table }

pub type Respeller {
  replacements: List<(Text, Text)>,
  rejoins_accents: Bool,
  // of the replacements that look for these letters, in order
  positions: Map<List<u8>, List<Size>>,
  sizes: Set<Size>,  // of those letters, in bytes
}

pub fn Respeller.of(table: Table) -> Respeller {
  var positions = Map<List<u8>, List<Size>>(), sizes = Set<Size>()
  for position, (letters, _) in table.replacements {
    positions.get_or_insert(letters.bytes, []).push(position)
    sizes.add(letters.size)
  }

  Respeller {
    replacements: table.replacements,
    rejoins_accents: table.rejoins_accents,
    positions,
    sizes,
  }
}

pub fn Respeller.respell(self, take word: Text) -> Text {
  var passed = 0
  while @next_match(word, passed) is some(position) {
    (letters, replacement) = @replacements[position]
    word = analysis.replace_letters(word, letters, replacement, @rejoins_accents)
    passed = position + 1
  }

  word
}

// Returns the position of the first replacement, after those passed, whose letters are in the word.
fn Respeller.next_match(self, word: [u8], passed: Int) -> Size? {
  var first: Size? = none
  for size in @sizes {
    for end in size..=word.size {
      positions = @positions.get(word[end - size..end]) else continue
      position = positions.first_where(at => at >= passed) else continue
      first = min(position, first else position)
    }
  }

  first
}
