import ./samples { SampleLetter, SampleReplacements, spelling_of }

fn plainly_respelled(take word: Text, pairs: [(Text, Text)], rejoins_accents: Bool) -> Text {
  for (letters, by) in pairs {
    word = word.replace(letters, by)
    if rejoins_accents { word = unicode.nfkc(word) }
  }

  word
}

// Lines that match nothing decide which way a word is respelled, and when lookups are given up.
fn padded(pairs: [(Text, Text)], padding: Size, rejoins_accents: Bool = true) -> Respeller {
  unused = List.filled(padding, Replacement { letters: "q", by: "q" })
  Respeller.of(pairs.map(((letters, by)) => Replacement { letters, by }) + unused, rejoins_accents)
}

const paddings: List<Size> = [0, few_replacements, 1000]

test "a word is respelled just as trying each replacement on all of it would" (
  replacements: SampleReplacements,
  words: List<List<SampleLetter>>,
  rejoins_accents: Bool,
) {
  pairs = replacements.map(line => (unicode.nfkc(line.texts().0), unicode.nfkc(line.texts().1)))
  neighbors = pairs.flat_map(first => pairs.map(second => first.0 + second.0))
  for padding in paddings {
    respeller = padded(pairs, padding, rejoins_accents)
    for typed in words.map(letters => spelling_of(letters))
        + pairs.map(pair => pair.0)
        + neighbors {
      word = unicode.nfkc(typed)
      expect respeller.respell(word) == plainly_respelled(word, pairs, rejoins_accents)
    }
  }
}

test "letters that a replacement makes are found by later ones, and not by earlier ones" {
  pairs: List<(Text, Text)> = [("ac", "x"), ("b", ""), ("ac", "y"), ("y", "yy"), ("ac", "z")]
  expect padded(pairs, each(paddings)).respell("acabc") == "xyy"
}

test "a letter that gains an accent is found together with the one before it" {
  pairs: List<(Text, Text)> = [("b", "c"), ("c", "\u{301}"), ("aé", "z")]
  expect padded(pairs, each(paddings)).respell("aeb") == "z"
}
