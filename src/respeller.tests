// These have every size, and the two Chinese ones share their first bytes.
table Letter | text: Str {
  plain      | "a"
  accented   | "á"
  live       | "住"
  position   | "位"
  rare       | "𠀀"
}

fn text_of(letters: [Letter]) -> Text { letters.map(letter => letter.text).join("") }

type Letters = List<Letter> where it.size <= 2

// Each one can double a word's size.
type Replacements = List<(Letter, Letters, Letters)> where it.size <= 10

test "a listed word is respelled just as a text's word is" (
  replacements: Replacements,
  words: List<List<Letter>>,
) {
  table = Table {
    replacements: replacements.map(
      ((first, rest, by)) => (first.text + text_of(rest), text_of(by))
    ),
  }

  respeller = Respeller.of(table)
  for word in words.map(letters => text_of(letters)) + table.replacements.map(pair => pair.0) {
    expect respeller.respell(word) == table.respell(word)
  }
}

test "letters that a replacement makes are found by later ones, and not by earlier ones" {
  table = Table { replacements: [("ac", "x"), ("b", ""), ("ac", "y"), ("y", "yy"), ("ac", "z")] }
  expect Respeller.of(table).respell("acabc") == "xyy"
}
