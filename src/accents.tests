import ./samples { SampleLetter, SampleReplacement, spelling_of }

test "every character that Unicode joins to another, or moves past one, may join" {
  var codes = List<Int>()
  for code in 0..0x30000 {  // No later character has another form.
    c = Char.of(u32(code)) else continue
    codes.clear()
    unicode.push_nfd_codes(edit codes, c)
    for at, part in codes {
      expect Char.of(u32(part)) is some(other) and may_join(other) == (at > 0 or may_join(c))
    }

    // Any other accent would be put before this one.
    expect may_join(c) or unicode.nfd("\u{345}{c}").starts_with("\u{345}")
  }
}

test "rejoining at the seams gives what normalizing the whole word would" (
  replacement: SampleReplacement,
  around: List<List<SampleLetter>>,
) {
  (letters, by) = (unicode.nfkc(replacement.texts().0), unicode.nfkc(replacement.texts().1))
  word = unicode.nfkc(around.map(part => spelling_of(part)).join(letters))
  expect replace_and_rejoin(word, letters, by) == unicode.nfkc(word.replace(letters, by))
}
