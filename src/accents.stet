// Joins accents to their letters where a replacement has brought them together.
import unicode

// Whether normalizing may join `c` to the character before it, or put them in another order.
// Besides the marks, those are the later parts of a Korean syllable and two vowels of Kirat Rai.
pub fn may_join(c: Char) -> Bool {
  if c < '\u{300}' { return false }
  unicode.category(c).label[0] == 'M' or c is '\u{1161}'..='\u{11C2}' | '\u{16D67}' | '\u{16D68}'
}

// Returns the code of `c` without its accents.
pub fn base_code(c: Char) -> Int {
  if c < '\u{80}' { return Int(c) }

  var codes = List<Int>()
  unicode.push_nfd_codes(edit codes, c)
  codes[0]
}

// Gives `unicode.nfkc(word.replace(letters, by))` for texts that are normalized. A word may be very
// long, so this normalizes just the places where the pieces meet.
pub fn replace_and_rejoin(word: Str, letters: Str, by: Str) -> Text {
  require not letters.is_empty()

  var replaced = "", seams = List<Size>(), rest = word
  replaced.reserve(word.size)
  loop {
    (before, after) = rest.cut_text(letters)
    add_piece(before, edit replaced, edit seams)
    rest = after else break
    add_piece(by, edit replaced, edit seams)
  }

  if seams.is_empty() { replaced } else { rejoin_at(seams, replaced) }
}

// A seam is the start of a piece that may join the one before.
fn add_piece(piece: Str, edit text: Text, edit seams: List<Size>) {
  var rest = piece
  if rest.next_char() is some(first) and may_join(first) { seams.push(text.size) }
  text.add(piece)
}

// Normalizes the letter at each seam, with all its accents.
fn rejoin_at(seams: [Size], text: Str) -> Text {
  var joined = "", done = 0
  for seam in seams {
    if seam < done { continue }

    var untouched = unicode.split_suffix_where(text[done..seam], c => may_join(c)).0
    _ = untouched.next_back()  // This is the letter.
    end = seam + unicode.split_prefix_where(text[seam..], c => may_join(c)).0.size
    joined.add(untouched)
    joined.add(unicode.nfc(text[done + untouched.size..end]))
    done = end
  }

  joined.add(text[done..])
  joined
}
