// Turns original words into search terms, by one language's table.
//
// A word's terms depend only on that word and the table, never on its neighbors. That's what lets a
// segment's vocabulary show which documents a rule change affects.
import unicode
import ./respeller { Respeller }

// One language's rules. Everything in it but `breaks` has been through `normalize`, and its listed
// words through `respeller` too, unless an earlier build saved their file.
pub data Table {
  breaks: Set<Char> = Set(),  // where a word is cut, before it's normalized
  respeller: Respeller = Respeller.of([]),
  joiners: Set<Char> = Set(),  // signs that don't split a word
  dictionary: Dictionary = Dictionary {},
  compounds: Map<Text, List<Text>> = Map(),
  ignored: Set<Text> = Set(),
  kept: Set<Text> = Set(),  // words that never lose an ending
  endings: Endings = Endings {},
  min_stem: Size = 3,  // the fewest characters that may be left before an ending
}

// The known words of a script that's written without spaces.
pub type Dictionary { words: Set<Text> = Set(), max_bytes: Size = 0 }

pub fn Dictionary.add(edit self, word: Str) {
  @words.add(word)
  @max_bytes = max(@max_bytes, word.size)
}

// Returns the size of the longest known word that `text` starts with. A word never ends between a
// letter and its marks.
fn Dictionary.longest_match(self, text: Str) -> Int? {
  for size in reverse 1..=min(@max_bytes, text.size) {
    start = text.slice(0, size) else continue
    if @words.has(start) and first_kind(text[size..]) != :mark { return size }
  }

  none
}

// Each ending, and what takes its place.
pub type Endings { replacements: Map<Text, Text> = Map(), max_bytes: Size = 0 }

// Returns the replacement that the ending had before, if any.
pub fn Endings.put(edit self, ending: Str, replacement: Str) -> Text? {
  @max_bytes = max(@max_bytes, ending.size)
  @replacements.put(ending, replacement)
}

// No table has a say in this, so a text has the same original words under every rule version.
pub fn original_words(text: Str) -> List<Str> { unicode.words(text) }

const zero_width_space = '\u{200B}'

// Drops the differences that a reader doesn't count: case, how an accent was typed, full-width
// forms and invisible characters. A zero-width space stays, since it separates Thai or Khmer words.
pub fn normalize(word: Str) -> Text {
  if word.is_ascii() { return word.lower_ascii() }

  var visible = ""
  for c in word.chars {
    if c == zero_width_space or not unicode.is_default_ignorable(c) { visible.push_char(c) }
  }

  plain = unicode.nfkc(visible)
  folded = unicode.fold_full(plain)
  if folded == plain { folded } else { unicode.nfkc(folded) }
}

pub fn Table.terms(self, word: Str) -> List<Text> {
  if @breaks.is_empty() { return @unbroken_terms(word) }
  unicode.split_where(word, c => @breaks.has(c)).flat_map(part => @unbroken_terms(part))
}

fn Table.unbroken_terms(self, word: Str) -> List<Text> {
  var terms = List<Text>()
  spelling = @respeller.respell(normalize(word))
  for piece in @pieces(spelling) {
    if @compounds.get(piece) is some(parts) {
      for part in parts { @add_term(part, edit terms) }
    } else {
      @add_term(piece, edit terms)
    }
  }

  terms
}

fn Table.add_term(self, piece: Str, edit terms: List<Text>) {
  if not @ignored.has(piece) { terms.push(@stem(piece)) }
}

// Replaces the longest ending that leaves enough of a stem.
fn Table.stem(self, piece: Str) -> Text {
  if @kept.has(piece) { return piece }

  var ending = piece[piece.first_chars(@min_stem).size..].last_bytes(@endings.max_bytes)
  while not ending.is_empty() {
    if @endings.replacements.get(ending) is some(replacement) {
      return piece.trim_suffix(ending) + replacement
    }

    _ = ending.next_char()
  }

  piece
}

// `unspaced` is a letter of a script that puts no spaces between words. A digit is `spaced`.
type CharKind = spaced | unspaced | mark | sign

fn kind_of(c: Char) -> CharKind {
  if c is 'a'..='z' | '0'..='9' { return :spaced }
  if c == 'ー' { return :unspaced }  // Unicode puts the long vowel of both kana in neither script.

  match unicode.category(c).label[0] {
    'L' if is_unspaced(unicode.script(c)) => :unspaced
    'L' | 'N' => :spaced
    'M' => :mark
    else => :sign
  }
}

fn is_unspaced(script: unicode.Script) -> Bool {
  script is :han | :hiragana | :katakana | :thai | :lao | :khmer | :myanmar
}

// Cuts a word at its signs, and around each word of an unspaced script.
fn Table.pieces(self, word: Str) -> List<Str> {
  from word

  var pieces = List<Str>(), rest = word
  while first_char(rest) is some(first) {
    size = match kind_of(first) {
      :spaced => @spaced_size(rest)
      :unspaced => @dictionary.longest_match(rest) else letter_size(rest)
      :mark | :sign => {
        rest = rest[first.utf8_size()..]
        continue
      }
    }

    pieces.push(rest[..size])
    rest = rest[size..]
  }

  pieces
}

// Returns the size of the run of letters that `text` starts with, including any joiner between two.
fn Table.spaced_size(self, text: Str) -> Int {
  for (at, c) in unicode.char_indices(text) {
    belongs = match kind_of(c) {
      :spaced | :mark => true
      :unspaced => false
      :sign => @joiners.has(c) and first_kind(text[at + c.utf8_size()..]) == :spaced
    }

    if not belongs { return at }
  }

  text.size
}

// Returns the size of the first letter of `text`, with the marks on it.
fn letter_size(text: Str) -> Int {
  for (at, c) in unicode.char_indices(text) {
    if at > 0 and kind_of(c) is not :mark { return at }
  }

  text.size
}

fn first_kind(text: Str) -> CharKind? { kind_of(try first_char(text)) }

fn first_char(text: Str) -> Char? {
  var rest = text
  rest.next_char()
}
