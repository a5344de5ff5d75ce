// A piece of guidance, in one language.
import bytes { Bytes }
import json { Json }
import unicode
import ./language { Language }

// An id is unique in the whole store, so each translation has its own.
pub type DocumentId = Text
  where not it.is_blank() and not it.has_controls(), "can't be blank or have control characters"

pub data Document is Bytes { id: DocumentId, language: Language, title: Text = "", text: Text }

// A document as people exchange it, whose language tag may be in either case.
data DocumentJson is Json { id: DocumentId, language: Text, title: Text = "", text: Text }

pub data InvalidDocument { reason: Text }

pub fn Document.from_json(line: [u8]) -> Document {
  given = json.decode_strict<DocumentJson>(line) catch e { fail InvalidDocument { reason: "{e}" } }
  check_new_id(given.id)
  tag = language.parse(given.language)
    else fail InvalidDocument { reason: "\"{given.language}\" isn't a language tag" }
  Document { id: given.id, language: tag, title: given.title, text: given.text }
}

// These would make two ids look alike. DocumentId allows them, since earlier builds saved such ids.
fn check_new_id(id: DocumentId) {
  if unicode.trim(id) != id {
    fail InvalidDocument { reason: "an id can't begin or end with whitespace" }
  }

  if id.chars.any(c => is_direction_mark(c)) {
    fail InvalidDocument { reason: "an id can't have a direction mark" }
  }
}

fn is_direction_mark(c: Char) -> Bool {
  c is '\u{61C}' | '\u{200E}' | '\u{200F}' | '\u{202A}'..='\u{202E}' | '\u{2066}'..='\u{2069}'
}

// JSON allows some characters that a terminal would act on, so those are escaped too.
pub fn Document.to_json(self) -> Text {
  encoded = json.encode(DocumentJson { id: @id, language: @language, title: @title, text: @text })
  var escaped = ""
  for c in encoded.chars {
    if c.is_unsafe_to_print() {
      for unit in "{c}".to_utf16() { escaped.add("\\u{unit.hex(4)}") }
    } else {
      escaped.push_char(c)
    }
  }

  escaped
}

expect Document.from_json(`{"id":"a","language":"pt-BR","text":"Olá"}`)
  == Document { id: "a", language: "pt-br", text: "Olá" }

test "a document needs an id, a language and a text, and has nothing else but a title" {
  line = each(
    `{"id":" ","language":"en","text":""}`,
    `{"id":"a\nb","language":"en","text":""}`,
    `{"id":"a","language":"","text":""}`,
    `{"id":"a","language":"en"}`,
    `{"id":"a","language":"en","text":"","titel":"Rent"}`,
  )

  expect Document.from_json(line) fails InvalidDocument { .. }
}

test "a document reads back from its JSON" (title: Text, text: Text) {
  document = Document { id: "a", language: "en", title, text }
  expect Document.from_json(document.to_json()) == document
}

test "its JSON is safe to print, whichever characters it has" {
  var text = ""
  for code in 0..=0x10FFFF {
    if Char.of(u32(code)) is some(c) and c.is_unsafe_to_print() { text.push_char(c) }
  }

  document = Document { id: "a\u{202E}", language: "en", title: text, text }
  expect not document.to_json().chars.any(c => c.is_unsafe_to_print())
  expect json.decode_strict<DocumentJson>(document.to_json()).id == document.id

  addable = Document { ..document, id: "a\u{2028}b" }
  expect Document.from_json(addable.to_json()) == addable
}
