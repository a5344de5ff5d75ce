// Small documents and rule files to generate, with so few words that they often overlap.
import ./document { Document, DocumentId }
import ./language { Language }
import ./rules { Rules }

pub table SampleLanguage | tag: Language {
  english                | "en"
  spanish                | "es"
}

pub table SampleWord | text: Str {
  the                | "The"
  form               | "form"
  forms              | "forms,"
  footnoted          | "forms¹"
  mail               | "mail"
  email              | "e-mail"
  child              | "child"
  childcare          | "Childcare"
  three_terms        | "child-care-forms"
  care               | "care"
  cafe               | "cafe"
  cafes              | "Cafés"
  housing            | "住房"
  room               | "房"
  dash               | "—"
}

pub table SampleRule | lines: Str {
  ignore_the         | "[en]\nignore the"
  plurals            | "[en]\nending s"
  spanish_plurals    | "[es]\nending s"
  keep_forms         | "[en]\nkeep forms"
  footnotes          | "[en]\nbreak ¹"
  hyphens            | "[en es]\njoin -"
  compound           | "[en]\nsplit childcare = child care"
  dictionary         | "[en es]\nword 住房"
  accents            | "[en es]\nreplace é = e"
  keep_cafes         | "[en es]\nkeep cafés"
  no_hyphens         | "[es]\nreplace - ="
  long_stems         | "[en]\nmin-stem 5"
  unused             | "[en]\nignore whom"
}

// Characters of every size, and of each kind that Unicode joins or reorders.
pub table SampleLetter | text: Str {
  plain                | "e"
  other                | "x"
  accented             | "é"
  dotted               | "ẹ"
  acute                | "\u{301}"
  dot_below            | "\u{323}"
  consonant            | "\u{1100}"
  vowel                | "\u{1161}"
  syllable             | "가"
  final                | "\u{11A8}"
  live                 | "住"
  position             | "位"
  rare                 | "𠀀"
}

pub fn spelling_of(letters: [SampleLetter]) -> Text { letters.map(letter => letter.text).join("") }

pub type FewLetters = List<SampleLetter> where it.size <= 2

pub data SampleReplacement { first: SampleLetter, rest: FewLetters, by: FewLetters }

// Each one can double a word's size.
pub type SampleReplacements = List<SampleReplacement> where it.size <= 10

pub fn SampleReplacement.texts(self) -> (Text, Text) {
  (@first.text + spelling_of(@rest), spelling_of(@by))
}

pub data SampleDocument { language: SampleLanguage, title: SampleWord?, words: List<SampleWord> }

pub fn text_of(words: [SampleWord]) -> Text { words.map(word => word.text).join(" ") }

pub fn source_of(lines: [SampleRule]) -> Text { lines.map(rule => rule.lines).join("\n") }

pub fn rules_of(lines: [SampleRule]) -> Rules { rules.parse(source_of(lines)) }

pub fn SampleDocument.named(self, id: DocumentId) -> Document {
  title = @title.map(word => word.text) else ""
  Document { id, language: @language.tag, title, text: text_of(@words) }
}

pub fn documents_of(samples: [SampleDocument]) -> List<Document> {
  List.filled_by(samples.size, at => samples[at].named("d{at}"))
}

pub fn english(id: DocumentId, text: Str) -> Document { Document { id, language: "en", text } }

// A document's terms, worked out with no index.
pub fn plain_terms(document: Document, rules: Rules) -> List<Text> {
  "{document.title} {document.text}".words()
    .list()
    .flat_map(word => { rules.terms(document.language, word) })
}
