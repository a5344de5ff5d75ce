// A language tag, such as en or zh-hant. It's kept in lower case, so that tags compare with `==`.
pub type Language = Text where is_tag(it), "must be a language tag, such as en or pt-br"

fn is_tag(text: Str) -> Bool {
  not text.is_empty() and text.bytes.all(c => c is 'a'..='z' | '0'..='9' | '-')
}

// Reads a tag that's written in either case.
pub fn parse(text: Str) -> Language? { Language.of(text.lower_ascii()) }

expect parse("pt-BR") == "pt-br"
expect parse("") is none and parse("en us") is none
