// The text that the commands print.
import unicode
import ./analysis
import ./catalog { Catalog }
import ./language { Language }
import ./rules { Rules }

fn term_list(terms: [Text]) -> Text {
  if terms.is_empty() { "(ignored)" } else { terms.join(" ") }
}

pub fn terms(rules: Rules, language: Language, text: Str) -> Text {
  lines =
    analysis.original_words(text).map(word => "{word}: {term_list(rules.terms(language, word))}\n")
  lines.join("")
}

pub fn documents(catalog: Catalog) -> Text {
  rows = catalog.homes.keys().sorted().map(id => {
    home = catalog.homes[id]
    row: List<Text> = [id, home.language, "rules v{catalog.segments[home.segment].version}"]
    row
  })

  unicode.format_table(rows, [:left, :left, :left])
}
