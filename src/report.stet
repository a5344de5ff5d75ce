// The text that the commands print.
import printf
import unicode
import ./analysis
import ./catalog { Catalog }
import ./language { Language }
import ./rules { Rules }
import ./search { Answer }

fn term_list(terms: [Text]) -> Text {
  if terms.is_empty() { "(ignored)" } else { terms.join(" ") }
}

pub fn terms(rules: Rules, language: Language, text: Str) -> Text {
  lines =
    analysis.original_words(text).map(word => "{word}: {term_list(rules.terms(language, word))}\n")
  lines.join("")
}

pub fn documents(catalog: Catalog) -> Text {
  rows = catalog.homes.keys().sorted().map(id => {
    home = catalog.homes[id]
    row: List<Text> = [id, home.language, "rules v{catalog.segments[home.segment].version}"]
    row
  })

  unicode.format_table(rows, [])
}

pub fn results(answer: Answer) -> Text {
  var rows = List<List<Text>>()
  for (hit, document) in answer.best {
    title = printf.replace_control_chars(document.title)
    rows.push([hit.score.to_fixed(3), hit.id, document.language, "rules v{hit.version}", title])
  }

  shown = if rows.size < answer.total { "{rows.size.with_commas()} of " } else { "" }
  "{unicode.format_table(rows, [:right])}{shown}{answer.total.with_noun("result")}\n"
}

pub fn readings(answer: Answer) -> Text {
  var rows = List<List<Text>>()
  for (version, language) in answer.readings.keys().sorted() {
    var row: List<Text> = ["rules v{version}", language]
    for at, word_terms in answer.readings[(version, language)] {
      row.push("{answer.words[at]}: {term_list(word_terms)}")
    }

    rows.push(row)
  }

  unicode.format_table(rows, [])
}
