// Finds phrases in a document's own text, since a segment doesn't store where each term comes.
import ./analysis
import ./clause { Clause, Reading }
import ./document { Document }
import ./language { Language }
import ./ranking { Match }
import ./rules { Rules }

// Returns each place in `terms` where the phrase starts, overlaps included.
pub fn starts(phrase: [Text], terms: [Text]) -> List<Size> {
  var places = List<Size>()
  for at in 0..terms.size {
    if terms[at..].starts_with(phrase) { places.push(at) }
  }

  places
}

// Whether the clause is a phrase, and the document has all of its terms somewhere.
pub fn is_possible(wanted: Clause, count: Int?) -> Bool {
  wanted is :phrase(_) and count is some(n) and n > 0
}

// `loose` counts each phrase as if its terms could come in any order.
pub fn recount(
  loose: Match,
  document: Document,
  tables: Rules,
  clauses: [Clause],
  reading: Reading,
) -> Match {
  title = terms_in(document.title, tables, document.language)
  text = terms_in(document.text, tables, document.language)
  List.filled_by(loose.size, at => if is_possible(clauses[at], loose[at]) {
    starts(reading[at], title).size + starts(reading[at], text).size
  } else {
    loose[at]
  })
}

fn terms_in(text: Str, tables: Rules, language: Language) -> List<Text> {
  analysis.original_words(text).flat_map(word => tables.terms(language, word))
}
