// The text that the commands print.
import printf
import unicode
import ./analysis
import ./backlog { Backlog, Step }
import ./catalog { Catalog }
import ./clause { Clause }
import ./language { Language }
import ./passage { Passage }
import ./preview { Preview }
import ./rules { Rules }
import ./search { Answer }

const widest_column = 80

// A row with a longer cell is laid out alone, or every other row would be padded to its width.
fn in_columns(rows: [List<Text>], alignments: [unicode.Align]) -> Text {
  aligned = unicode.format_table(rows.filter(row => fits_columns(row)), alignments)
  var lines = aligned.split('\n'), output = ""
  for row in rows {
    if fits_columns(row) {
      line = lines.next() else panic("a table has a line for each row")
      output.add("{line}\n")
    } else {
      output.add(unicode.format_table([row], alignments))
    }
  }

  output
}

// Nothing is padded to the width of a last cell, such as a title.
fn fits_columns(row: [Text]) -> Bool {
  row[..row.size - 1].all(cell => cell.char_count() <= widest_column)
}

fn term_list(terms: [Text]) -> Text {
  if terms.is_empty() { "(ignored)" } else { terms.join(" ") }
}

pub fn terms(rules: Rules, language: Language, text: Str) -> Text {
  lines =
    analysis.original_words(text).map(word => "{word}: {term_list(rules.terms(language, word))}\n")
  lines.join("")
}

pub fn documents(catalog: Catalog) -> Text {
  rows = catalog.homes.keys().sorted().map(id => {
    home = catalog.homes[id]
    row: List<Text> = [id, home.language, "rules v{catalog.segments[home.segment].version}"]
    row
  })

  in_columns(rows, [])
}

pub fn results(answer: Answer) -> Text {
  var rows = List<List<Text>>()
  for (hit, document) in answer.best {
    title = printf.replace_control_chars(document.title)
    rows.push([hit.score.to_fixed(3), hit.id, document.language, "rules v{hit.version}", title])
  }

  listing = in_columns(rows, [:right])
  var output = ""
  for at, line in listing.lines() {
    output.add("{line}\n")
    if answer.passages[at] is some(piece) { output.add("  {passage_text(piece)}\n") }
  }

  shown = if rows.size < answer.total { "{rows.size.with_commas()} of " } else { "" }
  "{output}{shown}{answer.total.with_noun("result")}\n"
}

pub fn passage_text(piece: Passage) -> Text {
  var words =
    piece.words.map(word => if word.is_marked { "[{word.spelling}]" } else { word.spelling })
  if piece.omits_start { words.insert(0, "…") }
  if piece.omits_end { words.push("…") }
  printf.replace_control_chars(words.join(" "))
}

pub fn readings(clauses: [Clause], answer: Answer) -> Text {
  var rows = List<List<Text>>()
  for (version, language) in answer.readings.keys().sorted() {
    var row: List<Text> = ["rules v{version}", language]
    for at, clause_terms in answer.readings[(version, language)] {
      row.push("{clauses[at].spelling()}: {term_list(clause_terms)}")
    }

    rows.push(row)
  }

  in_columns(rows, [])
}

pub fn remaining(backlog: Backlog) -> Text {
  // A segment may still be stale when no document is left to reindex.
  claim result.starts_with("nothing left") == backlog.stale.is_empty()

  if backlog.stale.is_empty() { return "nothing left to do: every segment is current\n" }

  affected = backlog.affected.size.with_noun("document")
  "left to do: {affected} to reindex, {backlog.stale.size.with_noun("stale segment")} to clear\n"
}

pub fn status(catalog: Catalog) -> Text {
  var rows = List<List<Text>>()
  rows.push(["segment", "state", "built with", "read by", "documents", "affected", "superseded"])

  residents = catalog.current_slots()
  for number, entry in catalog.segments {
    slots = residents[number]
    rows.push([
      "{number}",
      if entry.version == catalog.version { "current" } else { "stale" },
      "v{entry.built_with}",
      "v{entry.version}",
      slots.size.with_commas(),
      slots.count(slot => entry.affected.has(slot)).with_commas(),
      (entry.slots - slots.size).with_commas(),
    ])
  }

  heading = "rules v{catalog.version}, {catalog.homes.size.with_noun("document")}\n"
  segments = in_columns(rows, [:left, :left, :left, :left, :right, :right, :right])
  heading + segments + remaining(Backlog.of(catalog))
}

// The words that are in the most documents come first.
pub fn preview(take outcome: Preview) -> Text {
  Preview { documents_by_change, backlog } = take outcome
  var changes = documents_by_change.into_list()
  changes.sort_by(((change, count)) => (-count, change.language[..], change.spelling[..]))

  // This can be hundreds of megabytes, so each change is dropped as its row is made.
  var rows = List<List<Text>>()
  for (change, count) in take changes {
    effect = "{term_list(change.before.list())} -> {term_list(change.after.list())}"
    spelling = printf.replace_control_chars(change.spelling)
    rows.push([change.language, spelling, effect, count.with_noun("document")])
  }

  var output = in_columns(rows, [])
  output.add("if this were published, {remaining(backlog)}")
  output
}

pub fn step(done: Step) -> Text {
  match done {
    :reindex(ids) => "reindexed {ids.size.with_noun("document")}\n"
    :repack(numbers) =>
      numbers.map(number => "repacked the unaffected documents of segment {number}\n").join("")
  }
}
