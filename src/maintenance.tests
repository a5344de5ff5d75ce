// Runs generated histories on a store, and on a model that has no index, segments or catalog.
import system { FakeDisk }
import ./backlog { Backlog }
import ./clause
import ./document { Document }
import ./passage { Passage }
import ./ranking { Hit, Need }
import ./rules { Rules, Version }
import ./samples {
  SampleDocument, SampleLanguage, SampleRule, SampleWord, plain_terms, rules_of, text_of,
}
import ./search { Query }
import ./verification

with Fs, Disk, FileInfo, FileControl = FakeDisk.new()

type Name = a | b | c | d | e

type Event =
  | add(List<(Name, SampleDocument)>)
  | remove(Name)
  | publish(List<SampleRule>)
  | step
  | merge

type Model { documents: Map<DocumentId, Document> = Map(), versions: List<Rules> }

fn apply(event: Event, edit opened: Store, edit model: Model) {
  match event {
    :add(given) => {
      documents = given.map(((name, sample)) => sample.named(name.name))
      version = opened.catalog.version
      opened.seal(segment.build(documents, opened.rules(version), version))
      for document in documents { model.documents[document.id] = document }
    }
    :remove(name) =>
      expect opened.remove(name.name) == (model.documents.swap_remove(name.name) is not none)
    :publish(lines) => {
      opened.publish(rules_of(lines))
      model.versions.push(rules_of(lines))
    }
    :step => _ = take_step(edit opened, 1)
    :merge => _ = merge_once(edit opened)
  }
}

// The model takes the store's word for this, and then holds the store to it.
fn version_of(opened: Store, id: DocumentId) -> Version {
  opened.catalog.segments[opened.catalog.homes[id].segment].version
}

// How often a document has a query's word, or none if its rules ignore that word.
fn frequency(document: Document, rules: Rules, word: Str) -> Int? {
  terms = plain_terms(document, rules)
  rules.terms(document.language, word).map(wanted => terms.count(term => term == wanted)).min()
}

// The same for a phrase. The terms are written out between spaces, and searched as text.
fn phrase_frequency(document: Document, rules: Rules, words: [Text]) -> Int? {
  texts: List<Text> = [words.join(" "), document.title, document.text]
  spelled = texts.map(
    text => text.words().list().flat_map(word => rules.terms(document.language, word)).join(" ")
  )
  if spelled[0].is_empty() { return none }

  whole = " {spelled[1]} | {spelled[2]} "
  List.filled_by(whole.size, at => Int(whole.bytes[at..].starts_with(" {spelled[0]} "))).sum()
}

// A document as the rules that it's read by see it.
data Seen { document: Document, version: Version, length: Int, frequencies: List<Int?> }

// The textbook's formula, with k1 = 1.2 and b = 0.75.
fn bm25(seen: Seen, peers: [Seen]) -> F64 {
  average_length = F64(peers.sum(peer => peer.length)) / F64(peers.size)
  var score = 0.0
  for at, count in seen.frequencies {
    f = F64(count else continue)
    having = F64(peers.count(peer => peer.frequencies[at] is some(n) and n > 0))
    idf = ((F64(peers.size) + 1.0) / (having + 0.5)).ln()
    score += idf * f * 2.2 / (f + 1.2 * (0.25 + 0.75 * F64(seen.length) / average_length))
  }

  score
}

fn expected_hits(opened: Store, model: Model, query: Query) -> Map<DocumentId, Hit> {
  everything = model.documents.map((id, document) => {
    version = version_of(opened, id)
    rules = model.versions[version - 1]
    frequencies = query.clauses.map(wanted => match wanted {
      :word(word) => frequency(document, rules, word)
      :phrase(words) => phrase_frequency(document, rules, words)
    })

    Seen { document, version, length: plain_terms(document, rules).size, frequencies }
  })

  var hits = Map<DocumentId, Hit>()
  for language, peers in everything.group_by(seen => seen.document.language) {
    if query.language is some(wanted) and wanted != language { continue }

    for seen in peers {
      outcomes = seen.frequencies.filter_map(count => count.map(n => n > 0))
      if outcomes.has(true) and (query.need is :any_clause or not outcomes.has(false)) {
        id = seen.document.id
        hits[id] = Hit { id, version: seen.version, score: bm25(seen, peers) }
      }
    }
  }

  hits
}

fn check_answer(opened: Store, model: Model, query: Query) {
  expected = expected_hits(opened, model, query)
  answer = search.run(opened, query)
  expect answer.total == expected.size
  expect answer.best.map(((hit, _)) => hit.id).sorted() == expected.keys().sorted()
  for at, (hit, document) in answer.best {
    expect (document, hit.version) == (model.documents[hit.id], expected[hit.id].version)
    expect (hit.score - expected[hit.id].score).abs() < 1e-12  // The formulas round differently.
    expect answer.passages[at]
      == Passage.of(document, model.versions[hit.version - 1], query.clauses)
  }

  for at in 1..answer.best.size {
    (above, below) = (answer.best[at - 1].0, answer.best[at].0)
    gap = (above.score - below.score) / above.score
    expect if gap.abs() < 1e-12 { above.id < below.id } else { gap > 0.0 }
  }
}

fn reads_differently(document: Document, before: Rules, after: Rules) -> Bool {
  "{document.title} {document.text}".words()
    .any(word => before.terms(document.language, word) != after.terms(document.language, word))
}

fn check_agrees(opened: Store, model: Model, queries: [Query]) {
  expect opened.documents(opened.catalog.homes.keys()) == model.documents
  expect verification.verify(opened) succeeds

  for query in queries { check_answer(opened, model, query) }

  latest = model.versions[model.versions.size - 1]
  affected = model.documents.filter(
    (id, document) => reads_differently(
      document,
      model.versions[version_of(opened, id) - 1],
      latest,
    )
  )
  expect Backlog.of(opened.catalog).affected.sorted() == affected.keys().sorted()
}

fn query_for(text: Str, need: Need) -> Query {
  Query {
    clauses: clause.parse(text),
    language: none,
    need,
    limit: Name.all.size,
    wants_passages: true,
  }
}

// Each sample word alone, and then the given words together, in all languages and in each.
fn queries_with(words: [SampleWord], need: Need) -> List<Query> {
  texts = SampleWord.all.map(word => text_of([word])) + [text_of(words)]
  queries = texts.map(text => query_for(text, need))

  together = queries[queries.size - 1]
  queries + SampleLanguage.all.map(language => Query { ..together, language: language.tag })
}

fn results(folder: Path, query: Query) -> (List<(DocumentId, F64)>, List<Passage?>) {
  answer = store.view(folder, opened => search.run(opened, query))
  (answer.best.map(((hit, _)) => (hit.id, hit.score)), answer.passages)
}

// Every history starts with documents that a rule change has just overtaken.
data History {
  first_rules: List<SampleRule>,
  documents: [SampleDocument; 4],
  second_rules: List<SampleRule>,
  events: List<Event>,
}

// The given words and each first document's opening as phrases: alone, and then beside each other
// and unquoted words.
fn History.phrase_queries(self, words: [SampleWord], need: Need) -> List<Query> {
  openings = @documents.map(
    sample => "\"{sample.title?.text else ""} {text_of(sample.words.first_items(2))}\""
  )
  given = "\"{text_of(words)}\""
  texts = openings + [given, "{openings[0]} {text_of(words)} {given}"]
  texts.map(text => query_for(text, need))
}

fn History.play<E>(self, after_each: fn(Model) fails E) -> Model {
  var model = Model { versions: [rules_of(@first_rules)] }
  store.create("s", rules_of(@first_rules))
  opening: List<Event> = [
    :add(List.filled_by(4, at => (Name.all[at], @documents[at]))),
    :publish(@second_rules),
  ]
  for event in opening + @events {
    store.change("s", (edit opened) => apply(event, edit opened, edit model))
    after_each(model)
  }

  model
}

test "at every point, each document is found once, and scored by the rules that its result names" (
  history: History,
  words: [SampleWord; 2],
  need: Need,
) {
  queries = queries_with(words, need) + history.phrase_queries(words, need)
  _ = history.play(model => store.view("s", opened => check_agrees(opened, model, queries)))
}

test "after the reported work, the index answers exactly as a fresh one" (
  history: History,
  words: [SampleWord; 2],
  need: Need,
) {
  model = history.play(_ => {})
  reported = store.view("s", opened => Backlog.of(opened.catalog))
  var reindexed = List<DocumentId>()
  for _ in 0..reported.affected.size + reported.stale.size {
    step = store.change("s", (edit opened) => take_step(edit opened, 2))
    if step is some(:reindex(ids)) { reindexed.extend(ids) }
  }

  expect reindexed.sorted() == reported.affected.sorted()
  expect store.view(
    "s",
    opened => model.documents.all((id, _) => version_of(opened, id) == model.versions.size),
  )

  latest = model.versions[model.versions.size - 1]
  store.create("fresh", latest)
  store.change(
    "fresh",
    (edit opened) => opened.seal(segment.build(model.documents.values(), latest, 1)),
  )
  for query in queries_with(words, need) + history.phrase_queries(words, need) {
    expect results("s", query) == results("fresh", query)
  }
}
