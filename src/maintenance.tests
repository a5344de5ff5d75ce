// Runs generated histories on a store, and on a model that has no index, segments or catalog.
import system { FakeDisk }
import ./backlog { Backlog }
import ./document { Document }
import ./ranking { Need }
import ./rules { Rules, Version }
import ./samples { SampleDocument, SampleRule, SampleWord, plain_terms, rules_of, text_of }
import ./search { Query }

with Fs, Disk, FileInfo, FileControl = FakeDisk.new()

type Name = a | b | c | d | e

type Event =
  | add(List<(Name, SampleDocument)>)
  | remove(Name)
  | publish(List<SampleRule>)
  | step
  | merge

type Model { documents: Map<DocumentId, Document> = Map(), versions: List<Rules> }

fn apply(event: Event, edit opened: Store, edit model: Model) {
  match event {
    :add(given) => {
      documents = given.map(((name, sample)) => sample.named(name.name))
      version = opened.catalog.version
      opened.seal(segment.build(documents, opened.rules(version), version))
      for document in documents { model.documents[document.id] = document }
    }
    :remove(name) =>
      expect opened.remove(name.name) == (model.documents.swap_remove(name.name) is not none)
    :publish(lines) => {
      opened.publish(rules_of(lines))
      model.versions.push(rules_of(lines))
    }
    :step => _ = take_step(edit opened, 1)
    :merge => _ = merge_once(edit opened)
  }
}

// The model takes the store's word for this, and then holds the store to it.
fn version_of(opened: Store, id: DocumentId) -> Version {
  opened.catalog.segments[opened.catalog.homes[id].segment].version
}

fn is_found(document: Document, tables: Rules, query: Query) -> Bool {
  terms = plain_terms(document, tables)
  outcomes = query.text.words()
    .map(word => tables.terms(document.language, word))
    .filter(wanted => not wanted.is_empty())
    .map(wanted => wanted.all(term => terms.has(term)))
  outcomes.has(true) and (query.need is :any_word or not outcomes.has(false))
}

fn reads_differently(document: Document, before: Rules, after: Rules) -> Bool {
  "{document.title} {document.text}".words()
    .any(word => before.terms(document.language, word) != after.terms(document.language, word))
}

fn check_agrees(opened: Store, model: Model, queries: [Query]) {
  expect opened.documents(opened.catalog.homes.keys()) == model.documents

  for query in queries {
    expected = model.documents
      .filter(
        (id, document) => is_found(document, model.versions[version_of(opened, id) - 1], query)
      )
      .map((id, _) => (id, version_of(opened, id)))
    expect search.run(opened, query).best.map(((hit, _)) => (hit.id, hit.version)).sorted()
      == expected.sorted()
  }

  latest = model.versions[model.versions.size - 1]
  affected = model.documents.filter(
    (id, document) => reads_differently(
      document,
      model.versions[version_of(opened, id) - 1],
      latest,
    )
  )
  expect Backlog.of(opened.catalog).affected.sorted() == affected.keys().sorted()
}

// Each sample word alone, and then the given words together.
fn queries_with(words: [SampleWord], need: Need) -> List<Query> {
  texts = SampleWord.all.map(word => text_of([word])) + [text_of(words)]
  texts.map(text => Query { text, language: none, need, limit: Name.all.size })
}

fn scores(folder: Path, query: Query) -> List<(DocumentId, F64)> {
  store
    .view(folder, opened => search.run(opened, query)).best
    .map(((hit, _)) => (hit.id, hit.score))
}

// Every history starts with documents that a rule change has just overtaken.
data History {
  first_rules: List<SampleRule>,
  documents: [SampleDocument; 4],
  second_rules: List<SampleRule>,
  events: List<Event>,
}

fn History.play<E>(self, after_each: fn(Model) fails E) -> Model {
  var model = Model { versions: [rules_of(@first_rules)] }
  store.create("s", rules_of(@first_rules))
  opening: List<Event> = [
    :add(List.filled_by(4, at => (Name.all[at], @documents[at]))),
    :publish(@second_rules),
  ]
  for event in opening + @events {
    store.change("s", (edit opened) => apply(event, edit opened, edit model))
    after_each(model)
  }

  model
}

test "at every point, each document is found once, by the rules that its result names" (
  history: History,
  words: [SampleWord; 2],
  need: Need,
) {
  queries = queries_with(words, need)
  _ = history.play(model => store.view("s", opened => check_agrees(opened, model, queries)))
}

test "after the reported work, the index answers exactly as a fresh one" (
  history: History,
  words: [SampleWord; 2],
  need: Need,
) {
  model = history.play(_ => {})
  reported = store.view("s", opened => Backlog.of(opened.catalog))
  var reindexed = List<DocumentId>()
  for _ in 0..reported.affected.size + reported.stale.size {
    step = store.change("s", (edit opened) => take_step(edit opened, 2))
    if step is some(:reindex(ids)) { reindexed.extend(ids) }
  }

  expect reindexed.sorted() == reported.affected.sorted()
  expect store.view(
    "s",
    opened => model.documents.all((id, _) => version_of(opened, id) == model.versions.size),
  )

  latest = model.versions[model.versions.size - 1]
  store.create("fresh", latest)
  store.change(
    "fresh",
    (edit opened) => opened.seal(segment.build(model.documents.values(), latest, 1)),
  )
  for query in queries_with(words, need) { expect scores("s", query) == scores("fresh", query) }
}
