// The sift command: reads its arguments and input files, and prints the answer.
import cli
import io
import system
import ./backlog { Backlog, BatchSize }
import ./clause { Clause, UnclosedPhrase }
import ./contents { Contents }
import ./damage { Damaged }
import ./document { Document, DocumentId }
import ./language { Language }
import ./maintenance
import ./preview { Preview }
import ./report
import ./rules { InvalidRule, Rules, Version }
import ./search
import ./segment
import ./store { FolderProblem, Store, Writer, files_hold }
import ./store_folder { Replaced, StoreFolder }
import ./verification { Inconsistent }

// Whatever the command, the catalog that it saves is right about the files, if any that it loaded
// was.
claim before store.save_catalog(_, saved) inside store.create, Writer.change {
  every contents: Contents {
    if files_hold(contents)
        and (every store.load_catalog(_) returned loaded { contents.fits(loaded) }) {
      contents.fits(saved)
    }
  }
}

// The cleanup goes by the catalog that's on the disk, and never by one that has yet to be saved.
claim before store.remove_unused_files(_, cleaned) inside Writer.change {
  (last store.save_catalog(_, saved) returned _ and identical(saved, cleaned))
    or (store.save_catalog never called
      and any store.load_catalog(_) returned loaded { identical(loaded, cleaned) })
}

// Only a version that's already in a store is let off the checks on a new rule file.
claim never uses rules.parse_saved except [Store.rules]

claim never uses StoreFolder.save except [store.save_catalog, store.save_rules, store.save_segment]
claim never uses StoreFolder.remove except [store.remove_segment_file, store.remove_if_unfinished]
claim never uses store.remove_segment_file except [store.remove_unused_files]

// No file is saved or removed by its path, which may have come to lead to another store.
claim never uses files except [
  files.read,
  io.make_folders,
  io.Folder.open_to_edit,
  io.Folder.lock,
  io.Folder.make_folders,
  io.Folder.sync,
  StoreFolder.save,
  StoreFolder.remove,
]

// A multilingual search store that stays searchable while its word rules change.
type Command =
  | init(store: cli.File, rules: cli.File)  // make a store, with its first rules
  | add(store: cli.File, file: cli.FileOrDash)  // add or replace documents, from JSON lines
  | remove(store: cli.File, ids: Ids)  // remove documents
  | show(store: cli.File, id: DocumentId)  // print a document as JSON
  | list(store: cli.File)  // list the documents
  | search(store: cli.File, words: Words, SearchOptions)  // find words, and "phrases in quotes"
  | preview(store: cli.File, rules: cli.File)  // show what a rule file would change
  | publish(store: cli.File, rules: cli.File)  // start a new rule version
  | reindex(store: cli.File, ReindexOptions)  // catch up with the latest rules, a step at a time
  | status(store: cli.File)  // report the segments and the work that's left
  | compact(store: cli.File)  // merge small segments, and drop superseded copies
  | verify(store: cli.File)  // compare every segment with a fresh index of its documents
  | rules(store: cli.File, version: Version?)  // print the latest rule file, or an earlier one
  | terms(rules: cli.File, language: Text, words: Words)  // try a rule file on some words

data SearchOptions {
  language: Text?,   // search only this language
  any: Bool,         // find documents that have any of the words
  limit: Size = 10,  // how many results to print
  explain: Bool,     // show how each rule version reads the words
  passages: Bool,    // show a piece of each result's text
}

data ReindexOptions {
  batch: BatchSize = 1000,  // the most documents to reindex in one step
  steps: Size?,             // stop after this many steps
}

type Ids = List<DocumentId> where it.size > 0
type Words = List<Text> where it.size > 0

Command is cli.Cli
ReindexOptions is cli.Cli
SearchOptions is cli.Cli { language as "--language TAG" }

// A request that can't be carried out as it stands.
type Refusal { message: Text }

fn run(command: Command) -> Text {
  match command {
    :init(folder, file) => {
      store.create(folder.path(), read_rules(file))
      "made a store with rules v1\n"
    }
    :add(folder, file) => add(folder.path(), file)
    :remove(folder, ids) => remove(folder.path(), Set.of(ids))
    :show(folder, id) => show(folder.path(), id)
    :list(folder) => store.view(folder.path(), opened => report.documents(opened.catalog))
    :search(folder, words, options) => find(folder.path(), words.join(" "), options)
    :preview(folder, file) => {
      draft = read_rules(file)
      report.preview(store.view(folder.path(), opened => Preview.of(opened, draft)))
    }
    :publish(folder, file) => publish(folder.path(), read_rules(file))
    :reindex(folder, options) => reindex(folder.path(), options)
    :status(folder) => store.view(folder.path(), opened => report.status(opened.catalog))
    :compact(folder) => compact(folder.path())
    :verify(folder) => {
      store.view(folder.path(), opened => verification.verify(opened))
      "every segment matches a fresh index of its documents\n"
    }
    :rules(folder, version) => show_rules(folder.path(), version)
    :terms(file, tag, words) => report.terms(read_rules(file), parse_language(tag), words.join(" "))
  }
}

fn add(folder: Path, file: cli.FileOrDash) -> Text {
  var input = io.reader_or_stdin(file.path())
  store.change(folder, (edit opened) => {
    count = add_lines(edit opened, edit input, file)
    "indexed {count.with_noun("document")} with rules v{opened.catalog.version}\n"
  })
}

// Only one segment's documents are in memory at a time. Returns how many there were in all.
fn add_lines(edit opened: Store, edit input: io.Reader, file: cli.FileOrDash) -> Int {
  claim every contents: Contents {
    if succeeds and files_hold(contents) and contents.fits(old opened.catalog) {
      contents.fits(opened.catalog)
    }
  }

  version = opened.catalog.version
  latest = opened.rules(version)
  var batch = List<Document>(), line_number = 0, count = 0
  while input.read_line() is some(line) {
    line_number += 1
    if line.trim().is_empty() { continue }

    parsed = Document.from_json(line) catch e {
      fail Refusal { message: "{file.text()}:{line_number}: {e.reason}" }
    }

    batch.push(parsed)
    count += 1
    if batch.size == segment.capacity {
      opened.seal(segment.build(replace(edit batch, []), latest, version))
    }
  }

  if not batch.is_empty() { opened.seal(segment.build(batch, latest, version)) }
  count
}

fn remove(folder: Path, ids: Set<DocumentId>) -> Text {
  store.change(folder, (edit opened) => remove_all(edit opened, ids))
  "removed {ids.size.with_noun("document")}\n"
}

fn remove_all(edit opened: Store, ids: Set<DocumentId>) {
  claim every contents: Contents {
    if contents.fits(old opened.catalog) { contents.fits(opened.catalog) }
  }

  for id in ids {
    if not opened.remove(id) { fail no_such_document(id) }
  }
}

fn show(folder: Path, id: DocumentId) -> Text {
  store.view(folder, opened => {
    if not opened.catalog.homes.has(id) { fail no_such_document(id) }
    "{opened.documents([id])[id].to_json()}\n"
  })
}

fn find(folder: Path, text: Str, options: SearchOptions) -> Text {
  query = search.Query {
    clauses: parse_clauses(text),
    language: options.language.map(tag => parse_language(tag)),
    need: if options.any { :any_clause } else { :every_clause },
    limit: options.limit,
    wants_passages: options.passages,
  }

  answer = store.view(folder, opened => search.run(opened, query))
  if options.explain {
    report.readings(query.clauses, answer) + report.results(answer)
  } else {
    report.results(answer)
  }
}

// Publishing the same rules again does nothing, so it's safe to retry.
fn publish(folder: Path, draft: Rules) -> Text {
  store.change(folder, (edit opened) => {
    is_new = not draft.is_same_as(opened.rules(opened.catalog.version))
    if is_new { opened.publish(draft) }

    outcome = if is_new { "published" } else { "no change from" }
    "{outcome} rules v{opened.catalog.version}\n{report.remaining(Backlog.of(opened.catalog))}"
  })
}

// Each step is a change of its own, so other commands can run in between, and a stop loses little.
fn reindex(folder: Path, options: ReindexOptions) -> Text {
  var writer = Writer.open(folder), steps_taken = 0
  while options.steps != steps_taken {
    step = writer.change((edit opened) => maintenance.take_step(edit opened, options.batch))
    io.write_stdout(report.step(step else break))
    steps_taken += 1
  }

  writer.view(opened => report.remaining(Backlog.of(opened.catalog)))
}

fn compact(folder: Path) -> Text {
  var writer = Writer.open(folder)
  while writer.change((edit opened) => maintenance.merge_once(edit opened)) {}

  count = writer.view(opened => opened.catalog.segments.size)
  "the store has {count.with_noun("segment")}\n"
}

fn show_rules(folder: Path, wanted: Version?) -> Text {
  store.view(folder, opened => {
    version = wanted else opened.catalog.version
    if version > opened.catalog.version {
      fail Refusal { message: "there are no rules v{version}" }
    }

    opened.rules(version).file.source
  })
}

fn no_such_document(id: DocumentId) -> Refusal {
  Refusal { message: "there's no document \"{id}\"" }
}

fn read_rules(file: cli.File) -> Rules {
  rules.parse(io.read_text(file.path())) catch InvalidRule { line_number, mistake } {
    fail Refusal { message: "{file.text()}:{line_number}: {mistake.message}" }
  }
}

fn parse_clauses(text: Str) -> List<Clause> {
  clause.parse(text) catch UnclosedPhrase {} {
    fail Refusal { message: "a phrase needs a closing quote at the end of its last word" }
  }
}

fn parse_language(tag: Str) -> Language {
  language.parse(tag) else fail Refusal { message: "\"{tag}\" isn't a language tag" }
}

fn report_error(exit_code: u8, message: Str) -> u8 {
  io.report(exit_code, "sift: {system.unquoted_line(message)}")
}

pub fn main() -> u8 {
  command = cli.read<Command>("sift") catch e { return cli.report(e) }
  output = run(command) catch failure {
    return match failure {
      Refusal(refusal) => report_error(1, refusal.message)
      FolderProblem(problem) => report_error(1, problem.message)
      io.Error(e) => report_error(3, "{e}")
      Replaced(_) => report_error(3, "the store was replaced while this command ran")
      Inconsistent(found) => report_error(4, "segment {found.segment} {found.fault.message}")
      Damaged(damaged) => report_error(4, "{damaged.file} {damaged.kind.message}")
    }
  }

  io.with_stdout(print => print(output)) catch e { return report_error(3, "output was lost: {e}") }

  0
}
