// Stores with a file that's garbled, missing or from another store.
import io
import system
import server/scenarios { CommandResult, run_command, write_file }
import /src/document { Document }
import /src/samples { SampleLanguage, SampleRule, SampleWord, text_of }
import ./helpers {
  add_text, copy_store, failed, first_rules, guidance, not_found, on_disk, refused, sift,
  stored_bytes, with_files, with_store,
}

fn damaged(message: Str) -> CommandResult { failed(4, message) }

fn garbled(file: Str) -> CommandResult { damaged("{file} is damaged") }

fn missing(file: Str) -> CommandResult { damaged("{file} is missing, so the store is damaged") }

test "a damaged file is named" with scenarios {
  (file, command) =
    each(("s/catalog", "list s"), ("s/rules/1", "add s food"), ("s/segments/2", "show s food"))

  with_store(() => {
    var contents = stored_bytes(file)
    contents[10] ^= 1
    write_file(file, contents)
    expect run_command(command) == garbled(file)
  })
}

test "a segment's missing file is damage" with scenarios {
  with_store(() => {
    scenarios.remove_file("s/segments/1")
    expect run_command(each("verify s", "search s forms")) == missing("s/segments/1")
  })
}

test "a command reports a missing file as damage exactly when it would a garbled one"
    with scenarios {
  (lost, files) = each(
    ("s/segments/1", "s/segments/1"),
    ("s/segments/2", "s/segments/2"),
    ("s/rules/1", "s/rules/1"),
    ("s/rules/2", "s/rules/2"),
    ("s/segments", "s/segments/1 s/segments/2 s/segments/3"),
    ("s/rules", "s/rules/1 s/rules/2"),
  )
  command = each(
    "add s food",
    "remove s rent",
    "show s food",
    "list s",
    "search s forms",
    "preview s v1",
    "publish s v1",
    "reindex s",
    "status s",
    "compact s",
    "verify s",
    "rules s",
    "rules s 1",
  )

  with_store(() => {
    add_text("new", "rent")
    _ = sift("publish s v2")
    copy_store("s", "sound")
    for file in files.words() { write_file(file, "garbled") }
    if_garbled = run_command(command)

    copy_store("sound", "s")
    on_disk(() => io.remove_tree(system.any_path(lost)))
    outcome = run_command(command)
    if if_garbled.exit_code == 4 {
      warning = "sift: couldn't remove unused files: \"s/segments\": no such file or folder\n"
      expect CommandResult { ..outcome, stderr: outcome.stderr.trim_prefix(warning) }
        == missing(if_garbled.stderr.words().list()[1])
    } else {
      // With no folder for segments, there's nothing to save one in, or for a reader to lock.
      needs_folder = lost == "s/segments" and command != "remove s rent"
      expect outcome.exit_code == if needs_folder { 3 } else { 0 }
    }
  })
}

test "with no folder for segments, a reader that needs none of them names the folder"
    with scenarios {
  with_store(() => {
    on_disk(() => io.remove_tree("s/segments"))
    expect run_command("list s") == not_found("s/segments")
    expect run_command("show s nothing") == refused(`there's no document "nothing"`)
  })
}

test "a file that's there but can't be read isn't damage" with scenarios {
  file = each("s/segments/1", "s/rules/1")
  with_store(() => {
    scenarios.main_host().edit_disk(disk => disk.denied.push(file))
    expect run_command("verify s").exit_code == 3
  })
}

// Swaps the first segment for that of another store, so that its checksums are right.
fn swap_first_segment(other_rules: Str, other_guidance: Str) {
  write_file("other", other_rules)
  for command in ["init t other", "add t -"] { _ = sift(command, other_guidance) }
  write_file("s/segments/1", stored_bytes("t/segments/1"))
}

test "verify notices a segment from another store, whose checksums are right" with scenarios {
  wrong_documents = "doesn't have the documents that the catalog says"
  (other_rules, other_guidance, problem) = each(
    ("", "{guidance}", "differs from a fresh index of its documents"),
    (
      first_rules,
      guidance.replace("families", "people"),
      "has other affected documents than the catalog says",
    ),
    (first_rules, guidance.replace(`"rent"`, `"other"`), wrong_documents),
    (first_rules, guidance.replace("La renta", "La"), wrong_documents),
    (first_rules, guidance.replace("La renta", "La renta baja"), wrong_documents),
    (first_rules, guidance.replace(`"es"`, `"gl"`).replace("La renta", "renta"), wrong_documents),
    (first_rules, guidance.lines()[..2].join("\n"), wrong_documents),
  )

  with_store(() => {
    _ = sift("publish s v2")
    expect sift("verify s") == "every segment matches a fresh index of its documents\n"

    swap_first_segment(other_rules, other_guidance)
    expect run_command("verify s") == damaged("segment 1 {problem}")
  })
}

test "a segment from another store can't bring a removed document back" with scenarios {
  command = each("compact s", "reindex s", "show s renta")
  other_guidance = each(guidance.replace(`"renta"`, `"rent"`), guidance.lines()[..2].join("\n"))
  with_store(() => {
    _ = sift("remove s rent care")
    if command == "reindex s" { _ = sift("publish s v2") }  // This gives it work to do.
    before = sift("list s")

    swap_first_segment(first_rules, other_guidance)
    expect run_command(command) == garbled("s/segments/1")
    expect sift("list s") == before
  })
}

test "a search reports a segment that has words in a document with none" with scenarios {
  with_files(() => {
    _ = sift("init s v1")
    _ = sift("add s -", guidance.replace("Ayuda", "").replace("La renta", "La"))
    swap_first_segment(first_rules, guidance)
    expect run_command("search s renta") == garbled("s/segments/1")
  })
}

test "a segment that was built by other rules isn't merged" with scenarios {
  with_store(() => {
    swap_first_segment("", guidance)
    expect run_command("compact s")
      == damaged("segment 1 differs from a fresh index of its documents")
  })
}

// A store of one segment, whose rules have changed once.
data SampleStore { rules: [SampleRule; 2], documents: [(SampleLanguage, SampleWord?); 2] }

fn SampleStore.make(self, folder: Str) {
  lines = List.filled_by(@documents.size, at => {
    (language, word) = @documents[at]
    Document { id: "d{at}", language: language.tag, text: word?.text else "" }.to_json()
  })

  for at, rule in @rules { write_file("rules{at}", "# Draft {at}\n{rule.lines}") }
  _ = sift("init {folder} rules0")
  _ = sift("add {folder} -", lines.join("\n"))
  _ = sift("publish {folder} rules1")
}

test "with a file from another store, a command succeeds or reports damage that verify finds" (
  ours: SampleStore,
  theirs: SampleStore,
) with scenarios {
  file = each("segments/1", "rules/1", "rules/2", "catalog")
  with_files(() => {
    ours.make("s")
    theirs.make("t")
    write_file("s/{file}", stored_bytes("t/{file}"))

    is_damaged = run_command("verify s").exit_code == 4
    for command in [
      "search s --any {text_of(SampleWord.all)}",
      "search s --any --passages {SampleWord.all.map(word => "“{word.text}”").join(" ")}",
      "show s d1",
      "preview s v2",
      "remove s d0",
      "reindex s",
      "compact s",
      "status s",
    ] {
      code = run_command(command).exit_code
      expect code == 0 or (is_damaged and code == 4)
    }
  })
}
