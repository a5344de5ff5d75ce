// What the tests in this folder share. They run the real main on a simulated machine.
import io
import server/scenarios { CommandResult, read_file_bytes, run_command, write_file }
import /src/document { Document, DocumentId }
import /src/main

pub const first_rules = "[en]\nignore the\nending s\n[es]\nignore la\n"

pub const second_rules = "{first_rules}[en]\nending ies = y\nsplit childcare = child care\n"

pub const guidance = """
  \{"id":"rent","language":"en","title":"Rent help","text":"The forms for families"}
  \{"id":"care","language":"en","title":"Childcare","text":"One form for a family"}
  \{"id":"renta","language":"es","title":"Ayuda","text":"La renta"}
  """

pub const food = `{"id":"food","language":"en","title":"Food help","text":"No forms"}`

pub const footnote_rules = "[en]\nbreak ™ ¹\nending s\n"

pub const footnoted_guidance = """
  \{"id":"snap","language":"en","title":"Food","text":"SNAP™ benefits¹"}
  \{"id":"rent help","language":"en","title":"Rent","text":"Up to $500² for an apartment"}
  """

pub const yoruba_rules = "[yo]\nreplace ẹ = e\nreplace ọ = o\nreplace ṣ = s\nignore wọ́n\n"

pub const yoruba_job = `{"id":"job","language":"yo","text":"Wọ́n ń wá iṣẹ́"}`

pub fn with_files(scene: fn()) {
  files: List<(Str, [u8])> = [
    ("v1", first_rules),
    ("v2", second_rules),
    ("guidance", guidance),
    ("food", food),
    ("bad", "[en]\nstrip s\n"),
  ]
  scenarios.run(main.main, autostart: false, files: files, scene)
}

// The store s has `guidance` in its first segment, and `food` in its second.
pub fn with_store(scene: fn()) {
  with_files(() => {
    for command in ["init s v1", "add s guidance", "add s food"] { _ = sift(command) }
    scene()
  })
}

// The store s has these rules, and these documents in one segment.
pub fn with_store_of(source: Str, documents: Str, scene: fn()) {
  count = documents.lines().size
  with_files(() => {
    write_file("first", source)
    expect sift("init s first") == "made a store with rules v1\n"
    expect sift("add s -", documents) == "indexed {count.with_noun("document")} with rules v1\n"
    scene()
  })
}

// Runs a command that has to succeed, and returns what it printed.
pub fn sift(arguments: Str, input: Str = "") -> Text {
  outcome = run_command(arguments, input: input)
  expect (outcome.exit_code, outcome.stderr) == (0, "")
  outcome.stdout
}

// Returns the ids that a search of s finds, in alphabetical order.
pub fn found(query: Str) -> Text {
  lines = sift("search s {query}").lines().map(line => "{line}")
  lines[..lines.size - 1].map(line => line.words().list()[1]).sorted().join(" ")
}

// Adds an English document that has no title.
pub fn add_text(id: DocumentId, text: Str) {
  _ = sift("add s -", Document { id, language: "en", text }.to_json())
}

pub fn failed(exit_code: u8, message: Str) -> CommandResult {
  CommandResult { exit_code, stderr: "sift: {message}\n" }
}

pub fn refused(message: Str) -> CommandResult { failed(1, message) }

pub fn not_found(file: Str) -> CommandResult { failed(3, "\"{file}\": no such file or folder") }

pub fn stored_bytes(file: Str) -> List<u8> {
  read_file_bytes(file) else panic("the store has this file")
}

pub fn on_disk<R>(work: fn() -> R fails io.Error) -> R {
  scenarios.main_host().run_function(() => work() catch e { panic("{e}") })
}

pub fn files_in(folder: Str) -> Map<Text, List<u8>> {
  on_disk(() => {
    found = io.walk("./{folder}", _ => true).filter(entry => entry.stat.kind is :file)
    Map.of(found, entry => (entry.name, io.read(entry.path)))
  })
}

// As `cp -r FROM/. TO` does.
pub fn copy_store(from: Str, to: Str) {
  for name in ["queue", "rules", "segments"] {
    on_disk(() => io.make_folders("./{to}/{name}", durable: false))
  }

  for name, contents in files_in(from) { write_file("{to}/{name}", contents) }
}
