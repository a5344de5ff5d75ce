// The store's folder:
//
//   catalog      replaced whole by each change, which takes effect at that moment
//   rules/N      each published rule file
//   segments/N   the sealed segments
//   queue/       only there to be locked
//
// Other files are saved before the catalog that names them, and removed only after one that
// doesn't. So a crash leaves at worst some files that nothing names.
import file_changes
import file_trees
import io
import ./block { Damaged }
import ./catalog { Catalog }
import ./document { Document, DocumentId }
import ./review { Review }
import ./rules { InvalidRule, Rules, Version }
import ./segment { Segment, SegmentNumber }
import ./segment_file { SegmentFile }

pub table FolderProblem | message: Str {
  not_a_store           | "there's no store in that folder"
  not_empty             | "a new store needs an empty folder"
}

pub type Store { folder: Path, pub readonly catalog: Catalog }

pub fn create(folder: Path, first_rules: Rules) {
  io.make_folders(folder)
  _writing = io.lock("{folder}/")
  if not is_unused(folder) { fail FolderProblem.not_empty }

  for name in subfolders { io.make_folders("{folder}/{name}") }
  store = Store { folder, catalog: Catalog() }
  store.save_rules(1, first_rules)
  store.save_catalog()
}

const subfolders: List<Text> = ["queue", "rules", "segments"]

// Whether the folder has nothing but what an interrupted `create` leaves.
fn is_unused(folder: Path) -> Bool {
  io.walk(folder, below => subfolders.has(below)).all(entry => {
    subfolders.has(entry.name)
      or entry.name == "rules/1"
      or file_trees.is_unfinished(entry.name.trim_prefix("rules/"))
  })
}

// Runs `work` on the store as it is now. Changes go on meanwhile, but `work` doesn't see them, and
// they remove no file that it may need.
pub fn view<R: Owned, E>(folder: Path, work: fn(Store) -> R fails E) -> R {
  check_exists(folder)
  _reading = io.lock("{folder}/segments/", shared: true)
  work(load(folder))
}

// Runs `work` with no other writer, and saves all that it did, or nothing if it fails.
pub fn change<R, E>(folder: Path, work: fn(edit Store) -> R fails E) -> R {
  claim before io.remove(_, _) { Store.save_catalog returned _ }

  check_exists(folder)
  _writing = wait_for_turn(folder)
  var store = load(folder)
  outcome = work(edit store)
  store.catalog.drop_vacant_segments()
  store.save_catalog()

  // The change has been made, so it mustn't be reported as failed. The next one tries this again.
  store.remove_unused_files() catch e { Log.line("sift: couldn't remove unused files: {e}") }

  outcome
}

// Whoever is next holds the queue while it waits. Without that, a reindex would take the lock back
// after each step, before a waiting writer had noticed that it was free.
fn wait_for_turn(folder: Path) -> io.Lock {
  _next_in_line = io.lock("{folder}/queue/")
  io.lock("{folder}/")
}

fn check_exists(folder: Path) {
  if not io.exists("{folder}/catalog") { fail FolderProblem.not_a_store }
}

fn load(folder: Path) -> Store {
  path: Path = "{folder}/catalog"
  Store { folder, catalog: block.decode<Catalog>(io.read(path), path.display()) }
}

fn Store.save_catalog(self) { io.save("{@folder}/catalog", block.encode(@catalog)) }

// Does nothing while there's a reader, which may be using an earlier catalog.
fn Store.remove_unused_files(self) {
  // No current document's segment is ever removed.
  claim before Store.remove_segment_file(_, number) {
    every _, home in @catalog.homes { home.segment != number }
  }

  _alone = io.lock("{@folder}/segments/", 0s) catch io.Error { reason: :busy, .. } { return }

  _ = file_changes.remove_temps("{@folder}/segments")
  for name in io.list_names("{@folder}/segments") {
    number = SegmentNumber.of(name.to_int() else continue) else continue
    if not @catalog.segments.has(number) { @remove_segment_file(number) }
  }
}

fn Store.remove_segment_file(self, number: SegmentNumber) { io.remove(@segment_path(number)) }

fn Store.segment_path(self, number: SegmentNumber) -> Path { "{@folder}/segments/{number}" }

fn Store.rules_path(self, version: Version) -> Path { "{@folder}/rules/{version}" }

fn Store.save_rules(self, version: Version, published: Rules) {
  io.save(@rules_path(version), block.encode(published.source))
}

pub fn Store.rules(self, version: Version) -> Rules {
  path = @rules_path(version)
  source = block.decode<Text>(io.read(path), path.display())
  rules.parse(source) catch InvalidRule { .. } { fail Damaged { file: path.display() } }
}

pub fn Store.open_segment(self, number: SegmentNumber) -> SegmentFile {
  segment_file.open(@segment_path(number), number)
}

// Returns the current copy of each of these documents.
pub fn Store.documents(self, ids: [DocumentId]) -> Map<DocumentId, Document> {
  require ids.all(id => @catalog.homes.has(id))

  var found = Map<DocumentId, Document>()
  for number, group in ids.group_by(id => @catalog.homes[id].segment) {
    slots = group.map(id => @catalog.homes[id].slot)
    for at, document in take @open_segment(number).documents(slots) {
      if document.id != group[at] { fail Damaged { file: @segment_path(number).display() } }
      found[group[at]] = document
    }
  }

  found
}

pub fn Store.examine(self, draft: Rules) -> Map<SegmentNumber, Review> {
  Map.of(
    @catalog.segments.keys(),
    number => (number, review.examine(@open_segment(number).vocabulary(), draft)),
  )
}

// Makes these the latest rules. It marks the documents that they affect, but reindexes nothing.
pub fn Store.publish(edit self, draft: Rules) {
  @catalog.publish(@examine(draft))
  @save_rules(@catalog.version, draft)
}

// Saves the segment, and makes it the home of its documents.
pub fn Store.seal(edit self, built: Segment) {
  claim before Catalog.admit(_, _) { io.save returned _ }
  claim every id, _ in old @catalog.homes { @catalog.homes.has(id) }

  number = @catalog.next_segment
  io.save(@segment_path(number), segment_file.encode(built, number))
  @catalog.admit(built)
}

// Returns false if there's no such document.
pub fn Store.remove(edit self, id: DocumentId) -> Bool { @catalog.remove(id) }
