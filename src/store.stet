// The store's folder:
//
//   catalog      replaced whole by each change, which takes effect at that moment
//   rules/N      each published rule file
//   segments/N   the sealed segments
//   queue/       only there to be locked
//
// Other files are saved before the catalog that names them, and removed only after one that
// doesn't. So a crash leaves at worst some files that nothing names.
import file_changes
import file_trees
import io
import ./block { Damaged }
import ./catalog { Catalog }
import ./contents { Contents, is_entry_of, review_updates_entry }
import ./document { Document, DocumentId }
import ./review { Review }
import ./rules { InvalidRule, RuleFile, Rules, Version }
import ./segment { Segment, SegmentNumber, Slot }
import ./segment_file { SegmentFile }

pub table FolderProblem | message: Str {
  not_a_store           | "there's no store in that folder"
  not_empty             | "a new store needs an empty folder"
}

pub type Store { folder: Path, pub readonly catalog: Catalog }

// All that's been saved and read so far agrees with `contents`. A proof can't see the disk, so it
// assumes this.
pub spec fn files_hold(contents: Contents) -> Bool {
  segment_file.reads_back(contents)
    and (every Store.save_segment(_, number, sealed) returned _ {
      contents.segments.get(number) == sealed
    })
    and (every Store.save_rules(_, version, saved) returned _ {
      contents.has_rules(version, saved)
    })
    and (every Store.rules(_, version) returned loaded { contents.has_rules(version, loaded) })
}

pub fn create(folder: Path, first_rules: Rules) {
  io.make_folders(folder)
  _writing = io.lock("{folder}/")
  if not is_unused(folder) { fail FolderProblem.not_empty }

  for name in subfolders { io.make_folders("{folder}/{name}") }
  store = Store { folder, catalog: Catalog() }
  store.save_rules(1, first_rules)
  store.save_catalog()
}

const subfolders: List<Text> = ["queue", "rules", "segments"]

// Whether the folder has nothing but what an interrupted `create` leaves.
fn is_unused(folder: Path) -> Bool {
  io.walk(folder, below => subfolders.has(below)).all(entry => match entry.stat.kind {
    :folder => subfolders.has(entry.name)
    :file if entry.name == "rules/1" => is_saved_rules(entry.path)
    :file => file_trees.is_unfinished(entry.name.trim_prefix("rules/"))
    else => false
  })
}

fn is_saved_rules(path: Path) -> Bool {
  _ = read_rule_file(path) catch Damaged { .. } { return false }
  true
}

// Runs `work` on the store as it is now. Changes go on meanwhile, but `work` doesn't see them, and
// they remove no file that it may need.
pub fn view<R: Owned, E>(folder: Path, work: fn(Store) -> R fails E) -> R {
  check_exists(folder)
  _reading = io.lock("{folder}/segments/", shared: true)
  work(load(folder))
}

fn has_readers(folder: Path) -> Bool {
  _alone = io.lock("{folder}/segments/", 0s) catch io.Error { reason: :busy, .. } { return true }
  false
}

// Runs `work` with no other writer, and saves all that it did, or nothing if it fails.
pub fn change<R, E>(folder: Path, work: fn(edit Store) -> R fails E) -> R {
  check_exists(folder)
  _writing = wait_for_turn(folder)
  var store = load(folder)
  store.clean_up()  // What earlier changes left may have filled the disk.

  outcome = work(edit store)
  store.catalog.drop_vacant_segments()
  store.save_catalog()
  store.clean_up()
  outcome
}

// Whoever is next holds the queue while it waits. Without that, a reindex would take the lock back
// after each step, before a waiting writer had noticed that it was free.
fn wait_for_turn(folder: Path) -> io.Lock {
  _next_in_line = io.lock("{folder}/queue/")
  io.lock("{folder}/")
}

fn check_exists(folder: Path) {
  if not io.exists("{folder}/catalog") { fail FolderProblem.not_a_store }
}

fn load(folder: Path) -> Store {
  path: Path = "{folder}/catalog"
  Store { folder, catalog: block.decode<Catalog>(io.read(path), path.display()) }
}

fn Store.save_catalog(self) { io.save("{@folder}/catalog", block.encode(@catalog)) }

// A change that's been made mustn't be reported as failed. The next one tries this again.
fn Store.clean_up(self) {
  @remove_unused_files() catch e { Log.line("sift: couldn't remove unused files: {e}") }
}

// Does nothing while there's a reader, which may be using an earlier catalog. One that starts later
// loads this catalog, so it needn't be kept out.
fn Store.remove_unused_files(self) {
  // No current document's segment is ever removed, and a power cut can't make it current again.
  claim before Store.remove_segment_file(_, number) {
    io.sync returned _ and every _, home in @catalog.homes { home.segment != number }
  }

  if has_readers(@folder) { return }

  _ = file_changes.remove_temps("{@folder}/segments")
  unused = io.list_names("{@folder}/segments")
    .filter_map(name => SegmentNumber.of(try name.to_int()))
    .filter(number => not @catalog.segments.has(number))
  if unused.is_empty() { return }

  io.sync(@folder)  // Whoever saved this catalog may have been killed before it was durable.
  for number in unused { @remove_segment_file(number) }
}

fn Store.remove_segment_file(self, number: SegmentNumber) { io.remove(@segment_path(number)) }

fn Store.segment_path(self, number: SegmentNumber) -> Path { "{@folder}/segments/{number}" }

fn Store.rules_path(self, version: Version) -> Path { "{@folder}/rules/{version}" }

fn Store.save_rules(self, version: Version, published: Rules) {
  io.save(@rules_path(version), block.encode(published.file))
}

pub fn Store.rules(self, version: Version) -> Rules {
  path = @rules_path(version)
  file = read_rule_file(path)
  rules.parse_saved(file) catch InvalidRule { .. } { fail Damaged { file: path.display() } }
}

fn read_rule_file(path: Path) -> RuleFile {
  saved = io.read(path)
  block.decode<RuleFile>(saved, path.display()) catch Damaged { .. } {
    // Earlier builds saved just the text.
    RuleFile { source: block.decode<Text>(saved, path.display()), respells_lists: false }
  }
}

pub fn Store.open_segment(self, number: SegmentNumber) -> SegmentFile {
  segment_file.open(@segment_path(number), number)
}

pub fn Store.damaged_segment(self, number: SegmentNumber) -> Damaged {
  Damaged { file: @segment_path(number).display() }
}

// Reads a whole segment, whose current copies are in `slots`. Its checksums can be right though it
// came from another store, and repacking it would then bring in documents that aren't current.
pub fn Store.read_segment(self, number: SegmentNumber, slots: Set<Slot>) -> Segment {
  claim if succeeds {
    every slot in slots {
      result.documents.get(slot) is some(document)
        and @catalog.homes.get(document.id) is some(home)
        and (home.segment, home.slot) == (number, slot)
    }
  }

  claim every contents: Contents {
    if succeeds and files_hold(contents) { contents.segments.get(number) == result }
  }

  sealed = @open_segment(number).read_all()
  has_its_copies = slots.all(slot => {
    sealed.documents.get(slot) is some(document) and @catalog.is_at(document.id, number, slot)
  })

  if not has_its_copies { fail @damaged_segment(number) }
  sealed
}

// Returns the current copy of each of these documents.
pub fn Store.documents(self, ids: [DocumentId]) -> Map<DocumentId, Document> {
  require ids.all(id => @catalog.homes.has(id))

  claim if succeeds {
    every id: DocumentId {
      result.get(id)?.id == if ids.has(id) { id } else { none }
    }
  }

  claim every contents: Contents {
    if succeeds and files_hold(contents) { contents.are_current(result, @catalog) }
  }

  var found = Map<DocumentId, Document>()
  groups = ids.group_by(id => @catalog.homes[id].segment)
  prove every number, group in groups {
    every id in group { ids.has(id) and @catalog.homes.get(id)?.segment == number }
  }

  for number, group in groups {
    invariant every id, document in found { document.id == id }
    invariant every id: DocumentId {
      found.has(id) == (ids.has(id) and not _rest.has(@catalog.homes[id].segment))
    }

    invariant every contents: Contents {
      if files_hold(contents) { contents.are_current(found, @catalog) }
    }

    @read_documents(number, group, edit found)
  }

  found
}

fn Store.read_documents(
  self,
  number: SegmentNumber,
  ids: [DocumentId],
  edit found: Map<DocumentId, Document>,
) {
  proved require every id in ids { @catalog.homes.get(id)?.segment == number }

  claim if succeeds {
    every id: DocumentId {
      found.get(id)?.id == if ids.has(id) { id } else { (old found).get(id)?.id }
    }
  }

  claim every contents: Contents {
    if files_hold(contents) and contents.are_current(old found, @catalog) {
      contents.are_current(found, @catalog)
    }
  }

  slots = ids.map(id => @catalog.homes[id].slot)
  for at, document in take @open_segment(number).documents(slots) {
    invariant every id: DocumentId {
      found.get(id)?.id == if ids[..at].has(id) { id } else { (old found).get(id)?.id }
    }

    if document.id != ids[at] { fail @damaged_segment(number) }
    found[ids[at]] = document
  }
}

pub fn Store.examine(self, draft: Rules) -> Map<SegmentNumber, Review> {
  claim every contents: Contents {
    if succeeds and files_hold(contents) { contents.are_reviews(result, @catalog, draft) }
  }

  var reviews = Map<SegmentNumber, Review>()
  for number, _ in @catalog.segments {
    invariant every other, _ in @catalog.segments { _rest.has(other) or reviews.has(other) }
    invariant every contents: Contents {
      if files_hold(contents) {
        every other, found in reviews {
          contents.segments.get(other) is some(sealed) and found.is_of(sealed.vocabulary, draft)
        }
      }
    }

    reviews[number] = @examine_segment(number, draft)
  }

  reviews
}

fn Store.examine_segment(self, number: SegmentNumber, draft: Rules) -> Review {
  claim every contents: Contents {
    if succeeds and files_hold(contents) {
      contents.segments.get(number) is some(sealed) and result.is_of(sealed.vocabulary, draft)
    }
  }

  review.examine(@open_segment(number).vocabulary(), draft)
}

// Makes these the latest rules. It marks the documents that they affect, but reindexes nothing.
pub fn Store.publish(edit self, draft: Rules) {
  claim identical(@catalog.homes, old @catalog.homes)
  claim every contents: Contents {
    if succeeds and files_hold(contents) and contents.fits(old @catalog) {
      contents.fits(@catalog) and contents.has_rules(@catalog.version, draft)
    }
  }

  // No earlier rule file is overwritten.
  claim before Store.save_rules(_, version, _) { version > old @catalog.version }

  reviews = @examine(draft)
  prove every contents: Contents {
    every number, before in @catalog.segments {
      if files_hold(contents) and contents.fits(@catalog) {
        every entry: catalog.Entry {
          if entry.affected == reviews[number].affected {
            is_entry_of(entry, contents.segments[number], contents.rules[before.version], draft)
              and if reviews[number].changes.is_empty() {
                is_entry_of(entry, contents.segments[number], draft, draft)
              }
          }
        }
      }
    }
  } by {
    review_updates_entry(
      contents.segments[number],
      contents.rules[before.version],
      draft,
      reviews[number],
    )
  }

  @catalog.publish(reviews)
  @save_rules(@catalog.version, draft)
}

// Saves the segment, and makes it the home of its documents.
pub fn Store.seal(edit self, built: Segment) {
  claim before Catalog.admit(_, _) { io.save returned _ }
  claim every id, _ in old @catalog.homes { @catalog.homes.has(id) }
  claim @catalog.version == old @catalog.version
  claim every id: DocumentId {
    if succeeds and built.documents.any(document => document.id == id) {
      @catalog.homes.get(id)?.segment == old @catalog.next_segment
    } else {
      @catalog.homes.get(id) == (old @catalog.homes).get(id)
    }
  }

  // No earlier segment is overwritten.
  claim before Store.save_segment(_, number, _) { number == old @catalog.next_segment }

  // Its documents become the current ones, and no other changes.
  claim every contents: Contents {
    if succeeds
        and files_hold(contents)
        and contents.fits(old @catalog)
        and built.is_index_by(contents.rules[old @catalog.version]) {
      contents.fits(@catalog) and every id: DocumentId {
        if built.documents.any(document => document.id == id) {
          contents.document(@catalog, id) is some(current)
            and current.id == id
            and built.documents.has(current)
        } else {
          contents.document(@catalog, id) == contents.document(old @catalog, id)
        }
      }
    }
  }

  @save_segment(@catalog.next_segment, built)
  @catalog.admit(built)
}

fn Store.save_segment(self, number: SegmentNumber, sealed: Segment) {
  io.save(@segment_path(number), segment_file.encode(sealed, number))
}

// Returns false if there's no such document.
pub fn Store.remove(edit self, id: DocumentId) -> Bool {
  claim not @catalog.homes.has(id)
  claim every contents: Contents {
    if contents.fits(old @catalog) { contents.fits(@catalog) }
  }

  @catalog.remove(id)
}
