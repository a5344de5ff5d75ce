// The store's folder:
//
//   catalog      replaced whole by each change, which takes effect at that moment
//   rules/N      each published rule file
//   segments/N   the sealed segments
//   queue/       only there to be locked
//
// Other files are saved before the catalog that names them, and removed only after one that
// doesn't. So a crash leaves at worst some files that nothing names.
import file_trees
import io
import ./block
import ./catalog { Catalog }
import ./contents { Contents, is_entry_of, review_updates_entry }
import ./damage { Damaged }
import ./document { Document, DocumentId }
import ./review { Review }
import ./rules { InvalidRule, RuleFile, Rules, Version }
import ./segment { Segment, SegmentNumber, Slot }
import ./segment_file { SegmentFile }
import ./store_folder { Replaced, StoreFolder }

pub table FolderProblem | message: Str {
  not_a_store           | "there's no store in that folder"
  not_empty             | "a new store needs an empty folder"
}

pub type Store { folder: read StoreFolder, pub readonly catalog: Catalog }

// All that's been saved and read so far agrees with `contents`. A proof can't see the disk, so it
// assumes this.
pub spec fn files_hold(contents: Contents) -> Bool {
  segment_file.reads_back(contents)
    and (every save_segment(_, number, sealed) returned _ {
      contents.segments.get(number) == sealed
    })
    and (every save_rules(_, version, saved) returned _ { contents.has_rules(version, saved) })
    and (every Store.rules(_, version) returned loaded { contents.has_rules(version, loaded) })
}

pub fn create(path: Path, first_rules: Rules) {
  io.make_folders(path)
  var opened = StoreFolder.open_to_edit(path)
  opened.watch((edit folder) => {
    lock = folder.files.lock()
    if not is_unused(folder.files) { fail FolderProblem.not_empty }

    folder.begin_turn(lock, none)
    for name in subfolders { folder.files.make_folders(name) }
    save_rules(folder, 1, first_rules)
    save_catalog(edit folder, Catalog())
  })
}

const subfolders: List<Text> = ["queue", "rules", "segments"]

// Whether the folder has nothing but what an interrupted `create` leaves.
fn is_unused(files: io.Folder) -> Bool {
  files.walk(enter: below => subfolders.has(below)).all(entry => match entry.stat.kind {
    :folder => subfolders.has(entry.name)
    :file if entry.name == rules_name(1) => has_first_rules(files)
    :file => file_trees.is_unfinished(entry.name.trim_prefix("rules/"))
    else => false
  })
}

fn has_first_rules(files: io.Folder) -> Bool {
  _ = read_rule_file(files, 1) catch Damaged { kind: :garbled, .. } { return false }
  true
}

// Runs `work` on the store as it is now. Changes go on meanwhile, but `work` doesn't see them, and
// they remove no file that it may need.
pub fn view<R: Owned, E>(path: Path, work: fn(Store) -> R fails E) -> R {
  check_exists(path)
  var opened = StoreFolder.open_to_read(path)
  view_in(edit opened, work)
}

fn view_in<R: Owned, E>(edit opened: StoreFolder, work: fn(Store) -> R fails E) -> R {
  opened.watch((edit folder) => {
    lock = lock_for_reading(folder.files)
    answer = work(Store { folder, catalog: load_catalog(folder) })

    // A reader that needed a segment has named it as damage by now, which says more than this.
    if lock is none { fail folder.files.error("segments", :missing) }
    answer
  })
}

// Keeps writers from removing any segment. Returns none if the segments' folder is missing.
fn lock_for_reading(files: io.Folder) -> io.Lock? {
  segments = files.subfolder("segments") catch io.Error { reason: :missing, .. } { return none }
  segments.lock(shared: true)
}

fn has_readers(segments: io.Folder) -> Bool {
  _alone = segments.lock(0s) catch io.Error { reason: :busy, .. } { return true }
  false
}

// For a command that makes just one change.
pub fn change<R: Owned, E>(path: Path, work: fn(edit Store) -> R fails E) -> R {
  var writer = Writer.open(path)
  writer.change(work)
}

// Makes a command's changes, all to the same store.
pub type Writer {
  folder: StoreFolder,
  // What its last change left. No command lowers these, so a catalog with less is an earlier copy.
  version: Version = 1,
  next_segment: SegmentNumber = 1,
}

pub fn Writer.open(path: Path) -> Writer {
  check_exists(path)
  Writer { folder: StoreFolder.open_to_edit(path) }
}

pub fn Writer.view<R: Owned, E>(edit self, work: fn(Store) -> R fails E) -> R {
  view_in(edit @folder, work)
}

// Runs `work` with no other writer, and saves all that it did, or nothing if it fails.
pub fn Writer.change<R: Owned, E>(edit self, work: fn(edit Store) -> R fails E) -> R {
  @folder.watch((edit folder) => {
    loaded = load_in_turn(edit folder)
    if loaded.version < @version or loaded.next_segment < @next_segment { fail Replaced {} }
    clean_up(folder, loaded)  // What earlier changes left may have filled the disk.

    var store = Store { folder, catalog: loaded }
    outcome = work(edit store)
    var changed = take store.catalog
    changed.drop_vacant_segments()
    save_catalog(edit folder, changed)
    clean_up(folder, changed)

    @version = changed.version
    @next_segment = changed.next_segment
    outcome
  })
}

// Waits for a turn and begins it. Returns the catalog that the last writer left.
fn load_in_turn(edit folder: StoreFolder) -> Catalog {
  lock = wait_for_turn(folder.files)

  // The stamp comes first, so that a catalog that arrives in between is noticed.
  stamp = folder.stamp() else fail Replaced {}
  loaded = load_catalog(folder)
  folder.begin_turn(lock, stamp)
  loaded
}

// Whoever is next holds the queue while it waits. Without that, a reindex would take the lock back
// after each step, before a waiting writer had noticed that it was free.
fn wait_for_turn(files: io.Folder) -> io.Lock {
  _next_in_line = files.subfolder("queue").lock()
  files.lock()
}

fn check_exists(path: Path) {
  if not io.exists("{path}/catalog") { fail FolderProblem.not_a_store }
}

// A command begins by finding the catalog, so if it's gone now, so has the store.
fn load_catalog(folder: StoreFolder) -> Catalog {
  file = folder.files.open("catalog") catch io.Error { reason: :missing, .. } { fail Replaced {} }
  block.decode<Catalog>(file.read_all(), folder.files.name_of("catalog"))
}

fn save_catalog(edit folder: StoreFolder, catalog: Catalog) {
  folder.save_catalog(block.encode(catalog))
}

// A change that's been made mustn't be reported as failed. The next one tries this again.
fn clean_up(folder: StoreFolder, catalog: Catalog) {
  remove_unused_files(folder, catalog) catch io.Error(e) {
    folder.notice_replacement()  // This failure stops here, so `watch` won't look into it.
    Log.line("sift: couldn't remove unused files: {e}")
  }
}

// Does nothing while there's a reader, which may be using an earlier catalog. One that starts later
// loads this catalog, so it needn't be kept out.
fn remove_unused_files(folder: StoreFolder, catalog: Catalog) {
  // No current document's segment is ever removed, and a power cut can't make it current again.
  claim before remove_segment_file(_, number) {
    io.Folder.sync returned _ and every _, home in catalog.homes { home.segment != number }
  }

  segments = folder.files.subfolder("segments")
  if has_readers(segments) { return }

  names = segments.list_names()
  for name in names { remove_if_unfinished(folder, name) }
  unused = names
    .filter_map(name => SegmentNumber.of(try name.to_int()))
    .filter(number => not catalog.segments.has(number))
  if unused.is_empty() { return }

  folder.files.sync()  // Whoever saved this catalog may have been killed before it was durable.
  for number in unused { remove_segment_file(folder, number) }
  segments.sync()
}

// It's this writer's turn, so no other is in the middle of a save.
fn remove_if_unfinished(folder: StoreFolder, name: Str) {
  if file_trees.is_unfinished(name) { folder.remove("segments/{name}") }
}

fn remove_segment_file(folder: StoreFolder, number: SegmentNumber) {
  folder.remove(segment_name(number))
}

fn segment_name(number: SegmentNumber) -> Text { "segments/{number}" }

fn rules_name(version: Version) -> Text { "rules/{version}" }

fn save_rules(folder: StoreFolder, version: Version, published: Rules) {
  folder.save(rules_name(version), block.encode(published.file))
}

pub fn Store.rules(self, version: Version) -> Rules {
  rules.parse_saved(read_rule_file(@folder.files, version)) catch InvalidRule { .. } {
    fail Damaged { file: @folder.files.name_of(rules_name(version)) }
  }
}

fn read_rule_file(files: io.Folder, version: Version) -> RuleFile {
  name = rules_name(version)
  saved = open_listed(files, name).read_all()
  block.decode<RuleFile>(saved, files.name_of(name)) catch Damaged { .. } {
    // Earlier builds saved just the text.
    RuleFile { source: block.decode<Text>(saved, files.name_of(name)), respells_lists: false }
  }
}

pub fn Store.open_segment(self, number: SegmentNumber) -> SegmentFile {
  segment_file.open(open_listed(@folder.files, segment_name(number)), number)
}

fn open_listed(files: io.Folder, name: Str) -> io.File {
  files.open(name) catch io.Error { reason: :missing, .. } {
    fail Damaged { file: files.name_of(name), kind: :missing }
  }
}

pub fn Store.damaged_segment(self, number: SegmentNumber) -> Damaged {
  Damaged { file: @folder.files.name_of(segment_name(number)) }
}

// Reads a whole segment, whose current copies are in `slots`. Its checksums can be right though it
// came from another store, and repacking it would then bring in documents that aren't current.
pub fn Store.read_segment(self, number: SegmentNumber, slots: Set<Slot>) -> Segment {
  claim if succeeds {
    every slot in slots {
      result.documents.get(slot) is some(document)
        and @catalog.homes.get(document.id) is some(home)
        and (home.segment, home.slot) == (number, slot)
    }
  }

  claim every contents: Contents {
    if succeeds and files_hold(contents) { contents.segments.get(number) == result }
  }

  sealed = @open_segment(number).read_all()
  has_its_copies = slots.all(slot => {
    sealed.documents.get(slot) is some(document) and @catalog.is_at(document.id, number, slot)
  })

  if not has_its_copies { fail @damaged_segment(number) }
  sealed
}

// Returns the current copy of each of these documents.
pub fn Store.documents(self, ids: [DocumentId]) -> Map<DocumentId, Document> {
  require ids.all(id => @catalog.homes.has(id))

  claim if succeeds {
    every id: DocumentId {
      result.get(id)?.id == if ids.has(id) { id } else { none }
    }
  }

  claim every contents: Contents {
    if succeeds and files_hold(contents) { contents.are_current(result, @catalog) }
  }

  var found = Map<DocumentId, Document>()
  groups = ids.group_by(id => @catalog.homes[id].segment)
  prove every number, group in groups {
    every id in group { ids.has(id) and @catalog.homes.get(id)?.segment == number }
  }

  for number, group in groups {
    invariant every id, document in found { document.id == id }
    invariant every id: DocumentId {
      found.has(id) == (ids.has(id) and not _rest.has(@catalog.homes[id].segment))
    }

    invariant every contents: Contents {
      if files_hold(contents) { contents.are_current(found, @catalog) }
    }

    @read_documents(number, group, edit found)
  }

  found
}

fn Store.read_documents(
  self,
  number: SegmentNumber,
  ids: [DocumentId],
  edit found: Map<DocumentId, Document>,
) {
  proved require every id in ids { @catalog.homes.get(id)?.segment == number }

  claim if succeeds {
    every id: DocumentId {
      found.get(id)?.id == if ids.has(id) { id } else { (old found).get(id)?.id }
    }
  }

  claim every contents: Contents {
    if files_hold(contents) and contents.are_current(old found, @catalog) {
      contents.are_current(found, @catalog)
    }
  }

  slots = ids.map(id => @catalog.homes[id].slot)
  for at, document in take @open_segment(number).documents(slots) {
    invariant every id: DocumentId {
      found.get(id)?.id == if ids[..at].has(id) { id } else { (old found).get(id)?.id }
    }

    if document.id != ids[at] { fail @damaged_segment(number) }
    found[ids[at]] = document
  }
}

fn Store.examine(self, draft: Rules) -> Map<SegmentNumber, Review> {
  claim every contents: Contents {
    if succeeds and files_hold(contents) { contents.are_reviews(result, @catalog, draft) }
  }

  var reviews = Map<SegmentNumber, Review>()
  for number, _ in @catalog.segments {
    invariant every other, _ in @catalog.segments { _rest.has(other) or reviews.has(other) }
    invariant every contents: Contents {
      if files_hold(contents) {
        every other, found in reviews {
          contents.segments.get(other) is some(sealed) and found.is_of(sealed.vocabulary, draft)
        }
      }
    }

    reviews[number] = @examine_segment(number, draft)
  }

  reviews
}

fn Store.examine_segment(self, number: SegmentNumber, draft: Rules) -> Review {
  claim every contents: Contents {
    if succeeds and files_hold(contents) {
      contents.segments.get(number) is some(sealed) and result.is_of(sealed.vocabulary, draft)
    }
  }

  review.examine(@open_segment(number).vocabulary(), draft)
}

// Makes these the latest rules. It marks the documents that they affect, but reindexes nothing.
pub fn Store.publish(edit self, draft: Rules) {
  claim identical(@catalog.homes, old @catalog.homes)
  claim every contents: Contents {
    if succeeds and files_hold(contents) and contents.fits(old @catalog) {
      contents.fits(@catalog) and contents.has_rules(@catalog.version, draft)
    }
  }

  // No earlier rule file is overwritten.
  claim before save_rules(_, version, _) { version > old @catalog.version }

  reviews = @examine(draft)
  prove every contents: Contents {
    every number, before in @catalog.segments {
      if files_hold(contents) and contents.fits(@catalog) {
        every entry: catalog.Entry {
          if entry.affected == reviews[number].affected {
            is_entry_of(entry, contents.segments[number], contents.rules[before.version], draft)
              and if reviews[number].is_unchanged {
                is_entry_of(entry, contents.segments[number], draft, draft)
              }
          }
        }
      }
    }
  } by {
    review_updates_entry(
      contents.segments[number],
      contents.rules[before.version],
      draft,
      reviews[number],
    )
  }

  @catalog.publish(reviews)
  save_rules(@folder, @catalog.version, draft)
}

// Saves the segment, and makes it the home of its documents.
pub fn Store.seal(edit self, built: Segment) {
  claim before Catalog.admit(_, _) { StoreFolder.save returned _ }
  claim every id, _ in old @catalog.homes { @catalog.homes.has(id) }
  claim @catalog.version == old @catalog.version
  claim every id: DocumentId {
    if succeeds and built.documents.any(document => document.id == id) {
      @catalog.homes.get(id)?.segment == old @catalog.next_segment
    } else {
      @catalog.homes.get(id) == (old @catalog.homes).get(id)
    }
  }

  // No earlier segment is overwritten.
  claim before save_segment(_, number, _) { number == old @catalog.next_segment }

  // Its documents become the current ones, and no other changes.
  claim every contents: Contents {
    if succeeds
        and files_hold(contents)
        and contents.fits(old @catalog)
        and built.is_index_by(contents.rules[old @catalog.version]) {
      contents.fits(@catalog) and every id: DocumentId {
        if built.documents.any(document => document.id == id) {
          contents.document(@catalog, id) is some(current)
            and current.id == id
            and built.documents.has(current)
        } else {
          contents.document(@catalog, id) == contents.document(old @catalog, id)
        }
      }
    }
  }

  save_segment(@folder, @catalog.next_segment, built)
  @catalog.admit(built)
}

fn save_segment(folder: StoreFolder, number: SegmentNumber, sealed: Segment) {
  folder.save(segment_name(number), segment_file.encode(sealed, number))
}

// Returns false if there's no such document.
pub fn Store.remove(edit self, id: DocumentId) -> Bool {
  claim not @catalog.homes.has(id)
  claim every contents: Contents {
    if contents.fits(old @catalog) { contents.fits(@catalog) }
  }

  @catalog.remove(id)
}
