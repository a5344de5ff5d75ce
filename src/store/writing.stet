// Changes a store, one writer at a time, and each change whole or not at all.
part of store

// For a command that makes just one change.
pub fn change<R: Owned, E>(path: Path, work: fn(edit Store) -> R fails E) -> R {
  var writer = Writer.open(path)
  writer.change(work)
}

// Makes a command's changes, all to the same store.
pub type Writer {
  folder: StoreFolder,
  // What its last change left. No command lowers these, so a catalog with less is an earlier copy.
  version: Version = 1,
  next_segment: SegmentNumber = 1,
}

pub fn Writer.open(path: Path) -> Writer {
  check_exists(path)
  Writer { folder: StoreFolder.open_to_edit(path) }
}

pub fn Writer.view<R: Owned, E>(edit self, work: fn(Store) -> R fails E) -> R {
  view_in(edit @folder, work)
}

// Runs `work` with no other writer, and saves all that it did, or nothing if it fails.
pub fn Writer.change<R: Owned, E>(edit self, work: fn(edit Store) -> R fails E) -> R {
  @folder.watch((edit folder) => {
    loaded = load_in_turn(edit folder)
    if loaded.version < @version or loaded.next_segment < @next_segment { fail Replaced {} }
    clean_up(folder, loaded)  // What earlier changes left may have filled the disk.

    var store = Store { folder, catalog: loaded }
    outcome = work(edit store)
    var changed = take store.catalog
    changed.drop_vacant_segments()
    save_catalog(edit folder, changed)
    clean_up(folder, changed)

    @version = changed.version
    @next_segment = changed.next_segment
    outcome
  })
}

// Waits for a turn and begins it. Returns the catalog that the last writer left.
fn load_in_turn(edit folder: StoreFolder) -> Catalog {
  lock = wait_for_turn(folder.files)

  // The stamp comes first, so that a catalog that arrives in between is noticed.
  stamp = folder.stamp() else fail Replaced {}
  loaded = load_catalog(folder)
  folder.begin_turn(lock, stamp)
  loaded
}

// Saves the segment, and makes it the home of its documents.
pub fn Store.seal(edit self, built: Segment) {
  claim before Catalog.admit(_, _) { StoreFolder.save returned _ }
  claim every id, _ in old @catalog.homes { @catalog.homes.has(id) }
  claim @catalog.version == old @catalog.version
  claim every id: DocumentId {
    if succeeds and built.documents.any(document => document.id == id) {
      @catalog.homes.get(id)?.segment == old @catalog.next_segment
    } else {
      @catalog.homes.get(id) == (old @catalog.homes).get(id)
    }
  }

  // No earlier segment is overwritten.
  claim before save_segment(_, number, _) { number == old @catalog.next_segment }

  // Its documents become the current ones, and no other changes.
  claim every contents: Contents {
    if succeeds
        and files_hold(contents)
        and contents.fits(old @catalog)
        and built.is_index_by(contents.rules[old @catalog.version]) {
      contents.fits(@catalog) and every id: DocumentId {
        if built.documents.any(document => document.id == id) {
          contents.document(@catalog, id) is some(current)
            and current.id == id
            and built.documents.has(current)
        } else {
          contents.document(@catalog, id) == contents.document(old @catalog, id)
        }
      }
    }
  }

  save_segment(@folder, @catalog.next_segment, built)
  @catalog.admit(built)
}

// Returns false if there's no such document.
pub fn Store.remove(edit self, id: DocumentId) -> Bool {
  claim not @catalog.homes.has(id)
  claim every contents: Contents {
    if contents.fits(old @catalog) { contents.fits(@catalog) }
  }

  @catalog.remove(id)
}
