// Reads a store and its documents, without waiting for a writer.
part of store

// Runs `work` on the store as it is now. Changes go on meanwhile, but `work` doesn't see them, and
// they remove no file that it may need.
pub fn view<R: Owned, E>(path: Path, work: fn(Store) -> R fails E) -> R {
  check_exists(path)
  var opened = StoreFolder.open_to_read(path)
  view_in(edit opened, work)
}

fn view_in<R: Owned, E>(edit opened: StoreFolder, work: fn(Store) -> R fails E) -> R {
  opened.watch((edit folder) => {
    lock = lock_for_reading(folder.files)
    answer = work(Store { folder, catalog: load_catalog(folder) })

    // A reader that needed a segment has named it as damage by now, which says more than this.
    if lock is none { fail folder.files.error("segments", :missing) }
    answer
  })
}

// Reads a whole segment, whose current copies are in `slots`. Its checksums can be right though it
// came from another store, and repacking it would then bring in documents that aren't current.
pub fn Store.read_segment(self, number: SegmentNumber, slots: Set<Slot>) -> Segment {
  claim if succeeds {
    every slot in slots {
      result.documents.get(slot) is some(document)
        and @catalog.homes.get(document.id) is some(home)
        and home.place() == Place { segment: number, slot }
    }
  }

  claim every contents: Contents {
    if succeeds and files_hold(contents) { contents.segments.get(number) == result }
  }

  sealed = @open_segment(number).read_all()
  has_its_copies = slots.all(slot => {
    sealed.documents.get(slot) is some(document)
      and @catalog.is_at(document.id, Place { segment: number, slot })
  })

  if not has_its_copies { fail @damaged_segment(number) }
  sealed
}

// Returns the current copy of each of these documents.
pub fn Store.documents(self, ids: [DocumentId]) -> Map<DocumentId, Document> {
  require ids.all(id => @catalog.homes.has(id))

  claim if succeeds {
    every id: DocumentId {
      result.get(id)?.id == if ids.has(id) { id } else { none }
    }
  }

  claim every contents: Contents {
    if succeeds and files_hold(contents) { contents.are_current(result, @catalog) }
  }

  var found = Map<DocumentId, Document>()
  groups = ids.group_by(id => @catalog.homes[id].segment)
  prove every number, group in groups {
    every id in group { ids.has(id) and @catalog.homes.get(id)?.segment == number }
  }

  for number, group in groups {
    invariant every id, document in found { document.id == id }
    invariant every id: DocumentId {
      found.has(id) == (ids.has(id) and not _rest.has(@catalog.homes[id].segment))
    }

    invariant every contents: Contents {
      if files_hold(contents) { contents.are_current(found, @catalog) }
    }

    @read_documents(number, group, edit found)
  }

  found
}

fn Store.read_documents(
  self,
  number: SegmentNumber,
  ids: [DocumentId],
  edit found: Map<DocumentId, Document>,
) {
  proved require every id in ids { @catalog.homes.get(id)?.segment == number }

  claim if succeeds {
    every id: DocumentId {
      found.get(id)?.id == if ids.has(id) { id } else { (old found).get(id)?.id }
    }
  }

  claim every contents: Contents {
    if files_hold(contents) and contents.are_current(old found, @catalog) {
      contents.are_current(found, @catalog)
    }
  }

  slots = ids.map(id => @catalog.homes[id].slot)
  for at, document in take @open_segment(number).documents(slots) {
    invariant every id: DocumentId {
      found.get(id)?.id == if ids[..at].has(id) { id } else { (old found).get(id)?.id }
    }

    if document.id != ids[at] { fail @damaged_segment(number) }
    found[ids[at]] = document
  }
}
