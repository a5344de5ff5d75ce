// Removes the files that the saved catalog no longer names.
part of store

// A change that's been made mustn't be reported as failed. The next one tries this again.
fn clean_up(folder: StoreFolder, catalog: Catalog) {
  remove_unused_files(folder, catalog) catch io.Error(e) {
    folder.notice_replacement()  // This failure stops here, so `watch` won't look into it.
    Log.line("sift: couldn't remove unused files: {e}")
  }
}

// Does nothing while there's a reader, which may be using an earlier catalog. One that starts later
// loads this catalog, so it needn't be kept out.
fn remove_unused_files(folder: StoreFolder, catalog: Catalog) {
  // No current document's segment is ever removed, and a power cut can't make it current again.
  claim before remove_segment_file(_, number) {
    io.Folder.sync returned _ and every _, home in catalog.homes { home.segment != number }
  }

  segments = folder.files.subfolder("segments")
  if has_readers(segments) { return }

  names = segments.list_names()
  for name in names { remove_if_unfinished(folder, name) }
  unused = names
    .filter_map(name => SegmentNumber.of(try name.to_int()))
    .filter(number => not catalog.segments.has(number))
  if unused.is_empty() { return }

  folder.files.sync()  // Whoever saved this catalog may have been killed before it was durable.
  for number in unused { remove_segment_file(folder, number) }
  segments.sync()
}

// It's this writer's turn, so no other is in the middle of a save.
fn remove_if_unfinished(folder: StoreFolder, name: Str) {
  if file_trees.is_unfinished(name) { folder.remove("segments/{name}") }
}

fn remove_segment_file(folder: StoreFolder, number: SegmentNumber) {
  folder.remove(segment_name(number))
}
