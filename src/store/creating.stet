// Makes a new store, and never overwrites a file of the user's to do so.
part of store

pub fn create(path: Path, first_rules: Rules) {
  io.make_folders(path)
  var opened = StoreFolder.open_to_edit(path)
  opened.watch((edit folder) => {
    lock = folder.files.lock()
    if not is_unused(folder.files) { fail FolderProblem.not_empty }

    folder.begin_turn(lock, none)
    for name in subfolders { folder.files.make_folders(name) }
    save_rules(folder, 1, first_rules)
    save_catalog(edit folder, Catalog())
  })
}

const subfolders: List<Text> = ["queue", "rules", "segments"]

// Whether the folder has nothing but what an interrupted `create` leaves.
fn is_unused(files: io.Folder) -> Bool {
  files.walk(enter: below => subfolders.has(below)).all(entry => match entry.stat.kind {
    :folder => subfolders.has(entry.name)
    :file if entry.name == rules_name(1) => has_first_rules(files)
    :file => file_trees.is_unfinished(entry.name.trim_prefix("rules/"))
    else => false
  })
}

fn has_first_rules(files: io.Folder) -> Bool {
  _ = read_rule_file(files, 1) catch Damaged { kind: :garbled, .. } { return false }
  true
}
