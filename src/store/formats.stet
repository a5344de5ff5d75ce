// The files in a store's folder, and how each is read and saved:
//
//   catalog      replaced whole by each change, which takes effect at that moment
//   rules/N      each published rule file
//   segments/N   the sealed segments
//   queue/       only there to be locked
//
// Other files are saved before the catalog that names them, and removed only after one that
// doesn't. So a crash leaves at worst some files that nothing names.
part of store

fn segment_name(number: SegmentNumber) -> Text { "segments/{number}" }

fn rules_name(version: Version) -> Text { "rules/{version}" }

// A command begins by finding the catalog, so if it's gone now, so has the store.
fn load_catalog(folder: StoreFolder) -> Catalog {
  file = folder.files.open("catalog") catch io.Error { reason: :missing, .. } { fail Replaced {} }
  block.decode<Catalog>(file.read_all(), folder.files.name_of("catalog"))
}

fn save_catalog(edit folder: StoreFolder, catalog: Catalog) {
  folder.save_catalog(block.encode(catalog))
}

fn save_rules(folder: StoreFolder, version: Version, published: Rules) {
  folder.save(rules_name(version), block.encode(published.file))
}

pub fn Store.rules(self, version: Version) -> Rules {
  rules.parse_saved(read_rule_file(@folder.files, version)) catch InvalidRule { .. } {
    fail Damaged { file: @folder.files.name_of(rules_name(version)) }
  }
}

fn read_rule_file(files: io.Folder, version: Version) -> RuleFile {
  name = rules_name(version)
  saved = open_listed(files, name).read_all()
  block.decode<RuleFile>(saved, files.name_of(name)) catch Damaged { .. } {
    // Earlier builds saved just the text.
    RuleFile { source: block.decode<Text>(saved, files.name_of(name)), respells_lists: false }
  }
}

fn save_segment(folder: StoreFolder, number: SegmentNumber, sealed: Segment) {
  folder.save(segment_name(number), segment_file.encode(sealed, number))
}

pub fn Store.open_segment(self, number: SegmentNumber) -> SegmentFile {
  segment_file.open(open_listed(@folder.files, segment_name(number)), number)
}

pub fn Store.damaged_segment(self, number: SegmentNumber) -> Damaged {
  Damaged { file: @folder.files.name_of(segment_name(number)) }
}

fn open_listed(files: io.Folder, name: Str) -> io.File {
  files.open(name) catch io.Error { reason: :missing, .. } {
    fail Damaged { file: files.name_of(name), kind: :missing }
  }
}
