// A store as one command sees it: the catalog, and the files that it names. A command gets one from
// `view` (store/reading.stet) or `change` (store/writing.stet).
part store/cleanup, store/creating, store/formats, store/locking
part store/publishing, store/reading, store/writing

import file_trees
import io
import ./block
import ./catalog { Catalog, Place }
import ./contents { Contents, is_entry_of, review_updates_entry }
import ./damage { Damaged }
import ./document { Document, DocumentId }
import ./review { Review }
import ./rules { InvalidRule, RuleFile, Rules, Version }
import ./segment { Segment, SegmentNumber, Slot }
import ./segment_file { SegmentFile }
import ./store_folder { Replaced, StoreFolder }

pub table FolderProblem | message: Str {
  not_a_store           | "there's no store in that folder"
  not_empty             | "a new store needs an empty folder"
}

pub type Store { folder: read StoreFolder, pub readonly catalog: Catalog }

// All that's been saved and read so far agrees with `contents`. A proof can't see the disk, so it
// assumes this.
pub spec fn files_hold(contents: Contents) -> Bool {
  segment_file.reads_back(contents)
    and (every save_segment(_, number, sealed) returned _ {
      contents.segments.get(number) == sealed
    })
    and (every save_rules(_, version, saved) returned _ { contents.has_rules(version, saved) })
    and (every Store.rules(_, version) returned loaded { contents.has_rules(version, loaded) })
}

fn check_exists(path: Path) {
  if not io.exists("{path}/catalog") { fail FolderProblem.not_a_store }
}
