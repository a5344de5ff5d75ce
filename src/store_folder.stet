// Keeps a command away from a store that takes the place of its own, as a restored backup does.
//
// The folder is opened once, and every file is reached through it, so nothing that's later put at
// its path is ever touched. Files that are copied into that same folder are noticed by the catalog
// among them, since no other command changes the catalog during a writer's turn.
import file_changes { SaveOptions }
import io
import system { Disk }
import ./block

pub data Replaced {}

pub type StoreFolder { path: Path, pub readonly files: io.Folder, turn: Turn? = none }

// A writer's lock, and the catalog that it last loaded or saved. A new store has none at first.
type Turn { lock: io.Lock, stamp: Stamp? }

// Tells one catalog file from another, without reading it all.
pub data Stamp { stat: io.Stat, checksum: List<u8>? }

pub fn StoreFolder.open_to_read(path: Path) -> StoreFolder {
  StoreFolder { path, files: io.Folder.open_to_read(path) }
}

pub fn StoreFolder.open_to_edit(path: Path) -> StoreFolder {
  StoreFolder { path, files: io.Folder.open_to_edit(path) }
}

// All work on a store runs inside this. A replacement is reported in place of any other failure,
// since it explains it, and in place of a writer's success. A reader's answer stands.
pub fn StoreFolder.watch<R, E>(edit self, work: fn(edit StoreFolder) -> R fails E) -> R {
  outcome = work(edit self) catch failure {
    @notice_replacement()
    @turn = none
    fail failure
  }

  if @turn is not none { @notice_replacement() }
  @turn = none
  outcome
}

// The turn lasts to the end of `watch`, or the next writer's catalog would pass for a replacement.
pub fn StoreFolder.begin_turn(edit self, take lock: io.Lock, take stamp: Stamp?) {
  @turn = Turn { lock, stamp }
  @notice_replacement()  // The wait for the lock may have been long.
}

// Fails if the store is seen to have been replaced. A check that can't be made hides nothing else.
pub fn StoreFolder.notice_replacement(self) {
  {
    @check_place()
    if @turn?.stamp is not none { @check_catalog() }
  } catch io.Error { .. } {}
}

// Fails unless the path still leads to this folder.
fn StoreFolder.check_place(self) {
  own = @files.stat() else fail Replaced {}
  if not (io.stat(@path) is some(found) and found.is_same_file(own)) { fail Replaced {} }
}

// Fails unless the folder has the catalog that this writer is working from.
fn StoreFolder.check_catalog(self) {
  if @stamp() != @turn?.stamp { fail Replaced {} }
}

// Returns none if there's no catalog.
pub fn StoreFolder.stamp(self) -> Stamp? {
  file = @files.open("catalog") catch io.Error { reason: :missing, .. } { return none }
  stat = file.stat()
  start = Size.of(stat.size - block.checksum_size) else return Stamp { stat, checksum: none }
  Stamp { stat, checksum: file.read_exact(start, block.checksum_size) }
}

// Like `io.save`, but the checks come after the slow part, just before the file gets its name.
pub fn StoreFolder.save(self, name: Str, contents: [u8]) {
  file_changes.with_uncommitted_file_in(@files, name, SaveOptions { mode: 0o666 }, pending => {
    if Disk.write_at(pending.file, 0, contents) is :failed(why) { fail @files.error(name, why) }
    if Disk.sync(pending.file, true) is :failed(why) { fail @files.error(name, why) }
    @check_place()
    @check_catalog()
    pending.commit_unsynced()
  })

  @files.sync(name[..name.bytes.find_last('/') else 0])
}

// Saves a catalog, and works from it for the rest of the turn.
pub fn StoreFolder.save_catalog(edit self, encoded: [u8]) {
  @save("catalog", encoded)
  saved = @stamp() else fail Replaced {}
  if saved.checksum != encoded.last_items(block.checksum_size) { fail Replaced {} }

  edit turn = @turn else panic("a catalog is only saved during a turn")
  turn.stamp = saved
}

// The removal isn't durable until its folder is synced.
pub fn StoreFolder.remove(self, name: Str) {
  @check_place()
  @check_catalog()
  @files.remove(name, durable: false)
}
