// Keeps a command away from a store that takes the place of its own, as a restored backup does.
//
// The folder is opened once, and every file is reached through it, so nothing that's later put at
// its path is ever touched. Files that are copied into that same folder are noticed by the catalog
// among them, since no other command changes the catalog during a writer's turn.
import file_changes { SaveOptions }
import io
import system { Disk }
import ./block

pub data Replaced {}

pub type StoreFolder { path: Path, pub readonly files: io.Folder }

// Tells one catalog file from another, without reading it all.
pub data Stamp { stat: io.Stat, checksum: List<u8>? }

pub fn StoreFolder.open_to_read(path: Path) -> StoreFolder {
  StoreFolder { path, files: io.Folder.open_to_read(path) }
}

pub fn StoreFolder.open_to_edit(path: Path) -> StoreFolder {
  StoreFolder { path, files: io.Folder.open_to_edit(path) }
}

// Returns none if there's no catalog.
pub fn StoreFolder.stamp(self) -> Stamp? {
  file = @files.open("catalog") catch io.Error { reason: :missing, .. } { return none }
  stat = file.stat()
  start = Size.of(stat.size - block.checksum_size) else return Stamp { stat, checksum: none }
  Stamp { stat, checksum: file.read_exact(start, block.checksum_size) }
}

// Fails unless the path still leads to this folder.
pub fn StoreFolder.check_place(self) {
  own = @files.stat() else fail Replaced {}
  if not (io.stat(@path) is some(found) and found.is_same_file(own)) { fail Replaced {} }
}

// Runs `work`. If that fails and the folder has lost its place, as when it's been deleted to make
// way for another, this fails with `Replaced` instead.
pub fn StoreFolder.blaming_replacement<R, E>(self, work: fn() -> R fails E) -> R {
  work() catch failure {
    @check_place() catch io.Error { .. } {}
    fail failure
  }
}

// Fails unless it's in its place, and has the catalog that a writer is working from.
pub fn StoreFolder.check(self, expected: Stamp?) {
  @check_place()
  if @stamp() != expected { fail Replaced {} }
}

// Like `io.save`, but the check comes after the slow part, just before the file gets its name.
pub fn StoreFolder.save(self, name: Str, contents: [u8], expected: Stamp?) {
  file_changes.with_uncommitted_file_in(@files, name, SaveOptions { mode: 0o666 }, pending => {
    if Disk.write_at(pending.file, 0, contents) is :failed(why) { fail @files.error(name, why) }
    if Disk.sync(pending.file, true) is :failed(why) { fail @files.error(name, why) }
    @check(expected)
    pending.commit_unsynced()
  })

  @files.sync(name[..name.bytes.find_last('/') else 0])
}

// The removal isn't durable until its folder is synced.
pub fn StoreFolder.remove(self, name: Str, expected: Stamp?) {
  @check(expected)
  @files.remove(name, durable: false)
}
