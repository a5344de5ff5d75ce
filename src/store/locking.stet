// Writers take turns by locking the store's folder. Readers share a lock on the segments' folder,
// which a writer only tests, so neither waits for the other's work.
part of store

// Whoever is next holds the queue while it waits. Without that, a reindex would take the lock back
// after each step, before a waiting writer had noticed that it was free.
fn wait_for_turn(files: io.Folder) -> io.Lock {
  _next_in_line = files.subfolder("queue").lock()
  files.lock()
}

// Keeps writers from removing any segment. Returns none if the segments' folder is missing.
fn lock_for_reading(files: io.Folder) -> io.Lock? {
  segments = files.subfolder("segments") catch io.Error { reason: :missing, .. } { return none }
  segments.lock(shared: true)
}

fn has_readers(segments: io.Folder) -> Bool {
  _alone = segments.lock(0s) catch io.Error { reason: :busy, .. } { return true }
  false
}
