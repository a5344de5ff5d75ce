import system { FakeDisk }
import tasks
import ./samples { SampleRule, english, rules_of }

with Fs, Disk, FileInfo, FileControl = FakeDisk.new()

fn put(text: Str) {
  change("s", (edit opened) => opened.seal(segment.build([english("a", text)], rules_of([]), 1)))
}

// Whatever names a store uses, a file of the user's may have one of them.
test "no store is made in a folder that has a user's file" (contents: List<u8>) {
  create("s", rules_of([]))
  put("text")
  for at, entry in io.walk("s", _ => true) {
    Fs.write_file("office{at}/{entry.name}", contents)
    before = io.walk("office{at}", _ => true).map(found => found.name)
    expect create("office{at}", rules_of([])) fails FolderProblem.not_empty
    expect io.walk("office{at}", _ => true).map(found => found.name) == before
    expect Fs.files["office{at}/{entry.name}"] == contents
  }
}

test "a user's file isn't overwritten just because it ends in a right checksum" {
  Fs.write_file("s/rules/1", each(List.filled(4, u8(0)), List.filled(8, u8(0xFF))))
  expect create("s", rules_of([])) fails FolderProblem.not_empty
}

test "a store can be made where an earlier build was stopped while it made one" {
  Fs.write_file("s/rules/1", block.encode<Text>("[en]\nending s\n"))
  expect create("s", rules_of([])) succeeds
}

test "every version of the rules reads back" (
  first: List<SampleRule>,
  later: List<List<SampleRule>>,
) {
  create("s", rules_of(first))
  for lines in later {
    change("s", (edit opened) => opened.publish(rules_of(lines)))
  }

  view(
    "s",
    opened => for at, lines in [first] + later { expect opened.rules(at + 1) == rules_of(lines) },
  )
}

test "a reader keeps its files while a writer goes ahead" {
  create("s", rules_of([]))
  put("first")
  view("s", opened => {
    put("second")
    expect opened.documents(["a"])["a"].text == "first"
  })

  put("third")
  expect io.list_names("s/segments") == ["3"]
}

test "an addition that fills the disk doesn't keep it full" {
  create("s", rules_of([]))
  built = segment.build([english("a", "text")], rules_of([]), 1)
  Fs.free_bytes = 5 * segment_file.encode(built, 1).size
  expect change("s", (edit opened) => for _ in 0..6 { opened.seal(built) }) fails io.Error {
    reason: :full,
    ..,
  }

  expect put("text") succeeds
}

const unfinished_file = ".99.0123456789abcdef.saving~"
expect file_trees.is_unfinished(unfinished_file)

type Mishap = refused_addition | replaced_beside_reader | killed_while_saving

test "a change can use the room that earlier ones wasted" (mishaps: List<Mishap>) {
  text = "word ".repeat(1000)
  built = segment.build([english("a", text)], rules_of([]), 1)
  encoded = segment_file.encode(built, 1)
  create("s", rules_of([]))
  put(text)

  // There's room for the next copy of the segment and the catalog, but not for a third segment.
  disk_size = space_used() + encoded.size * 3 / 2
  for mishap in mishaps {
    match mishap {
      :refused_addition => expect change("s", (edit opened) => {
        for _ in 0..3 { opened.seal(built) }
        fail mishap
      }) fails Mishap.refused_addition
      :replaced_beside_reader => view("s", _ => put(text))
      :killed_while_saving => Fs.write_file("s/segments/{unfinished_file}", encoded)
    }
  }

  Fs.free_bytes = max(disk_size - space_used(), 0)
  expect put(text) succeeds
}

fn space_used() -> Int { Fs.files.values().sum(contents => contents.size) }

test "a power cut loses no document after a cleanup that followed a killed change" {
  create("s", rules_of([]))
  put("first")

  // This change is killed before it has synced its catalog's new name.
  var opened = StoreFolder.open_to_edit("s")
  opened.watch((edit folder) => {
    loaded = load_in_turn(edit folder)
    var killed = Store { folder, catalog: loaded }
    killed.seal(segment.build([english("a", "second")], rules_of([]), 1))
    killed.catalog.drop_vacant_segments()
    io.save("s/next", block.encode(killed.catalog))
  })

  io.rename("s/next", "s/catalog", durable: false)

  // The next one gets as far as its first cleanup.
  opened.watch((edit folder) => {
    loaded = load_in_turn(edit folder)
    clean_up(folder, loaded)
  })

  Disk.restart(each(0..10))
  expect view("s", after => after.documents(["a"]))["a"].text == "second"
}

test "a waiting writer gets in between another's steps" {
  create("s", rules_of([]))
  start = Clock.monotonic()
  step_counts: List<Int> = [10, 1]
  finish_times = tasks.map(step_counts, steps => {
    for _ in 0..steps { _ = change("s", (edit _) => tasks.sleep(1s)) }
    Clock.monotonic() - start
  })

  expect finish_times[1] < 3s and finish_times[0] >= 11s
}

test "a writer stops if an earlier copy is put into the folder between its changes" {
  create("s", rules_of([]))
  earlier = io.read("s/catalog")
  var writer = Writer.open("s")
  if each(true, false) {
    writer.change((edit opened) => opened.publish(rules_of([:plurals])))
  } else {
    writer.change((edit opened) => opened.seal(segment.build([english("a", "")], rules_of([]), 1)))
  }

  io.save("s/catalog", earlier)
  expect writer.change((edit _) => {}) fails Replaced {}
}

test "a store that's copied into the folder is noticed, even if its catalog reads the same" {
  create("s", rules_of([]))
  create("other", rules_of([:plurals]))
  expect change("s", (edit _) => {
    io.copy_file("other/rules/1", "s/rules/1")
    io.copy_file("other/catalog", "s/catalog")
  }) fails Replaced {}
}

test "a reader goes on in its own store when another takes its place" {
  create("s", rules_of([]))
  put("first")
  view("s", opened => {
    io.rename("s", "old")
    create("s", rules_of([]))
    put("second")
    expect opened.documents(["a"])["a"].text == "first"
  })

  expect view("s", opened => {
    io.remove_tree("s")
    io.rename("old", "s")
    opened.documents(["a"])
  }) fails Replaced {}
}

test "a writer whose catalog has been deleted takes its store to be replaced" {
  create("s", rules_of([]))
  var writer = Writer.open("s")
  io.remove("s/catalog")
  expect writer.change((edit _) => {}) fails Replaced {}
}
