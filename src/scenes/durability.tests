// What a command leaves on the disk, even if it's killed or the disk or the power fails.
import server/scenarios {
  check_all_or_nothing, read_file, read_file_bytes, run_command, write_file,
}
import ./helpers { food, refused, second_rules, sift, with_files, with_store }

test "init doesn't overwrite a rule file that's kept as rules/1" with scenarios {
  with_files(() => {
    write_file("office/rules/1", second_rules)
    expect run_command("init office v1") == refused("a new store needs an empty folder")
    expect read_file("office/rules/1") == second_rules
  })
}

test "a change removes the files that earlier ones left" with scenarios {
  with_store(() => {
    write_file("s/segments/9", "from an interrupted change")
    _ = sift("remove s rent")
    expect read_file_bytes("s/segments/9") is none
  })
}

test "whatever fails, a store is made whole or not at all" with scenarios {
  with_files(() => check_all_or_nothing("init s v1", reads: ["list s"]))
}

test "whatever fails, documents change all together or not at all" with scenarios {
  command = each("add s -", "remove s food rent")
  input = "{food.replace("No", "Two")}\n{food.replace("food", "new")}"

  // If the disk fails as the vacated segment is removed, that file stays until the next change.
  with_store(
    () => check_all_or_nothing(
      command,
      input: input,
      reads: ["list s", "show s food"],
      ignored_files: ["s/segments/2"],
    )
  )
}

test "whatever fails, rules are published whole or not at all" with scenarios {
  with_store(() => check_all_or_nothing("publish s v2", reads: ["status s", "search s forms"]))
}

test "whatever fails, a step of reindexing is taken whole or not at all" with scenarios {
  // What's left is one step: to reindex the first segment's documents, or else to repack them.
  removal = each("remove s renta", "remove s rent care")
  with_store(() => {
    for command in ["publish s v2", removal] { _ = sift(command) }
    check_all_or_nothing(
      "reindex s",
      reads: ["status s", "search s forms renta --any"],
      ignored_files: ["s/segments/1"],
    )
  })
}

test "whatever fails, segments are merged whole or not at all" with scenarios {
  with_store(
    () => check_all_or_nothing("compact s", reads: ["status s", "search s forms"], ignored_files: [
      "s/segments/1", "s/segments/2",
    ])
  )
}
