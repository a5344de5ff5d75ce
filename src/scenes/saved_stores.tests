// Stores that earlier builds saved, which are kept in test/saved.
import server/scenarios { run_command, write_file }
import ./helpers { found, refused, sift, stored_bytes, with_files }

const saved_files = embed "../../test/saved/"

// An earlier build saved each of these in the middle of a reindex, and gave the answers in its
// session.txt. Never save one again to make a test pass, since people have stores like it. For a
// new format, add another.
table SavedStore | folder: Str {
  // It has every kind of rule, superseded copies, and a segment of several blocks.
  earliest       | ""
  // Its rule files have comments after rules and lone carriage returns, and its ids have stray
  // spaces and direction marks.
  lenient        | "lenient/"
  // It's from before `replace` applied to listed words. Its first rule file would now be refused,
  // and its second would give other terms.
  accents        | "accents/"
  // It's from before accents joined their letters after `replace`. Its first rule file has no such
  // line, its second would now be refused, and its third would give other terms.
  tones          | "tones/"
}

fn with_saved_store(saved: SavedStore, scene: fn()) {
  with_files(() => {
    _ = sift("init s v1")  // This makes the empty folder, which git doesn't keep.
    for (path, contents) in saved_files {
      name = path.strip_prefix("{saved.folder}store/") else continue
      write_file("s/{name}", contents)
    }

    scene()
  })
}

test "each store that an earlier build saved still answers as it did" with scenarios {
  saved = each(SavedStore.all)
  (_, session) = saved_files.first_where(((path, _)) => path == "{saved.folder}session.txt")
    else panic("each saved store has a session")

  with_saved_store(saved, () => {
    for exchange in session.utf8_lossy().trim_prefix("$ ").split_text("$ ") {
      (command, printed) = exchange.cut('\n')
      expect printed == sift(command)
    }
  })
}

test "a store that an earlier build saved answers phrases with no reindex" with scenarios {
  with_saved_store(:earliest, () => {
    expect found("“city news” “q112 q113” “住房” --any") == "news/en office/16 rent/zh"
    expect found("“news city” “q112 q114” “房住” --any") == ""
  })
}

test "add refuses an id that looks like another, even if the store has it" with scenarios {
  (id, message) = each(
    ("snap ", "an id can't begin or end with whitespace"),
    ("\u{A0}rent", "an id can't begin or end with whitespace"),
    ("ca\u{200E}re", "an id can't have a direction mark"),
  )

  with_saved_store(:lenient, () => {
    expect run_command("add s -", input: sift("show s '{id}'")) == refused("-:1: {message}")
  })
}

test "publishing a saved version's file again gives searches the terms that terms shows"
    with scenarios {
  finishes_reindex_first = each(false, true)
  with_saved_store(:accents, () => {
    if finishes_reindex_first { _ = sift("reindex s") }
    write_file("same", sift("rules s"))
    expect sift("preview s same").contains("inscripción -> inscripcion")
    expect sift("publish s same").starts_with("published rules v3\n")
    expect sift("publish s same").starts_with("no change from rules v3\n")
    expect found("inscripciones") == "escuela" and found("más") == "renta"

    _ = sift("reindex s")
    expect found("inscripción") == "escuela" and found("más") == ""
    for word in ["más", "país", "inscripciones"] {
      expect sift("search s {word} --language es --explain")
        .starts_with("rules v3  es  {sift("terms same es {word}")}")
    }

    expect sift("verify s") == "every segment matches a fresh index of its documents\n"
  })
}

test "publishing a saved version's file again reindexes just the documents that it changes"
    with scenarios {
  with_saved_store(:accents, () => {
    _ = sift("reindex s")
    write_file("same", sift("rules s"))
    expect sift("publish s same")
      == "published rules v3\nleft to do: 2 documents to reindex, 1 stale segment to clear\n"
  })
}

test "publishing a saved version's file again makes one new version if it has a replace line"
    with scenarios {
  with_saved_store(:earliest, () => {
    write_file("same", sift("rules s"))
    expect sift("publish s same").starts_with("published rules v3\n")
    expect sift("publish s same").starts_with("no change from rules v3\n")
  })
}

test "publishing a saved version's file again joins its accents" with scenarios {
  with_saved_store(:tones, () => {
    write_file("same", sift("rules s"))
    expect sift("publish s same")
      == "published rules v4\nleft to do: 3 documents to reindex, 2 stale segments to clear\n"
    expect found("isé") == "plain"

    _ = sift("reindex s")
    expect found("isé") == "job plain" and found("oúnjé") == "help" and found("wón") == ""
    expect sift("verify s") == "every segment matches a fresh index of its documents\n"
  })
}

test "publishing a saved version's file again does nothing if it has no replace line"
    with scenarios {
  with_saved_store(:tones, () => {
    _ = sift("init t v1")
    write_file("t/rules/1", stored_bytes("s/rules/1"))
    write_file("same", sift("rules t"))
    expect sift("publish t same").starts_with("no change from rules v1\n")
  })
}
