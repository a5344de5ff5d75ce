// Previewing and publishing rules, and the reindexing and compacting that follow.
import server/scenarios { read_file_bytes, run_command, write_file }
import ./helpers {
  first_rules, footnote_rules, footnoted_guidance, found, guidance, refused, second_rules, sift,
  with_files, with_store, with_store_of,
}

test "adding or removing a break reindexes just the documents whose words it changes"
    with scenarios {
  left = "left to do: 1 document to reindex, 1 stale segment to clear\n"
  with_store_of(footnote_rules, footnoted_guidance, () => {
    write_file("second", "[en]\nbreak ™ ¹ ²\nending s\n")
    expect sift("preview s second")
      == "en  $500²  5002 -> 500  1 document\nif this were published, {left}"

    for (file, term, former_term) in [("second", "500", "5002"), ("first", "5002", "500")] {
      expect sift("publish s {file}").ends_with(left)
      expect sift("reindex s").starts_with("reindexed 1 document\n")
      expect found(term) == "rent" and found(former_term) == ""
    }
  })
}

test "after a rule change, each segment is searched by its own rules" with scenarios {
  with_store(() => {
    expect sift("publish s v2")
      == "published rules v2\nleft to do: 2 documents to reindex, 1 stale segment to clear\n"
    _ = sift("add s -", `{"id":"new","language":"en","text":"Families"}`)
    expect sift("status s") == """
      rules v2, 5 documents
      segment  state    built with  read by  documents  affected  superseded
      1        stale    v1          v1               3         2           0
      2        current  v1          v2               1         0           0
      3        current  v2          v2               1         0           0
      left to do: 2 documents to reindex, 1 stale segment to clear

      """
    expect sift("search s families --language en --explain") == """
      rules v1  en  families: familie
      rules v2  en  families: family
      1.000  new   en  rules v2
      0.629  rent  en  rules v1  Rent help
      2 results

      """
  })
}

test "a segment that's declared current reads queries by the new rules" with scenarios {
  with_store(() => {
    _ = sift("add s -", `{"id":"new","language":"en","text":"city"}`)
    expect found("cities") == ""
    _ = sift("publish s v2")
    expect found("cities") == "new"
  })
}

test "a reindex takes the affected documents first, and they stay searchable" with scenarios {
  with_store(() => {
    _ = sift("publish s v2")
    expect found("family") == "care" and found("child") == ""

    expect sift("reindex s --batch 1 --steps 1")
      == "reindexed 1 document\nleft to do: 1 document to reindex, 1 stale segment to clear\n"
    expect found("family") == "care rent" and found("child") == ""
    expect found("forms") == "care food rent"

    expect sift("reindex s") == """
      reindexed 1 document
      repacked the unaffected documents of segment 1
      nothing left to do: every segment is current

      """
    expect found("child") == "care" and found("forms") == "care food rent"
    expect sift("search s renta") == "0.288  renta  es  rules v2  Ayuda\n1 result\n"
    expect read_file_bytes("s/segments/1") is none and read_file_bytes("s/segments/2") is not none
    expect run_command("reindex s --batch 0").exit_code == 2
  })
}

test "one step repacks the small segments together, after the affected documents" with scenarios {
  with_store(() => {
    _ = sift("add s -", guidance.replace(`"id":"`, `"id":"new-`))
    _ = sift("publish s v2")
    expect sift("reindex s --steps 2") == """
      reindexed 4 documents
      repacked the unaffected documents of segment 1
      repacked the unaffected documents of segment 3
      nothing left to do: every segment is current

      """
    expect found("renta") == "new-renta renta"
  })
}

test "a store of several languages and a repeated id goes through a rule change" with scenarios {
  first_input = """
    \{"id":"rent","language":"en","text":"Rent for families"}
    \{"id":"food","language":"en","text":"Old pantries"}

    \{"id":"renta","language":"es","text":"La renta"}
    \{"id":"food","language":"en","text":"New forms"}

    """
  second_input = """
    \{"id":"care","language":"en","text":"Care in cities"}
    \{"id":"ajuda","language":"pt-BR","text":"Ajuda à família"}

    """

  with_files(() => {
    write_file("first", "[en]\nending s\n")
    write_file("second", "[en]\nending s\nending ies = y\n")
    expect sift("init s first") == "made a store with rules v1\n"
    expect sift("add s -", first_input) == "indexed 4 documents with rules v1\n"
    expect sift("add s -", second_input) == "indexed 2 documents with rules v1\n"
    expect sift("publish s second")
      == "published rules v2\nleft to do: 2 documents to reindex, 2 stale segments to clear\n"
    expect run_command("remove s renta nosuch") == refused(`there's no document "nosuch"`)

    // The old copy of "food" has a word that changes, but it's superseded and not affected.
    expect sift("status s") == """
      rules v2, 5 documents
      segment  state  built with  read by  documents  affected  superseded
      1        stale  v1          v1               3         1           1
      2        stale  v1          v1               2         1           0
      left to do: 2 documents to reindex, 2 stale segments to clear

      """
    expect sift("reindex s --steps 2") == """
      reindexed 2 documents
      repacked the unaffected documents of segment 1
      repacked the unaffected documents of segment 2
      nothing left to do: every segment is current

      """
    expect sift("compact s") == "the store has 1 segment\n"
  })
}

test "a stale segment is still reported once its affected documents have gone" with scenarios {
  left = "left to do: 0 documents to reindex, 1 stale segment to clear\n"
  with_store(() => {
    _ = sift("publish s v2")
    for command in ["reindex s --steps 1", "status s", "preview s v2", "publish s v2"] {
      expect sift(command).ends_with(left)
    }
  })
}

test "a preview lists the words that would change, and changes nothing" with scenarios {
  with_store(() => {
    _ = sift("add s -", `{"id":"new","language":"en","text":"families"}`)
    before = sift("status s")
    expect sift("preview s v2") == """
      en  families   familie -> family        2 documents
      en  Childcare  childcare -> child care  1 document
      if this were published, left to do: 3 documents to reindex, 2 stale segments to clear

      """
    expect sift("status s") == before

    _ = sift("remove s care")
    expect not sift("preview s v2").contains("Childcare")
  })
}

test "going back to the old rules leaves nothing to do" with scenarios {
  with_store(() => {
    _ = sift("publish s v2")
    expect sift("publish s v2").starts_with("no change from rules v2\n")
    expect sift("publish s v1")
      == "published rules v3\nnothing left to do: every segment is current\n"
    expect sift("rules s") == first_rules and sift("rules s 2") == second_rules
    expect run_command("rules s 4") == refused("there are no rules v4")
  })
}

test "a rule file that differs by one letter makes a new version" with scenarios {
  with_store(() => {
    write_file("draft", first_rules.replace("la", "el"))
    expect sift("publish s draft").starts_with("published rules v2\n")
  })
}

test "compacting changes no answer, and leaves stale segments alone" with scenarios {
  with_store(() => {
    for command in ["publish s v2", "reindex s --batch 1 --steps 1"] { _ = sift(command) }
    before = sift("search s family forms renta --any")
    expect sift("compact s") == "the store has 2 segments\n"
    expect sift("search s family forms renta --any") == before
  })
}
