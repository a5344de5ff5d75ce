// Searches for phrases, and the passages that show what was found.
import server/scenarios { run_command, write_file }
import ./helpers { add_text, found, refused, sift, stored_bytes, with_store, with_store_of }

const phrase_rules = "[en]\nbreak ¹\nending s\n"

const phrase_guidance = """
  \{"id":"support","language":"en","title":"Child support","text":"A parent who lives elsewhere may owe child support¹ each month until the child turns 18. Bring proof of your income to the office."}
  \{"id":"housing","language":"en","title":"Housing for your child","text":"Support with rent, and support for each child. Send proof of income."}
  \{"id":"tax","language":"en","title":"Tax","text":"Child-support payments are not income. Keep proof of your income."}
  \{"id":"shanghai","language":"zh","title":"补贴","text":"申请住房补贴。 上海居民可以申请。"}
  \{"id":"sea","language":"zh","title":"工伤","text":"海上工作人员可以申请。"}
  """

// Leaves a store of those in the middle of a reindex, in which just "support" has the new rules.
fn start_ignoring_of_your() {
  write_file("second", "{phrase_rules}ignore of your\n")
  expect sift("publish s second")
    == "published rules v2\nleft to do: 3 documents to reindex, 1 stale segment to clear\n"
  expect sift("reindex s --batch 1 --steps 1")
    == "reindexed 1 document\nleft to do: 2 documents to reindex, 1 stale segment to clear\n"
}

test "a phrase finds its terms only in a row" with scenarios {
  with_store_of(phrase_rules, phrase_guidance, () => {
    expect sift(`search s '"child support"'`) == """
      0.574  support  en  rules v1  Child support
      0.544  tax      en  rules v1  Tax
      2 results

      """
    expect found("“上海”") == "shanghai" and found("上海") == "sea shanghai"
    expect found("“child support” rent") == ""
    expect found("“child support” rent --any") == "housing support tax"
  })
}

test "a phrase that's never closed is refused" with scenarios {
  with_store_of(phrase_rules, phrase_guidance, () => {
    expect run_command(`search s 'rent "child support'`)
      == refused("a phrase needs a closing quote at the end of its last word")
  })
}

test "during a reindex, a phrase is read by each segment's own rules" with scenarios {
  with_store_of(phrase_rules, phrase_guidance, () => {
    start_ignoring_of_your()
    expect found("“proofs of income”") == "housing support"
    _ = sift("reindex s")
    expect found("“proofs of income”") == "housing support tax"
  })
}

test "a phrase counts once for each start, in the title and in the text" with scenarios {
  with_store(() => {
    _ = sift(
      "add s -",
      `{"id":"new","language":"en","title":"Ha ha","text":"ha-ha\nthe — ha x x x"}`,
    )
    add_text("apart", "ha and ha")
    expect sift("search s “ha ha”") == sift("search s x")
  })
}

test "a phrase doesn't read a replaced copy's text" with scenarios {
  with_store(() => {
    add_text("rent", "Rent help")
    var contents = stored_bytes("s/segments/1")
    contents[10] ^= 1  // This is in its block of documents.
    write_file("s/segments/1", contents)
    expect found("“rent help”") == "rent"
    expect run_command("search s “renta ayuda”").exit_code == 4
  })
}

test "a phrase with no terms is ignored, and a repeated one adds nothing" with scenarios {
  with_store(() => {
    expect sift("search s “” “the ?”") == "0 results\n"
    expect sift("search s “” “the ?” “rent” “rent”") == sift("search s rent")
    expect sift("search s “rent” rent") == sift("search s Rent rent")
    expect sift("search s “” '“ No \t forms”' --explain --language en")
      .starts_with(`rules v1  en  "": (ignored)  "No forms": no form` + "\n")
  })
}

test "a passage shows why each result came up" with scenarios {
  with_store_of(phrase_rules, phrase_guidance, () => {
    expect sift(`search s '"child support"' --passages`) == """
      0.574  support  en  rules v1  Child support
        … elsewhere may owe [child] [support¹] each month until the child …
      0.544  tax      en  rules v1  Tax
        [Child-support] payments are not income. Keep proof of …
      2 results

      """
    expect sift("search s “上海” housing office --any --passages") == """
      1.028  housing   en  rules v1  Housing for your child
        Support with rent, and support for each child. …
      0.830  support   en  rules v1  Child support
        … your income to the [office.]
      0.655  shanghai  zh  rules v1  补贴
        申请住房补贴。 [上海居民可以申请。]
      3 results

      """
  })
}

test "a passage is marked by the rules that its result names" with scenarios {
  with_store_of(phrase_rules, phrase_guidance, () => {
    start_ignoring_of_your()
    expect sift(`search s child '"proofs' of 'income"' --language en --explain --passages`) == """
      rules v1  en  child: child  "proofs of income": proof of income
      rules v2  en  child: child  "proofs of income": proof income
      0.673  housing  en  rules v1  Housing for your child
        … each [child.] Send [proof] [of] [income.]
      0.600  support  en  rules v2  Child support
        … turns 18. Bring [proof] of your [income] to the office.
      2 results

      """
  })
}
