// These tests run the real main on a simulated machine.
import file_details
import sim
import tasks
import unicode
import server/scenarios {
  CommandResult, check_all_or_nothing, check_concurrent, read_file, read_file_bytes, run_command,
  write_file,
}
import ./samples { SampleLanguage, SampleRule, SampleWord, text_of }
import ./scenes/helpers {
  add_text, copy_store, failed, files_in, first_rules, food, footnote_rules, footnoted_guidance,
  found, guidance, not_found, on_disk, refused, second_rules, sift, stored_bytes, with_files,
  with_store, with_store_of, yoruba_job, yoruba_rules,
}

test "terms tries a rule file on some words" with scenarios {
  with_files(() => {
    expect sift("terms v1 EN The tax-forms") == "The: (ignored)\ntax-forms: tax form\n"
    expect run_command("terms v1 e_n a") == refused(`"e_n" isn't a language tag`)
    expect run_command("terms bad en a") == refused(
      "bad:2: expected break, replace, join, word, split, ignore, keep, ending or min-stem"
    )
    expect run_command("terms missing en a") == not_found("missing")
    expect run_command("terms v1 en").exit_code == 2
  })
}

test "terms cuts words at the breaks that their language lists" with scenarios {
  with_files(() => {
    write_file(
      "marks",
      "# Marks\r\n[en]\r\nbreak ™ ¹\r\nbreak ²\r\njoin - #\r\nreplace # = sharp\r\n"
        + "ending s\r\n[es]\r\nbreak ₂\r\n",
    )
    words = "SNAP™ benefits¹ $500² forms¹,²rents ¹ e-mail e-¹mail apartment 21 CO₂ C#"
    expect sift("terms marks en '{words}'") == """
      SNAP™: snap
      benefits¹: benefit
      $500²: 500
      forms¹,²rents: form rent
      ¹: (ignored)
      e-mail: e-mail
      e-¹mail: e mail
      apartment: apartment
      21: 21
      CO₂: co2
      C#: csharp

      """
  })
}

test "a footnote mark that's a break hides no word of a text or a query" with scenarios {
  with_store_of(footnote_rules, footnoted_guidance, () => {
    expect sift("search s {each("snap benefits", "snap¹ benefits™")}")
      == "1.658  snap  en  rules v1  Food\n1 result\n"
    expect found("snap¹food") == "snap" and found("snap¹rent --any") == ""
  })
}

test "adding or removing a break reindexes just the documents whose words it changes"
    with scenarios {
  left = "left to do: 1 document to reindex, 1 stale segment to clear\n"
  with_store_of(footnote_rules, footnoted_guidance, () => {
    write_file("second", "[en]\nbreak ™ ¹ ²\nending s\n")
    expect sift("preview s second")
      == "en  $500²  5002 -> 500  1 document\nif this were published, {left}"

    for (file, term, former_term) in [("second", "500", "5002"), ("first", "5002", "500")] {
      expect sift("publish s {file}").ends_with(left)
      expect sift("reindex s").starts_with("reindexed 1 document\n")
      expect found(term) == "rent" and found(former_term) == ""
    }
  })
}

const accented_rules = """
  [es]
  replace á = a
  replace í = i
  replace ó = o
  ignore más la
  keep país
  ending s es
  ending ciones = ción
  ending ísimo = o
  split autoevaluación = auto evaluación

  """

test "terms reads listed words through their language's replace lines" with scenarios {
  with_files(() => {
    write_file("es", accented_rules)
    expect sift("terms es es Más mas país países inscripción inscripciones altísimo autoevaluacion")
      == """
        Más: (ignored)
        mas: (ignored)
        país: pais
        países: pais
        inscripción: inscripcion
        inscripciones: inscripcion
        altísimo: alto
        autoevaluacion: auto evaluacion

        """

    write_file(
      "pt",
      "[es pt]\nignore más está\n[es]\nreplace á = a\n[pt]\nignore você e-mail\n"
        + "[pt]\nreplace ê = e\nreplace - =\n",
    )
    expect sift("terms pt pt más mas está esta você voce e-mail email") == """
      más: (ignored)
      mas: mas
      está: (ignored)
      esta: esta
      você: (ignored)
      voce: (ignored)
      e-mail: (ignored)
      email: (ignored)

      """

    write_file("zh", "[zh]\nword 補貼 住房\nreplace 補 = 补\nreplace 貼 = 贴\n")
    expect sift("terms zh zh 住房補貼 住房补贴") == "住房補貼: 住房 补贴\n住房补贴: 住房 补贴\n"
  })
}

const accented_guidance = """
  \{"id":"escuela","language":"es","title":"Escuela","text":"Las inscripciones abren en enero."}
  \{"id":"renta","language":"es","title":"Renta","text":"Más ayuda para la renta."}
  """

test "a search uses the listed words as replace leaves them, and rules prints them as written"
    with scenarios {
  with_store_of(accented_rules, accented_guidance, () => {
    expect sift("search s más inscripción --passages") == """
      0.641  escuela  es  rules v1  Escuela
        Las [inscripciones] abren en enero.
      1 result

      """
    expect sift("rules s") == accented_rules
  })
}

test "a word is found by the spelling that replace gives it" with scenarios {
  with_store_of(yoruba_rules, yoruba_job, () => {
    expect sift("terms first yo iṣẹ́ isé ise\u{301} ise wọ́n wón won") == """
      iṣẹ́: isé
      isé: isé
      ise\u{301}: isé
      ise: ise
      wọ́n: (ignored)
      wón: (ignored)
      won: won

      """

    expect sift(`search s 'wón "wá isé"' --passages`)
      == "0.288  job  yo  rules v1\n  Wọ́n ń [wá] [iṣẹ́]\n1 result\n"
  })
}

test "accents join their letters after each item of a replace line, from left to right"
    with scenarios {
  with_files(() => {
    write_file("yo", "[yo]\nreplace ẹ é = e\nreplace ó ọ = o\nreplace ṣ = s\n")
    expect sift("terms yo yo iṣẹ́ isé wọ́n wón") == "iṣẹ́: ise\nisé: ise\nwọ́n: wón\nwón: won\n"
  })
}

test "documents are added, replaced and removed" with scenarios {
  with_store(() => {
    expect sift("show s food") == "{food}\n"
    replacement = `{"id":"food","language":"so","title":"","text":"Cunto"}`
    expect sift("add s -", "\n{replacement}\n") == "indexed 1 document with rules v1\n"
    expect sift("show s food") == "{replacement}\n"
    expect read_file_bytes("s/segments/2") is none

    expect sift("remove s rent renta rent") == "removed 2 documents\n"
    expect sift("list s") == "care  en  rules v1\nfood  so  rules v1\n"
    expect run_command("show s rent") == refused(`there's no document "rent"`)
  })
}

test "search names the rules behind each result" with scenarios {
  with_store(() => {
    expect sift("search s the form") == """
      0.145  food  en  rules v1  Food help
      0.134  rent  en  rules v1  Rent help
      0.123  care  en  rules v1  Childcare
      3 results

      """
    expect sift("search s The help-forms --limit 1 --explain") == """
      rules v1  en  The: (ignored)  help-forms: help form
      rules v1  es  The: the        help-forms: help forms
      0.512  food  en  rules v1  Food help
      1 of 2 results

      """
  })
}

test "search needs every word, unless any will do" with scenarios {
  with_store(() => {
    expect found("rent help") == "rent"
    expect found("rent ayuda") == ""
    expect found("rent ayuda --any") == "rent renta"
    expect found("rent ayuda --any --language ES") == "renta"
    expect sift(each("search s the", "search s '?'", "search s ''")) == "0 results\n"
  })
}

test "a word of several terms needs them all" with scenarios {
  with_store(() => {
    add_text("all", "home a buy to")
    for term in ["to", "buy", "a", "home"] {
      add_text("no-{term}", "to buy a home".replace(term, ""))
    }

    expect found(each("to-buy-a-home", "to-buy-a-home --any")) == "all"
  })
}

test "a word of several terms counts as often as the rarest of them" with scenarios {
  with_store(() => {
    add_text("new", "low low low cost housing housing")
    expect sift("search s {each("cost-low-housing", "low-cost-housing", "low-housing-cost")}")
      == sift("search s cost")
    expect sift("search s housing") != sift("search s cost")
  })
}

test "equal scores go by id, even if their arithmetic rounds differently" with scenarios {
  shorter = samples.english("a", "rent x x x x").to_json()
  longer = samples.english("b", "rent rent{" x".repeat(11)}").to_json()
  with_store_of(yoruba_rules, "{shorter}\n{longer}\n{yoruba_job}\n", () => {
    expect sift("search s rent") == "0.223  a  en  rules v1\n0.223  b  en  rules v1\n2 results\n"
    expect sift("search s rent --limit 1") == "0.223  a  en  rules v1\n1 of 2 results\n"
  })
}

const phrase_rules = "[en]\nbreak ¹\nending s\n"

const phrase_guidance = """
  \{"id":"support","language":"en","title":"Child support","text":"A parent who lives elsewhere may owe child support¹ each month until the child turns 18. Bring proof of your income to the office."}
  \{"id":"housing","language":"en","title":"Housing for your child","text":"Support with rent, and support for each child. Send proof of income."}
  \{"id":"tax","language":"en","title":"Tax","text":"Child-support payments are not income. Keep proof of your income."}
  \{"id":"shanghai","language":"zh","title":"补贴","text":"申请住房补贴。 上海居民可以申请。"}
  \{"id":"sea","language":"zh","title":"工伤","text":"海上工作人员可以申请。"}
  """

// Leaves a store of those in the middle of a reindex, in which just "support" has the new rules.
fn start_ignoring_of_your() {
  write_file("second", "{phrase_rules}ignore of your\n")
  expect sift("publish s second")
    == "published rules v2\nleft to do: 3 documents to reindex, 1 stale segment to clear\n"
  expect sift("reindex s --batch 1 --steps 1")
    == "reindexed 1 document\nleft to do: 2 documents to reindex, 1 stale segment to clear\n"
}

test "a phrase finds its terms only in a row" with scenarios {
  with_store_of(phrase_rules, phrase_guidance, () => {
    expect sift(`search s '"child support"'`) == """
      0.574  support  en  rules v1  Child support
      0.544  tax      en  rules v1  Tax
      2 results

      """
    expect found("“上海”") == "shanghai" and found("上海") == "sea shanghai"
    expect found("“child support” rent") == ""
    expect found("“child support” rent --any") == "housing support tax"
  })
}

test "a phrase that's never closed is refused" with scenarios {
  with_store_of(phrase_rules, phrase_guidance, () => {
    expect run_command(`search s 'rent "child support'`)
      == refused("a phrase needs a closing quote at the end of its last word")
  })
}

test "during a reindex, a phrase is read by each segment's own rules" with scenarios {
  with_store_of(phrase_rules, phrase_guidance, () => {
    start_ignoring_of_your()
    expect found("“proofs of income”") == "housing support"
    _ = sift("reindex s")
    expect found("“proofs of income”") == "housing support tax"
  })
}

test "a phrase counts once for each start, in the title and in the text" with scenarios {
  with_store(() => {
    _ = sift(
      "add s -",
      `{"id":"new","language":"en","title":"Ha ha","text":"ha-ha\nthe — ha x x x"}`,
    )
    add_text("apart", "ha and ha")
    expect sift("search s “ha ha”") == sift("search s x")
  })
}

test "a phrase doesn't read a replaced copy's text" with scenarios {
  with_store(() => {
    add_text("rent", "Rent help")
    var contents = stored_bytes("s/segments/1")
    contents[10] ^= 1  // This is in its block of documents.
    write_file("s/segments/1", contents)
    expect found("“rent help”") == "rent"
    expect run_command("search s “renta ayuda”").exit_code == 4
  })
}

test "a phrase with no terms is ignored, and a repeated one adds nothing" with scenarios {
  with_store(() => {
    expect sift("search s “” “the ?”") == "0 results\n"
    expect sift("search s “” “the ?” “rent” “rent”") == sift("search s rent")
    expect sift("search s “rent” rent") == sift("search s Rent rent")
    expect sift("search s “” '“ No \t forms”' --explain --language en")
      .starts_with(`rules v1  en  "": (ignored)  "No forms": no form` + "\n")
  })
}

test "a passage shows why each result came up" with scenarios {
  with_store_of(phrase_rules, phrase_guidance, () => {
    expect sift(`search s '"child support"' --passages`) == """
      0.574  support  en  rules v1  Child support
        … elsewhere may owe [child] [support¹] each month until the child …
      0.544  tax      en  rules v1  Tax
        [Child-support] payments are not income. Keep proof of …
      2 results

      """
    expect sift("search s “上海” housing office --any --passages") == """
      1.028  housing   en  rules v1  Housing for your child
        Support with rent, and support for each child. …
      0.830  support   en  rules v1  Child support
        … your income to the [office.]
      0.655  shanghai  zh  rules v1  补贴
        申请住房补贴。 [上海居民可以申请。]
      3 results

      """
  })
}

test "a passage is marked by the rules that its result names" with scenarios {
  with_store_of(phrase_rules, phrase_guidance, () => {
    start_ignoring_of_your()
    expect sift(`search s child '"proofs' of 'income"' --language en --explain --passages`) == """
      rules v1  en  child: child  "proofs of income": proof of income
      rules v2  en  child: child  "proofs of income": proof income
      0.673  housing  en  rules v1  Housing for your child
        … each [child.] Send [proof] [of] [income.]
      0.600  support  en  rules v2  Child support
        … turns 18. Bring [proof] of your [income] to the office.
      2 results

      """
  })
}

test "a passage adds one safe line if the text has a word, and changes no other" (
  title: Text,
  text: Text,
) with scenarios {
  with_files(() => {
    _ = sift("init s v1")
    _ = sift("add s -", Document { id: "a", language: "en", title: "Rent {title}", text }.to_json())
    (printed, plain) = (sift("search s rent --passages"), sift("search s rent"))
    var lines = printed.lines()
    if not unicode.trim(text).is_empty() {
      added = lines.remove(1)
      expect added.starts_with("  ") and not added.chars.any(c => c.is_unsafe_to_print())
    }

    expect lines == plain.lines()
    expect sift("search s rent --passages --limit 0") == "0 of 1 result\n"
  })
}

test "a passage's control characters are replaced as a title's are" with scenarios {
  with_store(() => {
    add_text("new", "\u{1B}due\u{200E} \u{9B}2J")
    expect sift("search s due --passages").lines()[1] == "  [\u{FFFD}due\u{FFFD}] \u{FFFD}2J"
  })
}

test "after a rule change, each segment is searched by its own rules" with scenarios {
  with_store(() => {
    expect sift("publish s v2")
      == "published rules v2\nleft to do: 2 documents to reindex, 1 stale segment to clear\n"
    _ = sift("add s -", `{"id":"new","language":"en","text":"Families"}`)
    expect sift("status s") == """
      rules v2, 5 documents
      segment  state    built with  read by  documents  affected  superseded
      1        stale    v1          v1               3         2           0
      2        current  v1          v2               1         0           0
      3        current  v2          v2               1         0           0
      left to do: 2 documents to reindex, 1 stale segment to clear

      """
    expect sift("search s families --language en --explain") == """
      rules v1  en  families: familie
      rules v2  en  families: family
      1.000  new   en  rules v2
      0.629  rent  en  rules v1  Rent help
      2 results

      """
  })
}

test "a segment that's declared current reads queries by the new rules" with scenarios {
  with_store(() => {
    _ = sift("add s -", `{"id":"new","language":"en","text":"city"}`)
    expect found("cities") == ""
    _ = sift("publish s v2")
    expect found("cities") == "new"
  })
}

test "a reindex takes the affected documents first, and they stay searchable" with scenarios {
  with_store(() => {
    _ = sift("publish s v2")
    expect found("family") == "care" and found("child") == ""

    expect sift("reindex s --batch 1 --steps 1")
      == "reindexed 1 document\nleft to do: 1 document to reindex, 1 stale segment to clear\n"
    expect found("family") == "care rent" and found("child") == ""
    expect found("forms") == "care food rent"

    expect sift("reindex s") == """
      reindexed 1 document
      repacked the unaffected documents of segment 1
      nothing left to do: every segment is current

      """
    expect found("child") == "care" and found("forms") == "care food rent"
    expect sift("search s renta") == "0.288  renta  es  rules v2  Ayuda\n1 result\n"
    expect read_file_bytes("s/segments/1") is none and read_file_bytes("s/segments/2") is not none
    expect run_command("reindex s --batch 0").exit_code == 2
  })
}

test "one step repacks the small segments together, after the affected documents" with scenarios {
  with_store(() => {
    _ = sift("add s -", guidance.replace(`"id":"`, `"id":"new-`))
    _ = sift("publish s v2")
    expect sift("reindex s --steps 2") == """
      reindexed 4 documents
      repacked the unaffected documents of segment 1
      repacked the unaffected documents of segment 3
      nothing left to do: every segment is current

      """
    expect found("renta") == "new-renta renta"
  })
}

test "a store of several languages and a repeated id goes through a rule change" with scenarios {
  first_input = """
    \{"id":"rent","language":"en","text":"Rent for families"}
    \{"id":"food","language":"en","text":"Old pantries"}

    \{"id":"renta","language":"es","text":"La renta"}
    \{"id":"food","language":"en","text":"New forms"}

    """
  second_input = """
    \{"id":"care","language":"en","text":"Care in cities"}
    \{"id":"ajuda","language":"pt-BR","text":"Ajuda à família"}

    """

  with_files(() => {
    write_file("first", "[en]\nending s\n")
    write_file("second", "[en]\nending s\nending ies = y\n")
    expect sift("init s first") == "made a store with rules v1\n"
    expect sift("add s -", first_input) == "indexed 4 documents with rules v1\n"
    expect sift("add s -", second_input) == "indexed 2 documents with rules v1\n"
    expect sift("publish s second")
      == "published rules v2\nleft to do: 2 documents to reindex, 2 stale segments to clear\n"
    expect run_command("remove s renta nosuch") == refused(`there's no document "nosuch"`)

    // The old copy of "food" has a word that changes, but it's superseded and not affected.
    expect sift("status s") == """
      rules v2, 5 documents
      segment  state  built with  read by  documents  affected  superseded
      1        stale  v1          v1               3         1           1
      2        stale  v1          v1               2         1           0
      left to do: 2 documents to reindex, 2 stale segments to clear

      """
    expect sift("reindex s --steps 2") == """
      reindexed 2 documents
      repacked the unaffected documents of segment 1
      repacked the unaffected documents of segment 2
      nothing left to do: every segment is current

      """
    expect sift("compact s") == "the store has 1 segment\n"
  })
}

test "a stale segment is still reported once its affected documents have gone" with scenarios {
  left = "left to do: 0 documents to reindex, 1 stale segment to clear\n"
  with_store(() => {
    _ = sift("publish s v2")
    for command in ["reindex s --steps 1", "status s", "preview s v2", "publish s v2"] {
      expect sift(command).ends_with(left)
    }
  })
}

test "a preview lists the words that would change, and changes nothing" with scenarios {
  with_store(() => {
    _ = sift("add s -", `{"id":"new","language":"en","text":"families"}`)
    before = sift("status s")
    expect sift("preview s v2") == """
      en  families   familie -> family        2 documents
      en  Childcare  childcare -> child care  1 document
      if this were published, left to do: 3 documents to reindex, 2 stale segments to clear

      """
    expect sift("status s") == before

    _ = sift("remove s care")
    expect not sift("preview s v2").contains("Childcare")
  })
}

test "a long word doesn't widen the other lines of a preview" with scenarios {
  with_store(() => {
    before = sift("preview s v2").lines()[..2].join("\n")
    add_text("image", "x".repeat(500) + "ies")
    expect sift("preview s v2").starts_with(before)
  })
}

test "a long field adds just a few copies of itself to what's printed" with scenarios {
  long = "x".repeat(5000)
  plain = Document { id: "new", language: "en", text: "forms" }
  unusual = each(
    Document { ..plain, id: long },
    Document { ..plain, language: long },
    Document { ..plain, title: "{long}ies" },
    Document { ..plain, text: "forms {long}ies" },
  )

  others = List.filled_by(20, at => Document { ..plain, id: "d{at}", text: "forms word{at}ies" })
  commands = ["list s", "search s forms --limit 99 --explain", "preview s v2", "status s"]
  with_store(() => {
    _ = sift("add s -", others.map(other => other.to_json()).join("\n"))
    sizes_before = commands.map(command => sift(command).size)
    _ = sift("add s -", unusual.to_json())

    // A preview prints a word with its terms before and after.
    for at, command in commands { expect sift(command).size - sizes_before[at] < 4 * long.size }
  })
}

test "a document can't send control characters to the terminal" with scenarios {
  with_store(() => {
    _ = sift("add s -", `{"id":"new","language":"en","title":"\u001bfamilies","text":""}`)
    expect not sift(each("search s families", "preview s v2", "show s new")).has('\u{1B}')
  })
}

test "show escapes the one-character form of a terminal's escape sequence" with scenarios {
  with_store(() => {
    line = `{"id":"new","language":"en","title":"\u009b2J","text":""}`
    _ = sift("add s -", line)
    expect sift("show s new") == "{line}\n"
  })
}

test "going back to the old rules leaves nothing to do" with scenarios {
  with_store(() => {
    _ = sift("publish s v2")
    expect sift("publish s v2").starts_with("no change from rules v2\n")
    expect sift("publish s v1")
      == "published rules v3\nnothing left to do: every segment is current\n"
    expect sift("rules s") == first_rules and sift("rules s 2") == second_rules
    expect run_command("rules s 4") == refused("there are no rules v4")
  })
}

test "a rule file that differs by one letter makes a new version" with scenarios {
  with_store(() => {
    write_file("draft", first_rules.replace("la", "el"))
    expect sift("publish s draft").starts_with("published rules v2\n")
  })
}

test "compacting changes no answer, and leaves stale segments alone" with scenarios {
  with_store(() => {
    for command in ["publish s v2", "reindex s --batch 1 --steps 1"] { _ = sift(command) }
    before = sift("search s family forms renta --any")
    expect sift("compact s") == "the store has 2 segments\n"
    expect sift("search s family forms renta --any") == before
  })
}

test "an input that overflows a segment is still one change" with scenarios {
  full = List
    .filled_by(4096, at => `{"id":"N","language":"en","text":"a"}`.replace("N", "{at}"))
    .join("\n")
  with_files(() => {
    _ = sift("init s v1")
    expect run_command("add s -", input: "{full}\n{food.replace("en", "?")}")
      == refused(`-:4097: "?" isn't a language tag`)
    expect sift("list s") == ""

    // The last line wins, though the first is in another segment.
    _ = sift("add s -", "{food.replace("No", "Two")}\n{full}\n{food}")
    expect sift("compact s") == "the store has 2 segments\n"
    expect sift("show s food") == "{food}\n"
    expect sift("search s a --limit 0") == "0 of 4,096 results\n"
  })
}

test "a request with a mistake in it changes nothing" with scenarios {
  with_store(() => {
    before = sift("list s")
    expect run_command("remove s rent nothing") == refused(`there's no document "nothing"`)
    expect run_command(
      "add s -",
      input: food.replace("food", "new") + "\n" + food.replace("en", "?"),
    ) == refused(`-:2: "?" isn't a language tag`)
    expect run_command("init s v1") == refused("a new store needs an empty folder")
    expect run_command("init . v1") == refused("a new store needs an empty folder")
    expect run_command("add other food") == refused("there's no store in that folder")
    expect sift("list s") == before
  })
}

// Every command that takes a rule file has to refuse this one, and change nothing.
fn expect_rules_refused(source: Str, line_number: Int, message: Str) {
  with_store(() => {
    write_file("draft", source)
    for command in ["init t draft", "preview s draft", "publish s draft", "terms draft en forms"] {
      expect run_command(command) == refused("draft:{line_number}: {message}")
    }

    expect sift("rules s") == first_rules and read_file_bytes("t/catalog") is none
  })
}

test "a comment after a rule is refused" with scenarios {
  expect_rules_refused(
    "[en]\nending s\nignore the  # common words\n",
    3,
    "a comment needs a line of its own",
  )
}

test "a rule file whose lines end in a lone carriage return is refused" with scenarios {
  expect_rules_refused(
    "# Our rules\r[en]\rending s\r",
    1,
    "a carriage return needs a line feed after it",
  )
}

test "a listed word that replace leaves empty is refused" with scenarios {
  expect_rules_refused(
    "[ru]\nignore и\nending ь\nreplace ь =\n",
    3,
    "replace leaves nothing of a word on this line",
  )
}

test "two endings that come out the same are refused if their results don't" with scenarios {
  expect_rules_refused(
    "[es]\nending ías = ía\nending ias = ia\nending ía = er\nending ia = o\nreplace í = i\n",
    5,
    "an earlier line gives this word or ending another result",
  )
}

test "two endings come out the same once their accents have joined their letters" with scenarios {
  expect_rules_refused(
    "[yo]\nreplace ẹ = e\nending ẹ́ = a\nending é = o\n",
    4,
    "an earlier line gives this word or ending another result",
  )
}

test "a correction whose id has a stray space is refused, with the rest of its input"
    with scenarios {
  with_store_of(footnote_rules, footnoted_guidance, () => {
    write_file(
      "correction",
      """
        \{"id":"care","language":"en","text":"Child care"}
        \{"id":"snap ","language":"en","title":"Food","text":"New SNAP benefits"}
        """,
    )
    expect run_command("add s correction")
      == refused("correction:2: an id can't begin or end with whitespace")
    expect sift("list s") == "rent help  en  rules v1\nsnap       en  rules v1\n"
    expect sift("search s snap benefits") == "1.658  snap  en  rules v1  Food\n1 result\n"
  })
}

const spaces_and_format_characters: List<Char> = List
  .filled_by(0x10000, code => code)
  .filter_map(code => Char.of(u32(code)))
  .filter(c => unicode.category(c) is :space_separator | :format)

test "add takes just the ids that can be read back from list's table" with scenarios {
  c = each(spaces_and_format_characters)
  with_files(() => {
    _ = sift("init s v1")
    for id in ["{c}snap", "sn{c}ap", "snap{c}"] {
      reads_back = unicode.trim(unicode.format_table([[id]], [])) == id
      outcome = run_command("add s -", input: food.replace("food", id))
      expect outcome.exit_code == if reads_back { 0 } else { 1 }

      listed =
        sift("list s").split('\n').map(line => "{unicode.trim(line.trim_suffix("en  rules v1"))}")
      expect listed.has(id) == reads_back and not listed.has("snap")
    }
  })
}

test "init doesn't overwrite a rule file that's kept as rules/1" with scenarios {
  with_files(() => {
    write_file("office/rules/1", second_rules)
    expect run_command("init office v1") == refused("a new store needs an empty folder")
    expect read_file("office/rules/1") == second_rules
  })
}

test "a change removes the files that earlier ones left" with scenarios {
  with_store(() => {
    write_file("s/segments/9", "from an interrupted change")
    _ = sift("remove s rent")
    expect read_file_bytes("s/segments/9") is none
  })
}

fn damaged(message: Str) -> CommandResult { failed(4, message) }

fn garbled(file: Str) -> CommandResult { damaged("{file} is damaged") }

fn missing(file: Str) -> CommandResult { damaged("{file} is missing, so the store is damaged") }

test "a damaged file is named" with scenarios {
  (file, command) =
    each(("s/catalog", "list s"), ("s/rules/1", "add s food"), ("s/segments/2", "show s food"))

  with_store(() => {
    var contents = stored_bytes(file)
    contents[10] ^= 1
    write_file(file, contents)
    expect run_command(command) == garbled(file)
  })
}

test "a segment's missing file is damage" with scenarios {
  with_store(() => {
    scenarios.remove_file("s/segments/1")
    expect run_command(each("verify s", "search s forms")) == missing("s/segments/1")
  })
}

test "a command reports a missing file as damage exactly when it would a garbled one"
    with scenarios {
  (lost, files) = each(
    ("s/segments/1", "s/segments/1"),
    ("s/segments/2", "s/segments/2"),
    ("s/rules/1", "s/rules/1"),
    ("s/rules/2", "s/rules/2"),
    ("s/segments", "s/segments/1 s/segments/2 s/segments/3"),
    ("s/rules", "s/rules/1 s/rules/2"),
  )
  command = each(
    "add s food",
    "remove s rent",
    "show s food",
    "list s",
    "search s forms",
    "preview s v1",
    "publish s v1",
    "reindex s",
    "status s",
    "compact s",
    "verify s",
    "rules s",
    "rules s 1",
  )

  with_store(() => {
    add_text("new", "rent")
    _ = sift("publish s v2")
    copy_store("s", "sound")
    for file in files.words() { write_file(file, "garbled") }
    if_garbled = run_command(command)

    copy_store("sound", "s")
    on_disk(() => io.remove_tree(system.any_path(lost)))
    outcome = run_command(command)
    if if_garbled.exit_code == 4 {
      warning = "sift: couldn't remove unused files: \"s/segments\": no such file or folder\n"
      expect CommandResult { ..outcome, stderr: outcome.stderr.trim_prefix(warning) }
        == missing(if_garbled.stderr.words().list()[1])
    } else {
      // With no folder for segments, there's nothing to save one in, or for a reader to lock.
      needs_folder = lost == "s/segments" and command != "remove s rent"
      expect outcome.exit_code == if needs_folder { 3 } else { 0 }
    }
  })
}

test "with no folder for segments, a reader that needs none of them names the folder"
    with scenarios {
  with_store(() => {
    on_disk(() => io.remove_tree("s/segments"))
    expect run_command("list s") == not_found("s/segments")
    expect run_command("show s nothing") == refused(`there's no document "nothing"`)
  })
}

test "a file that's there but can't be read isn't damage" with scenarios {
  file = each("s/segments/1", "s/rules/1")
  with_store(() => {
    scenarios.main_host().edit_disk(disk => disk.denied.push(file))
    expect run_command("verify s").exit_code == 3
  })
}

// Swaps the first segment for that of another store, so that its checksums are right.
fn swap_first_segment(other_rules: Str, other_guidance: Str) {
  write_file("other", other_rules)
  for command in ["init t other", "add t -"] { _ = sift(command, other_guidance) }
  write_file("s/segments/1", stored_bytes("t/segments/1"))
}

test "verify notices a segment from another store, whose checksums are right" with scenarios {
  wrong_documents = "doesn't have the documents that the catalog says"
  (other_rules, other_guidance, problem) = each(
    ("", "{guidance}", "differs from a fresh index of its documents"),
    (
      first_rules,
      guidance.replace("families", "people"),
      "has other affected documents than the catalog says",
    ),
    (first_rules, guidance.replace(`"rent"`, `"other"`), wrong_documents),
    (first_rules, guidance.replace("La renta", "La"), wrong_documents),
    (first_rules, guidance.replace("La renta", "La renta baja"), wrong_documents),
    (first_rules, guidance.replace(`"es"`, `"gl"`).replace("La renta", "renta"), wrong_documents),
    (first_rules, guidance.lines()[..2].join("\n"), wrong_documents),
  )

  with_store(() => {
    _ = sift("publish s v2")
    expect sift("verify s") == "every segment matches a fresh index of its documents\n"

    swap_first_segment(other_rules, other_guidance)
    expect run_command("verify s") == damaged("segment 1 {problem}")
  })
}

test "a segment from another store can't bring a removed document back" with scenarios {
  command = each("compact s", "reindex s", "show s renta")
  other_guidance = each(guidance.replace(`"renta"`, `"rent"`), guidance.lines()[..2].join("\n"))
  with_store(() => {
    _ = sift("remove s rent care")
    if command == "reindex s" { _ = sift("publish s v2") }  // This gives it work to do.
    before = sift("list s")

    swap_first_segment(first_rules, other_guidance)
    expect run_command(command) == garbled("s/segments/1")
    expect sift("list s") == before
  })
}

test "a search reports a segment that has words in a document with none" with scenarios {
  with_files(() => {
    _ = sift("init s v1")
    _ = sift("add s -", guidance.replace("Ayuda", "").replace("La renta", "La"))
    swap_first_segment(first_rules, guidance)
    expect run_command("search s renta") == garbled("s/segments/1")
  })
}

test "a segment that was built by other rules isn't merged" with scenarios {
  with_store(() => {
    swap_first_segment("", guidance)
    expect run_command("compact s")
      == damaged("segment 1 differs from a fresh index of its documents")
  })
}

// A store of one segment, whose rules have changed once.
data SampleStore { rules: [SampleRule; 2], documents: [(SampleLanguage, SampleWord?); 2] }

fn SampleStore.make(self, folder: Str) {
  lines = List.filled_by(@documents.size, at => {
    (language, word) = @documents[at]
    Document { id: "d{at}", language: language.tag, text: word?.text else "" }.to_json()
  })

  for at, rule in @rules { write_file("rules{at}", "# Draft {at}\n{rule.lines}") }
  _ = sift("init {folder} rules0")
  _ = sift("add {folder} -", lines.join("\n"))
  _ = sift("publish {folder} rules1")
}

test "with a file from another store, a command succeeds or reports damage that verify finds" (
  ours: SampleStore,
  theirs: SampleStore,
) with scenarios {
  file = each("segments/1", "rules/1", "rules/2", "catalog")
  with_files(() => {
    ours.make("s")
    theirs.make("t")
    write_file("s/{file}", stored_bytes("t/{file}"))

    is_damaged = run_command("verify s").exit_code == 4
    for command in [
      "search s --any {text_of(SampleWord.all)}",
      "search s --any --passages {SampleWord.all.map(word => "“{word.text}”").join(" ")}",
      "show s d1",
      "preview s v2",
      "remove s d0",
      "reindex s",
      "compact s",
      "status s",
    ] {
      code = run_command(command).exit_code
      expect code == 0 or (is_damaged and code == 4)
    }
  })
}

const saved_files = embed "../test/saved/"

// An earlier build saved each of these in the middle of a reindex, and gave the answers in its
// session.txt. Never save one again to make a test pass, since people have stores like it. For a
// new format, add another.
table SavedStore | folder: Str {
  // It has every kind of rule, superseded copies, and a segment of several blocks.
  earliest       | ""
  // Its rule files have comments after rules and lone carriage returns, and its ids have stray
  // spaces and direction marks.
  lenient        | "lenient/"
  // It's from before `replace` applied to listed words. Its first rule file would now be refused,
  // and its second would give other terms.
  accents        | "accents/"
  // It's from before accents joined their letters after `replace`. Its first rule file has no such
  // line, its second would now be refused, and its third would give other terms.
  tones          | "tones/"
}

fn with_saved_store(saved: SavedStore, scene: fn()) {
  with_files(() => {
    _ = sift("init s v1")  // This makes the empty folder, which git doesn't keep.
    for (path, contents) in saved_files {
      name = path.strip_prefix("{saved.folder}store/") else continue
      write_file("s/{name}", contents)
    }

    scene()
  })
}

test "each store that an earlier build saved still answers as it did" with scenarios {
  saved = each(SavedStore.all)
  (_, session) = saved_files.first_where(((path, _)) => path == "{saved.folder}session.txt")
    else panic("each saved store has a session")

  with_saved_store(saved, () => {
    for exchange in session.utf8_lossy().trim_prefix("$ ").split_text("$ ") {
      (command, printed) = exchange.cut('\n')
      expect printed == sift(command)
    }
  })
}

test "a store that an earlier build saved answers phrases with no reindex" with scenarios {
  with_saved_store(:earliest, () => {
    expect found("“city news” “q112 q113” “住房” --any") == "news/en office/16 rent/zh"
    expect found("“news city” “q112 q114” “房住” --any") == ""
  })
}

test "add refuses an id that looks like another, even if the store has it" with scenarios {
  (id, message) = each(
    ("snap ", "an id can't begin or end with whitespace"),
    ("\u{A0}rent", "an id can't begin or end with whitespace"),
    ("ca\u{200E}re", "an id can't have a direction mark"),
  )

  with_saved_store(:lenient, () => {
    expect run_command("add s -", input: sift("show s '{id}'")) == refused("-:1: {message}")
  })
}

test "publishing a saved version's file again gives searches the terms that terms shows"
    with scenarios {
  finishes_reindex_first = each(false, true)
  with_saved_store(:accents, () => {
    if finishes_reindex_first { _ = sift("reindex s") }
    write_file("same", sift("rules s"))
    expect sift("preview s same").contains("inscripción -> inscripcion")
    expect sift("publish s same").starts_with("published rules v3\n")
    expect sift("publish s same").starts_with("no change from rules v3\n")
    expect found("inscripciones") == "escuela" and found("más") == "renta"

    _ = sift("reindex s")
    expect found("inscripción") == "escuela" and found("más") == ""
    for word in ["más", "país", "inscripciones"] {
      expect sift("search s {word} --language es --explain")
        .starts_with("rules v3  es  {sift("terms same es {word}")}")
    }

    expect sift("verify s") == "every segment matches a fresh index of its documents\n"
  })
}

test "publishing a saved version's file again reindexes just the documents that it changes"
    with scenarios {
  with_saved_store(:accents, () => {
    _ = sift("reindex s")
    write_file("same", sift("rules s"))
    expect sift("publish s same")
      == "published rules v3\nleft to do: 2 documents to reindex, 1 stale segment to clear\n"
  })
}

test "publishing a saved version's file again makes one new version if it has a replace line"
    with scenarios {
  with_saved_store(:earliest, () => {
    write_file("same", sift("rules s"))
    expect sift("publish s same").starts_with("published rules v3\n")
    expect sift("publish s same").starts_with("no change from rules v3\n")
  })
}

test "publishing a saved version's file again joins its accents" with scenarios {
  with_saved_store(:tones, () => {
    write_file("same", sift("rules s"))
    expect sift("publish s same")
      == "published rules v4\nleft to do: 3 documents to reindex, 2 stale segments to clear\n"
    expect found("isé") == "plain"

    _ = sift("reindex s")
    expect found("isé") == "job plain" and found("oúnjé") == "help" and found("wón") == ""
    expect sift("verify s") == "every segment matches a fresh index of its documents\n"
  })
}

test "publishing a saved version's file again does nothing if it has no replace line"
    with scenarios {
  with_saved_store(:tones, () => {
    _ = sift("init t v1")
    write_file("t/rules/1", stored_bytes("s/rules/1"))
    write_file("same", sift("rules t"))
    expect sift("publish t same").starts_with("no change from rules v1\n")
  })
}

test "whatever fails, a store is made whole or not at all" with scenarios {
  with_files(() => check_all_or_nothing("init s v1", reads: ["list s"]))
}

test "whatever fails, documents change all together or not at all" with scenarios {
  command = each("add s -", "remove s food rent")
  input = "{food.replace("No", "Two")}\n{food.replace("food", "new")}"

  // If the disk fails as the vacated segment is removed, that file stays until the next change.
  with_store(
    () => check_all_or_nothing(
      command,
      input: input,
      reads: ["list s", "show s food"],
      ignored_files: ["s/segments/2"],
    )
  )
}

test "whatever fails, rules are published whole or not at all" with scenarios {
  with_store(() => check_all_or_nothing("publish s v2", reads: ["status s", "search s forms"]))
}

test "whatever fails, a step of reindexing is taken whole or not at all" with scenarios {
  // What's left is one step: to reindex the first segment's documents, or else to repack them.
  removal = each("remove s renta", "remove s rent care")
  with_store(() => {
    for command in ["publish s v2", removal] { _ = sift(command) }
    check_all_or_nothing(
      "reindex s",
      reads: ["status s", "search s forms renta --any"],
      ignored_files: ["s/segments/1"],
    )
  })
}

test "whatever fails, segments are merged whole or not at all" with scenarios {
  with_store(
    () => check_all_or_nothing("compact s", reads: ["status s", "search s forms"], ignored_files: [
      "s/segments/1", "s/segments/2",
    ])
  )
}

table Concurrent | arguments: Str {
  add            | "add s guidance"
  remove         | "remove s food rent"
  publish        | "publish s v1"
  reindex        | "reindex s --steps 1"
  search         | "search s forms"
  show           | "show s food"
}

test "two commands at once act as if one ran after the other" (
  first: Concurrent,
  second: Concurrent,
) with scenarios {
  with_store(() => {
    _ = sift("publish s v2")
    check_concurrent(first.arguments, second.arguments, reads: ["list s", "status s"])
  })
}

test "of two inits at once, one is refused and the other's rules are kept" with scenarios {
  with_files(() => check_concurrent("init s v1", "init s v2", reads: ["rules s"]))
}

// Searches again and again while a command waits for a slow disk.
fn expect_quick_searches_during(command: Str) {
  sync_time = 1s
  scenarios.main_host().set_disk_fault(:slow(sync_time))
  writer = scenarios.start_command(command)
  while writer.wait_for_exit(sync_time / 4) is none {
    start = Clock.monotonic()
    expect found("renta") == "renta"
    expect Clock.monotonic() - start < sync_time / 4
  }

  expect writer.exit_code() == 0
}

test "a search never waits for a writer's disk" with scenarios {
  command = each("compact s", "add s guidance", "remove s food", "publish s v2", "reindex s")
  with_store(() => {
    if command == "reindex s" { _ = sift("publish s v2") }  // This gives it work to do.
    write_file("s/segments/9", "from an interrupted change")
    expect_quick_searches_during(command)
  })
}

// Each merge is a change of its own, so the segments that are left depend on the order. The answers
// mustn't.
test "a command beside compact does what it would have done alone" with scenarios {
  command = each(
    "add STORE revised",
    "remove STORE food rent",
    "publish STORE v1",
    "reindex STORE",
    "compact STORE",
    "search STORE forms",
    "verify STORE",
  )

  with_files(() => {
    write_file("revised", food.replace("No forms", "Families"))
    for step in [
      "init STORE v1",
      "add STORE guidance",
      "add STORE food",
      "publish STORE v2",
      "reindex STORE --batch 1 --steps 1",
    ] {
      _ = in_both_stores(step)
    }

    alone = sift(command.replace("STORE", "t"))
    racing: List<Text> = ["compact s", command.replace("STORE", "s")]
    printed = simulate(only: [], () => tasks.map(racing, arguments => sift(arguments)))

    // The others print the numbers of segments, or how many there are.
    if command.cut(' ').0 is "add" | "remove" | "search" | "verify" { expect printed[1] == alone }

    _ = in_both_stores("reindex STORE")
    for reading in ["verify STORE", "list STORE", "search STORE family forms renta --any"] {
      (raced, unraced) = in_both_stores(reading)
      expect raced == unraced
    }
  })
}

fn in_both_stores(command: Str) -> (Text, Text) {
  (sift(command.replace("STORE", "s")), sift(command.replace("STORE", "t")))
}

const replaced = failed(3, "the store was replaced while this command ran")

fn move(from: Str, to: Str) {
  on_disk(() => io.rename("./{from}", "./{to}", durable: false))
}

test "a store that's restored while an add waits for input keeps its documents" with scenarios {
  with_files(() => {
    _ = sift("init s v1")
    for id in ["a", "b", "c"] { add_text(id, "rent") }
    copy_store("s", "backup")
    _ = sift("remove s b c")

    adding = scenarios.start_command("add s -")
    expect adding.wait_for_exit(1s) is none
    move("s", "mistaken")
    move("backup", "s")
    adding.type_text(food)
    adding.close_input()

    code = adding.wait_for_exit(1s)
    expect found("rent") == "a b c"
    expect code == replaced.exit_code and adding.stderr() == replaced.stderr
  })
}

// Every command that changes a store. The reindex takes three steps.
table Changing | arguments: Str {
  add          | "add STORE guidance"
  remove       | "remove STORE renta"
  publish      | "publish STORE v1"
  reindex      | "reindex STORE --batch 1"
  compact      | "compact STORE"
}

// Every command has work to do in s, and `other` has files of each name that they write or remove.
fn with_two_stores(scene: fn()) {
  with_store(() => {
    add_text("new", "rent")
    for command in ["publish s v2", "init other v2", "publish other v1"] { _ = sift(command) }
    for at in 0..7 { _ = sift("add other -", food.replace("food", "other{at}")) }
    _ = sift("publish other v2")
    scene()
  })
}

type Swap = moved | deleted_first | link_switched

// Puts a copy of `source` at `folder`, and a copy of `other` beside it.
fn Swap.prepare(self, source: Str, folder: Str) {
  for (from, to) in [("{source}", "{folder}"), ("other", "{folder}.next")] {
    if self is :link_switched {
      copy_store(from, "{to}.real")
      on_disk(() => file_details.make_symlink(system.any_path("{to}.real"), "./{to}"))
    } else {
      copy_store(from, to)
    }
  }
}

fn Swap.carry_out(self, folder: Str) {
  match self {
    :moved => move(folder, "{folder}.old")
    :deleted_first => on_disk(() => io.remove_tree("./{folder}", durable: false))
    :link_switched => {}
  }

  move("{folder}.next", folder)
}

// Swaps the store before each of the command's file operations in turn.
fn expect_swap_is_harmless(arguments: Str, source: Str, swap: Swap) {
  copy_store(source, "alone")
  undisturbed = sift(arguments.replace("STORE", "alone"))
  (before, newcomer) = (files_in(source), files_in("other"))

  folder = "live"
  real_folder = if swap is :link_switched { "live.real" } else { folder }
  var has_found_store = false, operation = 0
  loop {
    operation += 1
    for name in on_disk(() => io.list_names(".")) {
      if name.starts_with(folder) { on_disk(() => io.remove_tree("./{name}", durable: false)) }
    }

    swap.prepare(source, folder)
    (outcome, swapped) = sim.pause_at_file_operation(
      operation,
      1m,
      () => run_command(arguments.replace("STORE", folder)),
      _ => {
        had_begun = has_found_store or files_in(folder) != before
        had_finished = read_file_bytes("{real_folder}/catalog") == read_file_bytes("alone/catalog")
        swap.carry_out(folder)
        (had_begun, had_finished)
      },
    )

    (had_begun, had_finished) = swapped else break

    // Until it has opened a folder, the newcomer is its own store.
    has_found_store = had_begun or outcome == replaced
    if not has_found_store { continue }

    expect files_in(folder) == newcomer
    if outcome.exit_code == 0 {
      expect outcome.stdout == undisturbed
      expect had_finished
    } else {
      expect (outcome.exit_code, outcome.stderr) == (replaced.exit_code, replaced.stderr)
    }
  }

  expect has_found_store
}

test "whenever a store is swapped for another, the command leaves the newcomer alone"
    with scenarios {
  with_two_stores(() => expect_swap_is_harmless(each(Changing.all).arguments, "s", each(Swap.all)))
}

test "init leaves alone a store that takes the place of its empty folder" with scenarios {
  with_two_stores(() => {
    on_disk(() => io.make_folders("empty"))
    expect_swap_is_harmless("init STORE v1", "empty", each(Swap.all))
  })
}

test "a store that's copied into the folder while a command waits for the disk is left alone"
    with scenarios {
  command = each(Changing.all)
  with_two_stores(() => {
    newcomer = files_in("other")
    scenarios.main_host().set_disk_fault(:slow(1s))
    var syncs = 0
    loop {
      folder = "live{syncs}"
      copy_store("s", folder)
      writer = scenarios.start_command(command.arguments.replace("STORE", folder))
      if writer.wait_for_exit(1s * syncs + 500ms) is not none { break }

      copy_store("other", folder)
      code = writer.wait_for_exit(1m)
      after = files_in(folder)
      expect newcomer.all((name, contents) => after.get(name) == contents)
      expect code == 0 or (code == replaced.exit_code and writer.stderr() == replaced.stderr)
      syncs += 1
    }

    expect syncs >= 2
  })
}

test "writers that wait for input or for their turn don't go on in the newcomer" with scenarios {
  swap = each(Swap.all)
  with_two_stores(() => {
    swap.prepare("s", "live")
    waiting: List<Text> = ["add live -"]
    writers = (
      waiting + Changing.all.map(command => command.arguments.replace("STORE", "live"))
    ).map(arguments => {
      writer = scenarios.start_command(arguments)
      expect writer.wait_for_exit(500ms) is none
      writer
    })

    swap.carry_out("live")
    writers[0].close_input()
    for writer in writers {
      expect writer.wait_for_exit(1s) == replaced.exit_code and writer.stderr() == replaced.stderr
    }

    expect files_in("live") == files_in("other")
  })
}
