// Adding, showing and removing documents, and which requests are refused.
import unicode
import server/scenarios { read_file_bytes, run_command, write_file }
import ./helpers {
  food, footnote_rules, footnoted_guidance, refused, sift, with_files, with_store, with_store_of,
}

test "documents are added, replaced and removed" with scenarios {
  with_store(() => {
    expect sift("show s food") == "{food}\n"
    replacement = `{"id":"food","language":"so","title":"","text":"Cunto"}`
    expect sift("add s -", "\n{replacement}\n") == "indexed 1 document with rules v1\n"
    expect sift("show s food") == "{replacement}\n"
    expect read_file_bytes("s/segments/2") is none

    expect sift("remove s rent renta rent") == "removed 2 documents\n"
    expect sift("list s") == "care  en  rules v1\nfood  so  rules v1\n"
    expect run_command("show s rent") == refused(`there's no document "rent"`)
  })
}

test "an input that overflows a segment is still one change" with scenarios {
  full = List
    .filled_by(4096, at => `{"id":"N","language":"en","text":"a"}`.replace("N", "{at}"))
    .join("\n")
  with_files(() => {
    _ = sift("init s v1")
    expect run_command("add s -", input: "{full}\n{food.replace("en", "?")}")
      == refused(`-:4097: "?" isn't a language tag`)
    expect sift("list s") == ""

    // The last line wins, though the first is in another segment.
    _ = sift("add s -", "{food.replace("No", "Two")}\n{full}\n{food}")
    expect sift("compact s") == "the store has 2 segments\n"
    expect sift("show s food") == "{food}\n"
    expect sift("search s a --limit 0") == "0 of 4,096 results\n"
  })
}

test "a request with a mistake in it changes nothing" with scenarios {
  with_store(() => {
    before = sift("list s")
    expect run_command("remove s rent nothing") == refused(`there's no document "nothing"`)
    expect run_command(
      "add s -",
      input: food.replace("food", "new") + "\n" + food.replace("en", "?"),
    ) == refused(`-:2: "?" isn't a language tag`)
    expect run_command("init s v1") == refused("a new store needs an empty folder")
    expect run_command("init . v1") == refused("a new store needs an empty folder")
    expect run_command("add other food") == refused("there's no store in that folder")
    expect sift("list s") == before
  })
}

test "a correction whose id has a stray space is refused, with the rest of its input"
    with scenarios {
  with_store_of(footnote_rules, footnoted_guidance, () => {
    write_file(
      "correction",
      """
        \{"id":"care","language":"en","text":"Child care"}
        \{"id":"snap ","language":"en","title":"Food","text":"New SNAP benefits"}
        """,
    )
    expect run_command("add s correction")
      == refused("correction:2: an id can't begin or end with whitespace")
    expect sift("list s") == "rent help  en  rules v1\nsnap       en  rules v1\n"
    expect sift("search s snap benefits") == "1.658  snap  en  rules v1  Food\n1 result\n"
  })
}

const spaces_and_format_characters: List<Char> = List
  .filled_by(0x10000, code => code)
  .filter_map(code => Char.of(u32(code)))
  .filter(c => unicode.category(c) is :space_separator | :format)

test "add takes just the ids that can be read back from list's table" with scenarios {
  c = each(spaces_and_format_characters)
  with_files(() => {
    _ = sift("init s v1")
    for id in ["{c}snap", "sn{c}ap", "snap{c}"] {
      reads_back = unicode.trim(unicode.format_table([[id]], [])) == id
      outcome = run_command("add s -", input: food.replace("food", id))
      expect outcome.exit_code == if reads_back { 0 } else { 1 }

      listed =
        sift("list s").split('\n').map(line => "{unicode.trim(line.trim_suffix("en  rules v1"))}")
      expect listed.has(id) == reads_back and not listed.has("snap")
    }
  })
}
