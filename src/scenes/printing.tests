// Whatever a document has in it, what's printed is safe for a terminal, and of a fair size.
import unicode
import server/scenarios
import /src/document { Document }
import ./helpers { add_text, sift, with_files, with_store }

test "a passage adds one safe line if the text has a word, and changes no other" (
  title: Text,
  text: Text,
) with scenarios {
  with_files(() => {
    _ = sift("init s v1")
    _ = sift("add s -", Document { id: "a", language: "en", title: "Rent {title}", text }.to_json())
    (printed, plain) = (sift("search s rent --passages"), sift("search s rent"))
    var lines = printed.lines()
    if not unicode.trim(text).is_empty() {
      added = lines.remove(1)
      expect added.starts_with("  ") and not added.chars.any(c => c.is_unsafe_to_print())
    }

    expect lines == plain.lines()
    expect sift("search s rent --passages --limit 0") == "0 of 1 result\n"
  })
}

test "a passage's control characters are replaced as a title's are" with scenarios {
  with_store(() => {
    add_text("new", "\u{1B}due\u{200E} \u{9B}2J")
    expect sift("search s due --passages").lines()[1] == "  [\u{FFFD}due\u{FFFD}] \u{FFFD}2J"
  })
}

test "a long word doesn't widen the other lines of a preview" with scenarios {
  with_store(() => {
    before = sift("preview s v2").lines()[..2].join("\n")
    add_text("image", "x".repeat(500) + "ies")
    expect sift("preview s v2").starts_with(before)
  })
}

test "a long field adds just a few copies of itself to what's printed" with scenarios {
  long = "x".repeat(5000)
  plain = Document { id: "new", language: "en", text: "forms" }
  unusual = each(
    Document { ..plain, id: long },
    Document { ..plain, language: long },
    Document { ..plain, title: "{long}ies" },
    Document { ..plain, text: "forms {long}ies" },
  )

  others = List.filled_by(20, at => Document { ..plain, id: "d{at}", text: "forms word{at}ies" })
  commands = ["list s", "search s forms --limit 99 --explain", "preview s v2", "status s"]
  with_store(() => {
    _ = sift("add s -", others.map(other => other.to_json()).join("\n"))
    sizes_before = commands.map(command => sift(command).size)
    _ = sift("add s -", unusual.to_json())

    // A preview prints a word with its terms before and after.
    for at, command in commands { expect sift(command).size - sizes_before[at] < 4 * long.size }
  })
}

test "a document can't send control characters to the terminal" with scenarios {
  with_store(() => {
    _ = sift("add s -", `{"id":"new","language":"en","title":"\u001bfamilies","text":""}`)
    expect not sift(each("search s families", "preview s v2", "show s new")).has('\u{1B}')
  })
}

test "show escapes the one-character form of a terminal's escape sequence" with scenarios {
  with_store(() => {
    line = `{"id":"new","language":"en","title":"\u009b2J","text":""}`
    _ = sift("add s -", line)
    expect sift("show s new") == "{line}\n"
  })
}
