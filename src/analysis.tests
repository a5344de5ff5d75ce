fn terms_of(table: Table, word: Str) -> Text { table.terms(word).join(" ") }

expect original_words(" Rent,\u{A0}due\nnow ") == ["Rent,", "due", "now"]

test "an empty table folds case, and splits at signs" {
  table = Table {}
  expect terms_of(table, "(Low-Income)") == "low income"
  expect terms_of(table, "Straße") == "strasse"
  expect terms_of(table, "E\u{301}TÉ") == "été"
  expect terms_of(table, "Wohn\u{AD}geld") == "wohngeld"
  expect terms_of(table, "ＳＮＡＰ２") == "snap2"
  expect terms_of(table, "सहायता।") == "सहायता"
  expect table.terms(each("", "—", "\u{301}")).is_empty()
}

test "a joiner holds only between two letters" {
  table = Table { joiners: Set.of(['-']) }
  expect terms_of(table, "-e-mail-") == "e-mail"
  expect terms_of(table, "now--later") == "now later"
}

test "replacements come first, and in order" {
  replacements = [("’", "'"), ("'", ""), ("ñ", "n")].map(((letters, by)) => respeller.Replacement {
    letters,
    by,
  })

  table = Table { respeller: Respeller.of(replacements) }
  expect terms_of(table, "NIÑO’s") == "ninos"
}

test "an unspaced script is cut into its longest known words, or else into letters" {
  var table = Table {}
  expect terms_of(table, "住房补贴") == "住 房 补 贴"
  expect terms_of(table, "บ้าน") == "บ้ า น"

  for word in ["住房", "住房补贴", "申请", "บ้าน"] { table.dictionary.add(word) }
  expect terms_of(table, "申请住房补贴，SNAP和住房") == "申请 住房补贴 snap 和 住房"
  expect terms_of(table, "住房\u{200B}补贴") == "住房 补 贴"
  expect terms_of(table, "บ้าน") == "บ้าน"
}

test "a known word doesn't take a letter from its marks" {
  var table = Table {}
  table.dictionary.add("มาก")
  expect terms_of(table, "มากิน") == "ม า กิ น"
}

expect terms_of(Table {}, "ナンバー12") == "ナ ン バ ー 12"

// A rule version doesn't record this code, so a change here would lose words in saved segments.
test "each script that has no spaces is cut into letters" {
  letters = each("か な", "カ ナ", "ກ ຂ", "ក ខ", "က ခ")
  expect terms_of(Table {}, letters.replace(" ", "")) == letters
}

test "other scripts' words and numbers stay whole" {
  word = each("주택", "إيجار", "ቤት", "٢٠٢٧", "२०२७")
  expect Table {}.terms(word) == [word]
}

test "a word is normalized both before and after its case is folded" {
  expect terms_of(Table {}, "𝐑𝐞𝐧𝐭") == "rent"
  expect terms_of(Table {}, "Μα\u{390}ου") == "μα\u{390}ου"
}

test "the longest ending that leaves a stem is replaced, once" {
  var table = Table { kept: Set.of(["news"]) }
  for (ending, replacement) in [("s", ""), ("ies", "y"), ("ами", "")] {
    _ = table.endings.put(ending, replacement)
  }

  expect terms_of(table, "families") == "family"
  expect terms_of(table, "ties") == "tie"
  expect terms_of(table, "gas") == "gas"
  expect terms_of(table, "class") == "clas"
  expect terms_of(table, "news") == "news"
  expect terms_of(table, "льготами") == "льгот"
  expect terms_of(table, "умами") == "умами"
}

test "a compound's parts are ignored and stemmed like any word" {
  var table = Table { ignored: Set.of(["in"]) }
  table.compounds["inlaws"] = ["in", "laws"]
  _ = table.endings.put("s", "")
  expect terms_of(table, "Inlaws") == "law"
}

test "no word gives an empty term" (word: Text, joiner: Char) {
  expect Table { joiners: Set.of([joiner]) }.terms(word).all(term => not term.is_empty())
}
