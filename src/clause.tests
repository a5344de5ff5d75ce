test "either opening mark pairs with either closing mark" {
  (open, close) = (each(`"`, "“"), each(`"`, "”"))
  expect parse("rent {open}child\n support{close} {open}上海{close} due")
    == [:word("rent"), :phrase(["child", "support"]), :phrase(["上海"]), :word("due")]
}

test "any other quote mark stays in its word" {
  word = each(`5"`, `ת"ז`, "”a“", `("a")`, "„a“", "«a»", "\u{ff02}a\u{ff02}", "'a'")
  expect parse(word) == [:word(word)]
}

test "only the first closing mark ends a phrase, and phrases don't nest" {
  expect parse(`"a "b ת"ז c“ 5" d"`) == [:phrase(["a", `"b`, `ת"ז`, "c“", "5"]), :word(`d"`)]
  expect parse(`""a""`) == [:phrase([`"a"`])]
}

test "a mark that stands alone is no word of its phrase" {
  expect parse(`" a b "`) == [:phrase(["a", "b"])]
  expect parse(each(`""`, `" "`, "“”")) == [:phrase([])]
}

test "a phrase has to be closed by another mark, at the end of a word" {
  query = each(`"`, "“", `a "b c`, `"a b",`, `"a" "b`, "“a“", `"a"b`)
  expect parse(query) fails UnclosedPhrase {}
}

test "a phrase repeats only a phrase whose words are spelled the same" {
  expect parse(`a "a" “a” a "a b" " a  b ” "A b" "a-b"`).map(one => one.spelling()).join(" ")
    == `a "a" "a b" "A b" "a-b"`
}

test "a query with no opening mark is its distinct words" (text: Text) {
  query = text.replace(`"`, `5"`).replace("“", "5“")
  expect parse(query) == Set.of(analysis.original_words(query)).map(word => Clause.word(word))
}
