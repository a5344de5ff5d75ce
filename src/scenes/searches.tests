// Searches for unquoted words, with their options and scores.
import server/scenarios
import /src/samples
import ./helpers { add_text, found, sift, with_store, with_store_of, yoruba_job, yoruba_rules }

test "search names the rules behind each result" with scenarios {
  with_store(() => {
    expect sift("search s the form") == """
      0.145  food  en  rules v1  Food help
      0.134  rent  en  rules v1  Rent help
      0.123  care  en  rules v1  Childcare
      3 results

      """
    expect sift("search s The help-forms --limit 1 --explain") == """
      rules v1  en  The: (ignored)  help-forms: help form
      rules v1  es  The: the        help-forms: help forms
      0.512  food  en  rules v1  Food help
      1 of 2 results

      """
  })
}

test "search needs every word, unless any will do" with scenarios {
  with_store(() => {
    expect found("rent help") == "rent"
    expect found("rent ayuda") == ""
    expect found("rent ayuda --any") == "rent renta"
    expect found("rent ayuda --any --language ES") == "renta"
    expect sift(each("search s the", "search s '?'", "search s ''")) == "0 results\n"
  })
}

test "a word of several terms needs them all" with scenarios {
  with_store(() => {
    add_text("all", "home a buy to")
    for term in ["to", "buy", "a", "home"] {
      add_text("no-{term}", "to buy a home".replace(term, ""))
    }

    expect found(each("to-buy-a-home", "to-buy-a-home --any")) == "all"
  })
}

test "a word of several terms counts as often as the rarest of them" with scenarios {
  with_store(() => {
    add_text("new", "low low low cost housing housing")
    expect sift("search s {each("cost-low-housing", "low-cost-housing", "low-housing-cost")}")
      == sift("search s cost")
    expect sift("search s housing") != sift("search s cost")
  })
}

test "equal scores go by id, even if their arithmetic rounds differently" with scenarios {
  shorter = samples.english("a", "rent x x x x").to_json()
  longer = samples.english("b", "rent rent{" x".repeat(11)}").to_json()
  with_store_of(yoruba_rules, "{shorter}\n{longer}\n{yoruba_job}\n", () => {
    expect sift("search s rent") == "0.223  a  en  rules v1\n0.223  b  en  rules v1\n2 results\n"
    expect sift("search s rent --limit 1") == "0.223  a  en  rules v1\n1 of 2 results\n"
  })
}
