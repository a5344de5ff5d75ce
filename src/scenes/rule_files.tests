// What a rule file does to words, and which files are refused.
import server/scenarios { read_file_bytes, run_command, write_file }
import ./helpers {
  first_rules, footnote_rules, footnoted_guidance, found, not_found, refused, sift, with_files,
  with_store, with_store_of, yoruba_job, yoruba_rules,
}

test "terms tries a rule file on some words" with scenarios {
  with_files(() => {
    expect sift("terms v1 EN The tax-forms") == "The: (ignored)\ntax-forms: tax form\n"
    expect run_command("terms v1 e_n a") == refused(`"e_n" isn't a language tag`)
    expect run_command("terms bad en a") == refused(
      "bad:2: expected break, replace, join, word, split, ignore, keep, ending or min-stem"
    )
    expect run_command("terms missing en a") == not_found("missing")
    expect run_command("terms v1 en").exit_code == 2
  })
}

test "terms cuts words at the breaks that their language lists" with scenarios {
  with_files(() => {
    write_file(
      "marks",
      "# Marks\r\n[en]\r\nbreak ™ ¹\r\nbreak ²\r\njoin - #\r\nreplace # = sharp\r\n"
        + "ending s\r\n[es]\r\nbreak ₂\r\n",
    )
    words = "SNAP™ benefits¹ $500² forms¹,²rents ¹ e-mail e-¹mail apartment 21 CO₂ C#"
    expect sift("terms marks en '{words}'") == """
      SNAP™: snap
      benefits¹: benefit
      $500²: 500
      forms¹,²rents: form rent
      ¹: (ignored)
      e-mail: e-mail
      e-¹mail: e mail
      apartment: apartment
      21: 21
      CO₂: co2
      C#: csharp

      """
  })
}

test "a footnote mark that's a break hides no word of a text or a query" with scenarios {
  with_store_of(footnote_rules, footnoted_guidance, () => {
    expect sift("search s {each("snap benefits", "snap¹ benefits™")}")
      == "1.658  snap  en  rules v1  Food\n1 result\n"
    expect found("snap¹food") == "snap" and found("snap¹rent --any") == ""
  })
}

const accented_rules = """
  [es]
  replace á = a
  replace í = i
  replace ó = o
  ignore más la
  keep país
  ending s es
  ending ciones = ción
  ending ísimo = o
  split autoevaluación = auto evaluación

  """

test "terms reads listed words through their language's replace lines" with scenarios {
  with_files(() => {
    write_file("es", accented_rules)
    expect sift("terms es es Más mas país países inscripción inscripciones altísimo autoevaluacion")
      == """
        Más: (ignored)
        mas: (ignored)
        país: pais
        países: pais
        inscripción: inscripcion
        inscripciones: inscripcion
        altísimo: alto
        autoevaluacion: auto evaluacion

        """

    write_file(
      "pt",
      "[es pt]\nignore más está\n[es]\nreplace á = a\n[pt]\nignore você e-mail\n"
        + "[pt]\nreplace ê = e\nreplace - =\n",
    )
    expect sift("terms pt pt más mas está esta você voce e-mail email") == """
      más: (ignored)
      mas: mas
      está: (ignored)
      esta: esta
      você: (ignored)
      voce: (ignored)
      e-mail: (ignored)
      email: (ignored)

      """

    write_file("zh", "[zh]\nword 補貼 住房\nreplace 補 = 补\nreplace 貼 = 贴\n")
    expect sift("terms zh zh 住房補貼 住房补贴") == "住房補貼: 住房 补贴\n住房补贴: 住房 补贴\n"
  })
}

const accented_guidance = """
  \{"id":"escuela","language":"es","title":"Escuela","text":"Las inscripciones abren en enero."}
  \{"id":"renta","language":"es","title":"Renta","text":"Más ayuda para la renta."}
  """

test "a search uses the listed words as replace leaves them, and rules prints them as written"
    with scenarios {
  with_store_of(accented_rules, accented_guidance, () => {
    expect sift("search s más inscripción --passages") == """
      0.641  escuela  es  rules v1  Escuela
        Las [inscripciones] abren en enero.
      1 result

      """
    expect sift("rules s") == accented_rules
  })
}

test "a word is found by the spelling that replace gives it" with scenarios {
  with_store_of(yoruba_rules, yoruba_job, () => {
    expect sift("terms first yo iṣẹ́ isé ise\u{301} ise wọ́n wón won") == """
      iṣẹ́: isé
      isé: isé
      ise\u{301}: isé
      ise: ise
      wọ́n: (ignored)
      wón: (ignored)
      won: won

      """

    expect sift(`search s 'wón "wá isé"' --passages`)
      == "0.288  job  yo  rules v1\n  Wọ́n ń [wá] [iṣẹ́]\n1 result\n"
  })
}

test "accents join their letters after each item of a replace line, from left to right"
    with scenarios {
  with_files(() => {
    write_file("yo", "[yo]\nreplace ẹ é = e\nreplace ó ọ = o\nreplace ṣ = s\n")
    expect sift("terms yo yo iṣẹ́ isé wọ́n wón") == "iṣẹ́: ise\nisé: ise\nwọ́n: wón\nwón: won\n"
  })
}

// Every command that takes a rule file has to refuse this one, and change nothing.
fn expect_rules_refused(source: Str, line_number: Int, message: Str) {
  with_store(() => {
    write_file("draft", source)
    for command in ["init t draft", "preview s draft", "publish s draft", "terms draft en forms"] {
      expect run_command(command) == refused("draft:{line_number}: {message}")
    }

    expect sift("rules s") == first_rules and read_file_bytes("t/catalog") is none
  })
}

test "a comment after a rule is refused" with scenarios {
  expect_rules_refused(
    "[en]\nending s\nignore the  # common words\n",
    3,
    "a comment needs a line of its own",
  )
}

test "a rule file whose lines end in a lone carriage return is refused" with scenarios {
  expect_rules_refused(
    "# Our rules\r[en]\rending s\r",
    1,
    "a carriage return needs a line feed after it",
  )
}

test "a listed word that replace leaves empty is refused" with scenarios {
  expect_rules_refused(
    "[ru]\nignore и\nending ь\nreplace ь =\n",
    3,
    "replace leaves nothing of a word on this line",
  )
}

test "two endings that come out the same are refused if their results don't" with scenarios {
  expect_rules_refused(
    "[es]\nending ías = ía\nending ias = ia\nending ía = er\nending ia = o\nreplace í = i\n",
    5,
    "an earlier line gives this word or ending another result",
  )
}

test "two endings come out the same once their accents have joined their letters" with scenarios {
  expect_rules_refused(
    "[yo]\nreplace ẹ = e\nending ẹ́ = a\nending é = o\n",
    4,
    "an earlier line gives this word or ending another result",
  )
}
