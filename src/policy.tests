test "a template lists clauses, each with its phrases" {
  clauses =
    parse_template("\u{feff}# Ours\r\nTerm\r\n- Term\r\n  -  In  FORCE \r\n\r\nLaw\r-#9 Law")
  expect clauses.map(clause => clause.name) == ["Term", "Law"]
  expect clauses[0].phrases
    == [Phrase { wording: "Term", key: "term" }, Phrase { wording: "In  FORCE", key: "in force" }]

  expect clauses[1].phrases == [Phrase { wording: "#9 Law", key: "#9 law" }]
}

test "a mistake in a template is refused, with its line" {
  expect parse_template("# none\n") fails Invalid { line: none, mistake: :no_clauses }
  expect parse_template("\n- a") fails Invalid { line: 2, mistake: :phrase_before_clause }
  expect parse_template("A\nB\n- b") fails Invalid { line: 1, mistake: :clause_without_phrase }
  expect parse_template("A\n- a\nB") fails Invalid { line: 3, mistake: :clause_without_phrase }
  expect parse_template("A\n- a\na\n- b") fails Invalid { line: 3, mistake: :repeated_clause }
  expect parse_template("A\n- \u{ad}") fails Invalid { line: 2, mistake: :empty_phrase }
}

test "the forbidden list keeps one of each phrase, and may be empty" {
  phrases = parse_forbidden("# Never\n- Sole discretion\n- perpetual\n- SOLE  discretion\n")
  expect phrases.map(phrase => phrase.wording) == ["Sole discretion", "perpetual"]
  expect parse_forbidden("").is_empty()
}

test "a template isn't taken for a forbidden list" {
  expect parse_forbidden("Term\n- term") fails Invalid { line: 1, mistake: :not_a_phrase }
}

test "whatever follows a clause, it's refused or every clause has a phrase" (rest: Text) {
  clauses = parse_template("Term\n- term\n{rest}") catch _ { return }
  expect clauses.all(clause => not clause.phrases.is_empty())
}
