import ./checker { Checker }

fn report_on(draft: Str, name: Str = "draft") -> Text {
  firm = Policy(
    policy.parse_template("Term\n- Term\n- In force\nFees\n- Fees\n- Term fees\nLaw\n- Law"),
    policy.parse_forbidden("- Unlimited fees"),
  )

  folded = folding.fold(draft)
  describe(name, folded, firm, Checker(firm).check(folded))
}

test "a pass is one line, whatever the draft is called" {
  expect report_on("Term, fees, law") == "draft: PASS\n"
  expect report_on("Term, fees, law", "a\nb") == "a\u{fffd}b: PASS\n"
}

test "each kind of problem is listed with its lines and context" {
  expect report_on("1. LAW\n\n2. Pay UNLIMITED\n   fees now.\n") == """
    draft: FAIL, 3 problems
      missing: "Term"
        looked for "Term" or "In force"
      out of order: "Law" should follow "Fees"
        line 1: "1. «LAW»"
        line 4: "«fees» now."
      forbidden: "Unlimited fees"
        line 3: "2. Pay «UNLIMITED fees» now."

    """
}

test "a tie is explained" {
  expect report_on("Term fees\nLaw") == """
    draft: FAIL, 1 problem
      out of order: "Fees" should follow "Term", but both start at the same words
        line 1: "«Term fees»"
        line 1: "«Term» fees"

    """
}

test "whatever comes before a phrase, its line is right" (before: List<Text>) {
  filler = before.map(line => line.replace("\r", "").replace("\n", "") + "\r\n").join("")
  expect report_on("{filler}unlimited fees")
    .ends_with("    line {before.size + 1}: \"«unlimited fees»\"\n")
}

test "a batch's count gives each 0, and has commas in each number over 999" {
  expect batch_count(1, 0) == "1 draft: 1 with problems, 0 ready for a lawyer\n"
  expect batch_count(999, 999) == "999 drafts: 0 with problems, 999 ready for a lawyer\n"
  expect batch_count(2001, 1000) == "2,001 drafts: 1,001 with problems, 1,000 ready for a lawyer\n"
}
