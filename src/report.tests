import server/scenarios
import ./checker { Checker }
import ./command { check_texts, failure, with_tool }
import ./model

fn report_on(draft: Str, name: Str = "draft") -> Text {
  firm = Policy(
    policy.parse_template("Term\n- Term\n- In force\nFees\n- Fees\n- Term fees\nLaw\n- Law"),
    policy.parse_forbidden("- Unlimited fees"),
  )

  folded = folding.fold(draft)
  describe(name, folded, firm, Checker(firm).check(folded))
}

test "a pass is one line, whatever the draft is called" {
  expect report_on("Term, fees, law") == "draft: PASS\n"
  expect report_on("Term, fees, law", "a\nb") == "a\u{fffd}b: PASS\n"
}

test "each kind of problem is listed with its lines and context" {
  expect report_on("1. LAW\n\n2. Pay UNLIMITED\n   fees now.\n") == """
    draft: FAIL, 3 problems
      missing: "Term"
        looked for "Term" or "In force"
      out of order: "Law" should follow "Fees"
        line 1: "1. «LAW»"
        line 4: "«fees» now."
      forbidden: "Unlimited fees"
        line 3: "2. Pay «UNLIMITED fees» now."

    """
}

test "a tie is explained" {
  expect report_on("Term fees\nLaw") == """
    draft: FAIL, 1 problem
      out of order: "Fees" should follow "Term", but both start at the same words
        line 1: "«Term fees»"
        line 1: "«Term» fees"

    """
}

test "whatever comes before a phrase, its line is right" (before: List<Text>) {
  filler = before.map(line => line.replace("\r", "").replace("\n", "") + "\r\n").join("")
  expect report_on("{filler}unlimited fees")
    .ends_with("    line {before.size + 1}: \"«unlimited fees»\"\n")
}

test "a batch's count gives each 0, and has commas in each number over 999" {
  expect batch_count(1, 0) == "1 draft: 1 with problems, 0 ready for a lawyer\n"
  expect batch_count(999, 999) == "999 drafts: 0 with problems, 999 ready for a lawyer\n"
  expect batch_count(2001, 1000) == "2,001 drafts: 1,001 with problems, 1,000 ready for a lawyer\n"
}

test "of two clauses that start together, each is quoted by its own phrase" with scenarios {
  with_tool(() => {
    template = "Term\n- Term\nRenewal\n- Term and Renewal\nFees\n- Fees\n"
    expect check_texts(template, "", "1. Term and Renewal\n2. Fees\n") == failure("""
      draft: FAIL, 1 problem
        out of order: "Renewal" should follow "Term", but both start at the same words
          line 1: "1. «Term and Renewal»"
          line 1: "1. «Term» and Renewal"
      """)
  })
}

test "each clause that comes too early is listed, after those that are missing" with scenarios {
  with_tool(() => {
    template = "Scope\n= Scope\nTerm\n= Term\nFees\n= Fees\nLaw\n= Governing Law\n"
    expect check_texts(template, "", "1. Term\n2. Governing Law\n3. Scope\n4. Term\n")
      == failure("""
        draft: FAIL, 3 problems
          missing: "Fees"
            looked for heading "Fees"
          out of order: "Term" should follow "Scope"
            line 1: "1. «Term»"
            line 3: "3. «Scope»"
          out of order: "Law" should follow "Scope"
            line 2: "2. «Governing Law»"
            line 3: "3. «Scope»"
        """)
  })
}

test "a page break isn't counted as a line, and a long line is cut at both ends" with scenarios {
  with_tool(() => {
    draft = "Term\r\nOne\rTwo\u{c}Three\nThe Client agrees that for the whole of the period it "
      + "accepts unlimited liability for any loss or damage that the Supplier may suffer from it.\n"
    expect check_texts("Term\r= Term\r", "- unlimited liability\r\n", draft) == failure("""
      draft: FAIL, 1 problem
        forbidden: "unlimited liability"
          line 4: "…for the whole of the period it accepts «unlimited liability» for any loss or damage that the…"
      """)
  })
}

// Each side of the marked words is the rest of their line. Only a long one may be cut, at its far
// end, and … has to show that. The ^ and $ keep a space at that end, which a cut may leave.
fn expect_citation(printed: Str, lead: Str, citation: model.Citation) {
  model.Citation { line, before, words, after } = citation
  (label, some(quotation)) = printed.cut(':') else panic("this isn't a citation: {printed}")
  expect label == "    {lead}line {line}"

  marked = model.squeezed("«{words}»")
  (left, some(right)) = quotation.cut_text(marked) else panic("{marked} isn't in {printed}")
  if before.size > 40 {
    expect left.strip_prefix(" \"…") is some(part)
      and model.squeezed("^{before}«").ends_with("{part}«")
  } else {
    expect "{left}«" == " \"{model.squeezed("{before}«")}"
  }

  if after.size > 40 {
    expect right.strip_suffix("…\"") is some(part)
      and model.squeezed("»{after}$").starts_with("»{part}")
  } else {
    expect "»{right}" == "{model.squeezed("»{after}")}\""
  }
}

fn expect_report(draft: [model.Piece], template: model.Template, forbidden: [model.Wording]) {
  result = check_texts(template.text(), model.forbidden_text(forbidden), model.draft_text(draft))

  expected = model.report(draft, template, forbidden)
  printed = result.stdout.lines()
  expect printed.size == expected.size
  for index, line in expected {
    match line {
      :exactly(text) => expect printed[index] == text
      :cites(citation) => expect_citation(printed[index], "", citation)
      :mentions(citation) => expect_citation(printed[index], "mentioned on ", citation)
    }
  }

  expect result.exit_code == if expected.size == 1 { 0 } else { 1 }
  expect result.stderr == ""
}

test "a draft's own … isn't taken for a cut" with scenarios {
  with_tool(() => {
    accepted = model.Accepted { wording: :b, is_heading: true }
    template = model.Template { openers: [], clauses: [(accepted, accepted)] }
    expect_report([:ellipsis, :b, :ellipsis], template, [:b])
  })
}

test "the whole report agrees with the model" (
  template: model.Template,
  wordings: List<model.Wording>,
  parts: List<model.Part>,
) with scenarios {
  forbidden = wordings.filter(model.can_be_forbidden)
  draft = model.spell(parts)

  // Most drafts lack a clause, so this one has them all, and may well pass.
  opening = model.spell(template.openers.map(opener => model.Part.title(opener)))
  complete = opening
    + model.spell(template.clauses.flat_map(((first, _)) => [
      model.Part.wording(first.wording),
      :piece(:lf),
    ]))
    + draft

  // And most lines are too short to be cut.
  one_line = (draft + complete).filter(piece => not model.ends_line(piece))
  with_tool(() => {
    for variant in [template, template.plain()] {
      expect_report(draft, variant, forbidden)
      expect_report(complete, variant, forbidden)
      expect_report(one_line, variant, forbidden)
    }
  })
}
