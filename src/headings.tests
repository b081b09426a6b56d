import server/scenarios
import ./command { check_texts, failure, success, with_tool }
import ./words { is_whole_words }

// Returns the folded text of each line, with the dashes that were left out at its ends.
fn folded_lines(text: Str) -> List<Text> {
  folded = folding.fold(text)
  Layout(folded).lines.map(line => {
    (before, after) =
      (if line.has_dash_before { "-" } else { "" }, if line.has_dash_after { "-" } else { "" })
    "{before}{folded.text[line.span.start..line.span.end]}{after}"
  })
}

test folded_lines {
  ""                                    => []
  " \n\u{200b}\r\n"                     => []
  " A b \r\n\r\n\tc.\rd\u{c}e\u{2028}f" => ["a b", "c.", "d e f"]
  "条\n条\n1\n.2"                       => ["条", "条", "1", ".2"]
}

test "a line goes on after a hyphenated word, and after no other dash" {
  expect folded_lines("a-\nb c\u{ad} \r\n\n d\ne") == ["ab cd", "e"]
  expect folded_lines("条-\n条\u{ad}\n条") == ["条条条"]
  expect folded_lines("a -\nb–\nc\n- d\n-\ne") == ["a-", "b-", "c", "-d", "e"]
  expect folded_lines("1-\na-\n2 b-\n-c-") == ["1-", "a-", "2 b-", "-c-"]
}

test "the lines of any text hold all that it shows, in order" (original: Text) {
  folded = folding.fold(original)
  var end = 0
  each_line(folded, (written, span) => {
    expect folded.text[end..span.start].is_blank() and span.start < span.end
    expect folding.key_of(folded.source[written.start..written.end]).trim_chars("-")
      == folded.text[span.start..span.end].trim_chars("-")
    end = span.end
  })

  expect folded.text[end..].is_blank()
}

// Whether the phrase stands as a heading somewhere in the draft.
fn counts(draft: Str, phrase: Str = "Term") -> Bool {
  folded = folding.fold(draft)
  key = folding.key_of(phrase)
  layout = Layout(folded)
  for start in 0..folded.text.size {
    span = Span { start, end: start + key.size }
    if folded.text.bytes[start..].starts_with(key)
        and is_whole_words(folded, span)
        and layout.is_heading(span) {
      return true
    }
  }

  false
}

// Tries each line by itself and between others, since folding runs neighboring lines together.
fn expect_lines(lines: [Str], expected: Bool, phrase: Str = "Term") {
  for line in lines {
    for above in ["", "Above\n", "Above -\r", "1.\r\n", "Part\n\n", "条\n"] {
      for below in ["", "\nbelow", "\r- below", "\r\n. below", "\n   12", "\n条"] {
        draft = "{above}{line}{below}"
        expect (draft, counts(draft, phrase)) == (draft, expected)
      }
    }
  }
}

test "without a label, a heading has to be alone on its line" {
  expect_lines(["Term", "\u{feff} TERM\t", "\u{c}Te\u{ad}rm\u{a0}\u{200b}"], true)
  expect_lines(
    ["Term.", "Term: a year", "The Term", "Term 1", "x\u{c}Term", "Term\u{2028}x"],
    false,
  )
  expect_lines(["- Term", "—Term", "• Term", "Term -", "Term—", "Term - a year"], false)
}

test "a label is a number or letters, with its word, its brackets or its mark" {
  numbers: List<Text> = ["7", "12", "4.3", "4.3.10", "4 . 3", "٤"]
  letters: List<Text> = ["a", "Z", "I", "xiv", "X\u{200b}X"]
  for word in ["", "Section ", "CLAUSE\t", "article  ", "Part ", "§", "§ "] {
    for numeral in numbers + letters {
      for mark in [".", " . ", ")", ": ", " - ", "—", " \u{2011}"] {
        expect counts("{word}{numeral}{mark}Term")
        expect not counts("{word}{numeral}{mark}{mark}Term")
        expect not counts("{word}({numeral}){mark}Term")
      }

      expect counts("{word}({numeral})Term") and counts("{word}( {numeral} ) Term")
      expect counts("{word}{numeral} Term") == (word != "" or numbers.has(numeral))
    }
  }

  expect_lines(["4. Term", "5-Term", "A - Term", "Part I—Term", "Section4 Term"], true)
  expect_lines(["Section(a) Term"], true)
  expect_lines(["I - Insurance", "V—Variation"], false)
  expect counts("I - Insurance", "Insurance") and counts("X—V", "V")
}

test "nothing else is a label" {
  expect_lines(["a term.", "IV Term", "ab. Term", "é. Term", "ß. Term", "XL. Term"], false)
  expect_lines(["Party Term", "Parts: Term", "Part Term", "Part. Term", "Part - A Term"], false)
  expect_lines(["Schedule 1 Term", "Section One Term", "§§ 1 Term", "(Part 1) Term"], false)
  expect_lines(["4a. Term", "4.3(a) Term", "4 3 Term", "4..3 Term", ".4 Term", "A.1 Term"], false)
  expect_lines(["(4 Term", "() Term", "(4.) Term", "[4] Term", "4, Term", "9 (Term)"], false)
  expect_lines(["See 6. Term", "- A. Term", "- 4. Term", "I - V. Term", "X-I. Term"], false)
  expect_lines(["A-Term", "A - b Term", "4. The Term", "4. a. Term"], false)
}

test "a heading may begin with a number of its own" {
  expect_lines(["1. 30 Days", "1.2. 30 Days", "Part A 30 Days", "30 Days"], true, "30 Days")
  expect_lines(["1.30 Days", "130 Days", "30 Days. They run"], false, "30 Days")
}

test "after a label, a heading is followed by the line's end, a dot, a colon or a dash" {
  expect_lines(["4. Term. This lasts", "4. Term : a", "4. Term—a", "4. Term - a"], true)
  expect_lines(["4. Term -", "4. Term-1", "4. Term -- a"], true)
  expect_lines(["4. Term and Renewal", "4. Term, a", "4. Term (a)", "4. Term 2"], false)
  expect_lines(["4. Term-a", "4. Terms", "4. Term…", "4. Term)", "4. Term条"], false)
}

test "a heading never counts on a line that ends in a page number" {
  for leader in ["...", " . ", "   ", ".\u{a0}\u{c}", "\t", "…", ".…", ".\u{200b}.."] {
    expect_lines(["4. Term: a{leader}3", "4. Term: a{leader}1\u{ad}2 \u{200b}"], false)
    expect_lines(["4. Term: a{leader}3 days", "4. Term: a{leader}", "4. Term: a{leader}3."], true)
  }

  for gap in ["", " ", "..", ". ", "\u{a0}\u{a0}", " \u{200b} ", "...p"] {
    expect_lines(["4. Term: a{gap}3"], true)
  }

  expect_lines(["Schedule\t1"], false, "Schedule 1")
}

test "a wrapped heading has its label on its first line, and what follows on its last" {
  phrase = "Force Majeure"
  expect_lines(["Force\nMajeure", "9 Force\r\n\r\n  Majeure. Neither"], true, phrase)
  expect_lines(["9.\nForce Majeure. a", "Force\nMajeure.", "a Force\nMajeure"], false, phrase)
  expect_lines(["9 Force\nMajeure a", "9 Force\nMajeure...4"], false, phrase)
  expect_lines(["Article\t1\nTerm"], true, "Article 1 Term")
}

test "a line goes on after a hyphenated word" {
  expect_lines(["Sec-\ntion 10 Te\u{ad}\nrm", "XI-\nV. Term", "4. Term: Ser-\nvice"], true)
  expect_lines(["4. Term: Ser-\nvice   12", "See Sec-\ntion 4. Term", "Da-\nta. Term"], false)
  expect_lines(["4. 保-\n密", "4. 保密 -\n条"], true, "保密")
  expect_lines(["4. 保密-\n条", "条-\n保密", "保密\u{ad}\n条"], false, "保密")
}

// What the command makes of headings.

// Returns a template with a clause for each of these headings.
fn headed(names: [Str]) -> Text { names.map(name => "{name}\n= {name}\n").join("") }

test "a heading counts alone on its line, or after any kind of label" with scenarios {
  with_tool(() => {
    template = headed(["Scope", "Term", "Fees", "Audit", "Notices", "Waiver", "Insurance"])
      + headed(["Force Majeure", "Disputes", "Governing Law"])
    draft = "\u{feff}  Scope \r\nARTICLE XIV – TERM\r\nsection 4.3: Fees.\r\n"
      + "(a) Audit—Once a year.\r\n\u{c}B) Notices\r\n§ 7 Waiver: None.\r\nPart C\tInsurance\r\n"
      + "9 Force\r\n  Majeure. Neither is liable.\r\nSec-\r\ntion 10 Dis-\r\nputes\r\n"
      + "ARTICLE XX\r\nGOVERNING LAW"
    expect check_texts(template, "", draft) == success()
  })
}

const four_clauses = "Definitions\n= Definitions\nTerm\n= Term\n- This lasts\nFees\n= Fees\n"
  + "Law\n= Governing Law\n"

const contents =
  "Contents\n1. Definitions.......2\n2. Term: Renewal\t3\n3. Fees . . . 4\n4. Governing Law.… 5\n\n"

test "neither a contents page nor a mention puts a heading out of order" with scenarios {
  with_tool(() => {
    draft = "{contents}1. DEFINITIONS\nFees: the sums due for the whole\nterm.\n"
      + "See clause 4, Governing Law.\n2. Term. One year, or in months 12\n3. Fees\nGoverning Law\n"
    expect check_texts(four_clauses, "", draft) == success()
  })
}

test "a clause that's been cut is missing, though the contents page has it" with scenarios {
  with_tool(() => {
    draft = "{contents}1. Definitions\n2. Governing Law\n3. Fees: £5 a day.\n"
    expect check_texts(four_clauses, "", draft) == failure("""
      draft: FAIL, 2 problems
        missing: "Term"
          looked for heading "Term" or "This lasts"
          mentioned on line 3: "2. «Term»: Renewal 3"
        out of order: "Law" should follow "Fees"
          line 8: "2. «Governing Law»"
          line 9: "3. «Fees»: £5 a day."
      """)
  })
}

test "a missing clause shows its first mention, if it has one in whole words" with scenarios {
  with_tool(() => {
    template = "Term\n= Term\n= Duration\n"
      + headed(["Fees", "Audit", "Notices", "Waiver"])
      + "Law\n= Governing Law\n"
    draft = """
      4. Term and Renewal
      It runs for
      a term.
      Fees: the sums due.
      See 6. Audit.
      7. Notices: Ser-
      vice   12
      8. Non-waiver
      Section 9 (Governing Law)

      """
    expect check_texts(template, "", draft) == failure("""
      draft: FAIL, 6 problems
        missing: "Term"
          looked for heading "Term" or heading "Duration"
          mentioned on line 1: "4. «Term» and Renewal"
        missing: "Fees"
          looked for heading "Fees"
          mentioned on line 4: "«Fees»: the sums due."
        missing: "Audit"
          looked for heading "Audit"
          mentioned on line 5: "See 6. «Audit»."
        missing: "Notices"
          looked for heading "Notices"
          mentioned on line 6: "7. «Notices»: Ser-"
        missing: "Waiver"
          looked for heading "Waiver"
        missing: "Law"
          looked for heading "Governing Law"
          mentioned on line 9: "Section 9 («Governing Law»)"
      """)
    expect check_texts("A\n= Term of use\n= Term\n", "", "The term of use").stdout
      .ends_with("mentioned on line 1: \"The «term» of use\"\n")
  })
}
