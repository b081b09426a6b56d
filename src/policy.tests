import server/scenarios { run_command, write_file }
import ./checker { check_draft }
import ./command { check_texts, failure, refusal, with_tool }
import ./model

test "a template lists clauses, each with its phrases" {
  clauses = parse_template(
    "\u{feff}# Ours\r\nTerm\r\n- Term\r\n  -  In  FORCE \r\n\r\nLaw\r-#9 Law"
  ).clauses
  expect clauses.map(clause => clause.name) == ["Term", "Law"]
  expect clauses[0].phrases
    == [Phrase { wording: "Term", key: "term" }, Phrase { wording: "In  FORCE", key: "in force" }]

  expect clauses[1].phrases == [Phrase { wording: "#9 Law", key: "#9 law" }]
}

test "a mistake in a template is refused, with its line" {
  expect parse_template("# none\n") fails Invalid { line: none, mistake: :no_clauses }
  expect parse_template("\n- a") fails Invalid { line: 2, mistake: :phrase_before_clause }
  expect parse_template("A\nB\n- b") fails Invalid { line: 1, mistake: :clause_without_phrase }
  expect parse_template("A\n- a\nB") fails Invalid { line: 3, mistake: :clause_without_phrase }
  expect parse_template("A\n- a\na\n- b") fails Invalid { line: 3, mistake: :repeated_clause }
  expect parse_template("A\n- \u{ad}") fails Invalid { line: 2, mistake: :empty_phrase }
}

test "the forbidden list keeps one of each phrase, and may be empty" {
  phrases = parse_forbidden("# Never\n- Sole discretion\n- perpetual\n- SOLE  discretion\n")
  expect phrases.map(phrase => phrase.wording) == ["Sole discretion", "perpetual"]
  expect parse_forbidden("").is_empty()
}

test "a dash tells two clauses' names apart, though it doesn't tell two phrases apart" {
  expect parse_template("Re-lease\n- a\nRelease\n- b").clauses.size == 2
  expect parse_template("Re-lease\n- a\nRE – LEASE\n- b") fails Invalid {
    line: 3,
    mistake: :repeated_clause,
  }

  expect parse_forbidden("- re-lease\n- release\n- re – lease").size == 1
}

test "a template isn't taken for a forbidden list" {
  expect parse_forbidden("Term\n- term") fails Invalid { line: 1, mistake: :not_a_phrase }
}

test "whatever follows a clause, it's refused or every clause has a phrase" (rest: Text) {
  template = parse_template("Term\n- term\n{rest}") catch _ { return }
  expect template.clauses.all(clause => not clause.phrases.is_empty())
}

// Ways to lay a list out, none of which may change what it says.

table Ending | text: Str {
  lf         | "\n"
  cr_lf      | "\r\n"
  cr         | "\r"
}

table Margin | text: Str {
  bare       | ""
  space      | " "
  tab        | "\t"
  no_break   | "\u{a0}"
}

table Filler | text: Str {
  blank      | ""
  invisible  | "\u{200b}"
  comment    | "# - a"
}

data Layout { above: Filler?, margin: Margin, gap: Margin, ending: Ending }
data Listed { wording: model.Wording, layout: Layout }

fn Layout.line(self, mark: Str, words: Str) -> Text {
  filler = @above.map(above => "{@margin.text}{above.text}{@ending.text}") else ""
  "{filler}{@margin.text}{mark}{@gap.text}{words}{@margin.text}{@ending.text}"
}

fn written(list: [Listed]) -> Text {
  list.map(listed => listed.layout.line("-", listed.wording.written)).join("")
}

fn phrase_of(listed: Listed) -> Phrase {
  Phrase { wording: listed.wording.written, key: listed.wording.reads }
}

test "however a template is laid out, each clause keeps its phrases" (
  template: List<(Layout, Listed, List<Listed>)>,
) {
  var text = "", expected = List<Clause>()
  for index, (layout, first, others) in template {
    list: List<Listed> = [first] + others
    text.add(layout.line("", "Clause {index}") + written(list))
    expected.push(Clause { name: "Clause {index}", phrases: list.map(phrase_of) })
  }

  if template.is_empty() {
    expect parse_template(text) fails Invalid { line: none, mistake: :no_clauses }
  } else {
    expect parse_template(text).clauses == expected
  }
}

test "however the forbidden list is laid out, no phrase is lost" (list: List<Listed>) {
  sound = list.filter(listed => model.can_be_forbidden(listed.wording))
  var expected = List<Phrase>()
  for listed in sound { expected.push_unique(phrase_of(listed)) }
  expect parse_forbidden(written(sound)) == expected

  if list.find_where(listed => not model.can_be_forbidden(listed.wording)) is some(at) {
    line = lines.split("- a\n" + written(list[..at + 1])).size
    expect parse_forbidden("- a\n" + written(list)) fails Invalid { line, mistake: :copied_ending }
  }
}

test "a stray line break or dash doesn't become part of a phrase" {
  expect parse_forbidden("- perpetual\u{2028}- unlimited liability") fails Invalid { line: 1, .. }
  expect parse_forbidden("# Never\u{b}- unlimited liability") fails Invalid { line: 1, .. }
  expect parse_forbidden("-- unlimited liability") fails Invalid { line: 1, .. }
  expect parse_template("Term\n- Term\n-----\nLaw\n- Law") fails Invalid { line: 3, .. }
}

// Whitespace that an editor may show as a new line, though it doesn't end one.
table SoftBreak | text: Str {
  vertical_tab  | "\u{b}"
  form_feed     | "\u{c}"
  next_line     | "\u{85}"
  line          | "\u{2028}"
  paragraph     | "\u{2029}"
}

table Mark | text: Str {
  phrase   | "-"
  comment  | "#"
  name     | ""
}

table Quote    | text: Str {
  single       | "'"
  double       | "\""
  left_single  | "‘"
  right_single | "’"
  left_double  | "“"
  right_double | "”"
  low          | "„"
  backtick     | "`"
}

table Dash | text: Str {
  hyphen   | "-"
  en       | "–"
  em       | "—"
  word     | "\u{1e}"
  hidden   | "-\u{200b}"
}

type Space = Margin where it is not :bare

type Slip =
  | run_together(Mark, SoftBreak, Mark)
  | second_dash(Margin)
  | divider(Margin, u8)
  | quoted(Quote, Margin, Quote)
  | commented(Space, Filler)
  | last_dash(Margin, Dash)

fn Slip.line(self, listed: Listed, marker: Str = "-") -> Text {
  Listed { wording, layout } = listed
  words = wording.written
  match self {
    :run_together(first, between, second) =>
      layout.line(first.text, "{words}{between.text}{second.text} {words}")
    :second_dash(gap) => layout.line(marker, "-{gap.text}{words}")
    :divider(gap, length) => layout.line(marker, "-{gap.text}".repeat(Int(length) + 1))
    :quoted(open, gap, close) =>
      layout.line(marker, "{open.text}{gap.text}{words}{gap.text}{close.text}")
    :commented(gap, filler) => layout.line(marker, "{words}{gap.text}{filler.text}#{words}")
    :last_dash(gap, dash) => layout.line(marker, "{words}{gap.text}{dash.text}")
  }
}

fn refused_line(parse: fn() -> Int fails Invalid) -> Int? {
  _ = parse() catch e { return e.line }
  none
}

test "a slip anywhere in either list is refused, with its line" (
  above: List<Listed>,
  slip: Slip,
  listed: Listed,
  below: List<Listed>,
) {
  start = "- a\n" + written(above) + slip.line(listed)
  line = lines.split(start).size
  text = start + written(below)
  expect refused_line(() => parse_forbidden(text).size) == line
  expect refused_line(() => parse_template("Term\n{text}").clauses.size) == line + 1

  heading = "Term\n- a\n" + written(above) + slip.line(listed, "=") + written(below)
  expect refused_line(() => parse_template(heading).clauses.size) == line + 1

  opener = "> a\n" + slip.line(listed, ">")
  expect refused_line(() => parse_template("{opener}Term\n- a").clauses.size)
    == lines.split(opener).size
}

test "a soft break at either end of a line is only a margin" {
  for each in SoftBreak.all {
    phrases = parse_forbidden("{each.text}- a{each.text}\n{each.text}\n- b")
    expect phrases.map(phrase => phrase.key) == ["a", "b"]
  }
}

test "a phrase may have a quotation mark at one end, or a # that follows no whitespace" {
  for wording in ["\"Fees\" means", "the “Fees”", "the Parties'", "Order#1", "#9 Law", "a - b"] {
    expect parse_forbidden("- {wording}").map(phrase => phrase.wording) == [wording]
  }
}

test "only the forbidden list refuses a bullet, « » or a closing mark, and only at the ends" {
  for wording in ["• a", "* a", "«a»", "a,", "a;", "a:", "Acme Inc.", "条。"] {
    expect parse_forbidden("- {wording}") fails Invalid { line: 1, .. }
    template = parse_template("> {wording}\nA\n- {wording}\n= {wording}")
    expect (template.body_openers + template.clauses[0].phrases).map(phrase => phrase.wording)
      == [wording, wording, wording]
  }

  for wording in ["a • b", "*a", "«Fees» means", "the «Fees»", "a, b", ".5%", "§ 5", "£5", "a?"] {
    expect parse_forbidden("- {wording}").map(phrase => phrase.wording) == [wording]
  }
}

table Comment  | text: Str     | is_phrase: Bool = false {
  name         | "# Insurance"
  heading      | "## Insurance"
  tight        | "#Insurance"
  bare         | "#"
  lone_dash    | "# -"
  divider      | "# -----"
  ruled_name   | "# -- Insurance --"
  phrase       | "# - Part 1"  | true
  tight_phrase | "#-Part 1"    | true
  lone_sign    | "# ="
  double_rule  | "# ====="
  signed_name  | "# === Insurance ==="
  old_opener   | "# > Whereas" | true
  arrow        | "# => Insurance"
  old_heading  | "# = Part 1"  | true
}

type Gap = List<(Layout, Comment)> where it.size <= 2

fn comments(gap: Gap) -> Text {
  gap.map(((layout, comment)) => layout.line("", comment.text)).join("")
}

test "a comment may stand anywhere but between two phrases of a clause, unless it's a phrase" (
  top: Gap,
  below_name: Gap,
  between_phrases: Gap,
  between_clauses: Gap,
  bottom: Gap,
) {
  var start = "{comments(top)}A\n{comments(below_name)}- a\n", refused: Int? = none
  for (layout, comment) in between_phrases {
    start.add(layout.line("", comment.text))
    if refused is none and not comment.is_phrase { refused = lines.split(start).size }
  }

  text = "{start}- b\n{comments(between_clauses)}B\n- c\n{comments(bottom)}"
  expect refused_line(() => parse_template(text).clauses.size) == refused
  if refused is none {
    expect parse_template(text) == parse_template("A\n- a\n- b\nB\n- c")
  }

  expect parse_forbidden("- a\n{comments(between_phrases)}- b") == parse_forbidden("- a\n- b")
}

test "a clause may mix headings with other phrases" {
  expect parse_template("Term\n= Term\n# = Duration\n- Term\n  =In force").clauses[0].phrases == [
    Phrase { wording: "Term", key: "term", form: :heading },
    Phrase { wording: "Term", key: "term" },
    Phrase { wording: "In force", key: "in force", form: :heading },
  ]
}

test "a slip in a heading's line is refused, with its line" {
  slips: [(Str, Mistake)] = [
    ("=", :bare_sign),
    ("=== Money ===", :second_sign),
    ("= \u{200b}= Money", :second_sign),
    ("=> Money", :second_sign),
    ("\u{200b}= Money", :hidden_sign),
    ("\u{200b}> Money", :hidden_sign),
    ("# Money\n= Money", :comment_among_phrases),
  ]

  for (slip, mistake) in slips {
    expect parse_template("Term\n- Term\n{slip}\n- Fees") fails Invalid { line: 3, mistake }
  }

  expect parse_template("= Term") fails Invalid { line: 1, mistake: :phrase_before_clause }
  expect parse_forbidden("- a\n= Exclusivity") fails Invalid { line: 2, mistake: :not_a_phrase }
}

test "a phrase after a dash may begin with a sign" {
  expect parse_forbidden("- = 0\n- > 5 days").map(phrase => phrase.wording) == ["= 0", "> 5 days"]
}

test "any number of phrases may open the body, before the first clause's name" {
  template = parse_template("# Top\n> It is agreed\n# Older drafts\n >Whereas\nTerm\n- Term")
  expect template.body_openers.map(phrase => phrase.wording) == ["It is agreed", "Whereas"]
  expect template.clauses == parse_template("Term\n- Term").clauses

  expect parse_template("A\n> a\n- a") fails Invalid { line: 2, mistake: :late_body_opener }
  expect parse_template("A\n- a\n> a") fails Invalid { line: 3, mistake: :late_body_opener }
  expect parse_template("> a\n- a") fails Invalid { line: 2, mistake: :phrase_before_clause }
  expect parse_template("> a") fails Invalid { line: none, mistake: :no_clauses }
  expect parse_template(">\nA\n- a") fails Invalid { line: 1, mistake: :bare_sign }
  expect parse_template(">> a\nA\n- a") fails Invalid { line: 1, mistake: :second_sign }
  expect parse_template(">= a\nA\n- a") fails Invalid { line: 1, mistake: :second_sign }
  expect parse_forbidden("> a") fails Invalid { line: 1, mistake: :not_a_phrase }
}

// What comes along with a phrase that's copied from a list or a sentence in a memo. Word's own
// bullets are private characters.
const copied_bullets: List<Text> = ["", "- ", "– ", "* ", "•", "\u{200b}• "]
  + "•‣⁃◦∙·・▪■□●○◆►❖➢➤✓\u{f0a7}\u{f0b7}\u{f0d8}".char_list().map(c => "{c}\t")

const copied_quotes: List<(Text, Text)> = [
  ("", ""),
  ("\"", "\""),
  ("‘", "’"),
  ("„", "“"),
  ("«", "»"),
  ("«\u{a0}", "\u{a0}»"),
  ("»", "«"),
]

const copied_endings: List<Text> =
  ["", "...", " ;", ", ", ".\u{200b}"] + ",;:.，；：．、。،؛".char_list().map(c => "{c}")

test "a phrase that's copied with its punctuation is refused, or else finds the bare words" {
  words = "unlimited liability"
  for bullet in copied_bullets {
    for (open, close) in copied_quotes {
      for ending in copied_endings {
        for copied in ["{open}{words}{ending}{close}", "{open}{words}{close}{ending}"] {
          line = "- {bullet}{copied}"
          findings = check_draft("A\n- a", "- b\n{line}", words) catch Invalid(e) {
            expect e.line == 2 and line != "- {words}"
            continue
          }

          expect findings.forbidden.any(found => found.phrase == 1)
        }
      }
    }
  }
}

// What the command says about a list.

const payment = "Payment\n- Fees and Payment\n"

test "nothing is checked against a list that is missing or wrong" with scenarios {
  with_tool(() => {
    write_file("empty", "")
    expect run_command("-t template -f none good") == refusal("none: no such file or folder")
    expect run_command("-t empty -f forbidden good")
      == refusal("empty: the template lists no clauses")
    expect run_command("-t forbidden -f template good")
      == refusal("forbidden: line 1: a phrase comes before any clause's name")
    expect run_command("-t template -f template good")
      == refusal("template: line 1: expected a line of the form \"- PHRASE\"")
  })
}

test "a slip that would turn a check off is refused, with how to put it right" with scenarios {
  with_tool(() => {
    expect check_texts(
      payment,
      "- unlimited liability\n- “in perpetuity”\n",
      "Fees and Payment\nThe licence runs in perpetuity.\n",
    )
      == refusal(
        "forbidden: line 2: a phrase can't both begin and end with a quotation mark, so remove them"
      )
    expect check_texts(
      payment,
      "# Never accepted\n- unlimited liability\n- sole discretion  # per policy\n",
      "Fees and Payment\nAt its sole discretion.\n",
    )
      == refusal(
        "forbidden: line 3: move the comment to a line of its own, or if the # is part of the phrase, remove the space before it"
      )
    expect check_texts(payment, "- non-\n", "Fees and Payment\nA non-compete applies.\n")
      == refusal(
        "forbidden: line 1: a phrase can't end with a dash, so remove it or add the rest of the phrase"
      )
    expect check_texts("{payment}\n# Insurance\n- Insurance\n", "", "Insurance\n") == refusal(
      "template: line 4: if this is a clause's name, remove the #, and if it's a comment, move it above the clause's phrases"
    )
  })
}

test "a divider of equals signs, or a heading in the forbidden list, is refused" with scenarios {
  with_tool(() => {
    expect check_texts("Term\n- Term\n=== Money ===\n- Fees\n", "", "Term\nFees\n") == refusal(
      "template: line 3: a phrase after = or > can't begin with either, and a divider has to begin with #"
    )
    expect check_texts("Term\n= Term\n", "- in perpetuity\n= Exclusivity\n", "Term\n")
      == refusal("forbidden: line 2: expected a line of the form \"- PHRASE\"")
  })
}

test "the start of the body can't be marked after a clause's name" with scenarios {
  with_tool(() => {
    expect check_texts("Term\n- Term\n> It is agreed\n- Fees\n", "", "It is agreed\nTerm\nFees\n")
      == refusal(
        "template: line 3: a line of the form \"> PHRASE\" has to come before the first clause's name"
      )
  })
}

test "punctuation that's copied into the forbidden list is refused, with what to remove"
    with scenarios {
  last_mark = "a forbidden phrase can't end with a comma, semicolon, colon or dot, so remove it"
  with_tool(() => {
    draft =
      "Fees and Payment\nIt is granted in perpetuity to you, with unlimited liability for loss.\n"
    for (wording, message) in [
      ("\"in perpetuity\",", last_mark),
      ("unlimited liability;", last_mark),
      ("Acme Inc.", last_mark),
      ("«unlimited liability»", "a forbidden phrase can't stand between « and », so remove them"),
      ("• unlimited liability", "a forbidden phrase can't begin with a bullet, so remove it"),
    ] {
      expect check_texts(payment, "# Never accepted\n- sole discretion\n- {wording}\n", draft)
        == refusal("forbidden: line 3: {message}")
    }
  })
}

test "other punctuation in the forbidden list is fine, and so is any in a template" with scenarios {
  with_tool(() => {
    template = "> It is agreed:\nPayment\n- The Client shall pay.\n"
    forbidden = "- \"as is\" basis\n- 100%\n- Acme Inc\n- 500 units\n- Supplier can\n"
    draft = """
      It is agreed:
      The Client shall pay.
      Sold on an "as is" basis.
      Pay 100% to Acme Inc. now.
      Buy 1,500 units.
      The Supplier can't leave.

      """
    expect check_texts(template, forbidden, draft) == failure("""
      draft: FAIL, 5 problems
        forbidden: ""as is" basis"
          line 3: "Sold on an «"as is" basis»."
        forbidden: "100%"
          line 4: "Pay «100%» to Acme Inc. now."
        forbidden: "Acme Inc"
          line 4: "Pay 100% to «Acme Inc». now."
        forbidden: "500 units"
          line 5: "Buy 1,«500 units»."
        forbidden: "Supplier can"
          line 6: "The «Supplier can»'t leave."
      """)
  })
}
