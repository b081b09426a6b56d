import sim
import server/scenarios
import ./command { check_texts, failure, success, with_tool }
import ./model
import ./rules { Violation }

// The findings, with their spans led back to the draft as it was written.
pub data Checked {
  placements: List<Span?>,
  missing: List<Size>,
  violations: List<Violation>,
  forbidden: List<Forbidden>,
}

pub fn check_draft(template: Str, forbidden: Str, text: Str) -> Checked {
  checker = Checker(Policy(policy.parse_template(template), policy.parse_forbidden(forbidden)))
  draft = folding.fold(text)
  findings = checker.check(draft)
  Checked {
    placements: findings.placements.map(placed => placed.map(span => draft.source_span(span))),
    missing: findings.missing,
    violations: findings.violations,
    forbidden: findings.forbidden.map(found => Forbidden {
      ..found,
      span: draft.source_span(found.span),
    }),
  }
}

fn starts(findings: Checked) -> List<Size?> {
  findings.placements.map(placement => placement?.start)
}

// Returns each occurrence as (start, phrase).
fn occurrences(findings: Checked) -> List<(Int, Int)> {
  findings.forbidden.map(found => (Int(found.span.start), Int(found.phrase)))
}

test "the phrase that starts first places a clause, even if another ends first" {
  findings = check_draft("A\n- of\n- term of service", "", "  TERM  of\nservice")
  expect findings.placements == [Span { start: 2, end: 18 }]
}

test "a clause isn't found in part of a word, but a forbidden phrase is" {
  findings = check_draft("A\n- term", "- term", "determine term")
  expect starts(findings) == [10]
  expect occurrences(findings) == [(2, 0), (10, 0)]
}

test "a forbidden phrase is found where it overlaps a clause, another phrase or itself" {
  findings = check_draft("A\n- liability cap", "- no liability\n- no no", "no no no liability cap")
  expect starts(findings) == [9]
  expect occurrences(findings) == [(0, 1), (3, 1), (6, 0)]
}

test "two clauses that start together are out of order" {
  for template in ["A\n- term\nB\n- term", "A\n- term\nB\n- term and end"] {
    expect check_draft(template, "", "Term and end").violations
      == [Violation { clause: 1, should_follow: 0 }]
  }
}

test "an empty draft lacks every clause" {
  expect check_draft("A\n- a\nB\n- b", "- c", "").missing == [0, 1]
}

// Returns the bytes that an occurrence covers, once the draft's accents are joined.
fn span_of(draft: [model.Piece], found: model.Occurrence) -> Span {
  Span {
    start: model.joined_text(draft[..found.start]).size,
    end: model.joined_text(draft[..found.end]).size,
  }
}

// Returns a draft with a few titles for each clause, since few others would have a heading.
fn titled(template: model.Template) -> List<model.Piece> {
  model.spell(template.clauses.flat_map(((first, second)) => {
    [first, second, first].map(accepted => model.Part.title(accepted.wording))
  }))
}

test "the checker agrees with the model" (template: model.Template, parts: List<model.Part>) {
  draft = model.spell(parts)
  expect_as_model(draft, template.plain())
  expect_as_model(draft + titled(template), template)
}

fn expect_as_model(draft: [model.Piece], template: model.Template) {
  forbidden = model.Wording.all.filter(model.can_be_forbidden)
  findings = check_draft(template.text(), model.forbidden_text(forbidden), model.draft_text(draft))

  expect findings.placements
    == model.placements(draft, template).map(placed => placed.map(found => span_of(draft, found)))

  expect findings.forbidden == model.occurrences(draft, forbidden).map(found => {
    Forbidden { phrase: found.wording, span: span_of(draft, found) }
  })
}

test "a phrase is found where a line is wrapped at its hyphen or slash, or in Chinese" {
  for (phrase, wrapped) in [
    ("non-compete", "non-\ncompete"),
    ("non-compete", "non\u{2011}\r\n    compete"),
    ("and/or", "and/\nor"),
    ("无限责任", "无限\n责任"),
  ] {
    findings = check_draft("A\n- {phrase}", "- {phrase}", "a {wrapped}")
    expect occurrences(findings) == [(2, 0)]
    expect findings.placements == [Span { start: 2, end: 2 + wrapped.size }]
  }
}

// The parts that a wrapped line keeps whole. Only two words need a space between them.
table Unit   | text: Str | is_word: Bool = false {
  word       | "non"     | true
  accented   | "Été"     | true
  hindi      | "काम"     | true
  number     | "12"      | true
  hyphen     | "-"
  dash       | "—"
  slash      | "/"
  colon      | ":"
  bracket    | "("
  section    | "§"
  ideograph  | "条"
  kana       | "あ"
  thai       | "ก"
  wide_comma | "，"
}

fn spaced_at_random(units: [Unit], gaps: [Str]) -> Text {
  var text = ""
  for at, unit in units {
    if at > 0 and ((units[at - 1].is_word and unit.is_word) or Sim.below(2) == 1) {
      text.add(gaps[Sim.below(gaps.size)])
    }

    text.add(unit.text)
  }

  text
}

// No phrase may end with a dash, and no forbidden phrase with a closing mark.
type Dash = Unit where it is :hyphen | :dash
type ClosingMark = Unit where it is :colon | :wide_comma
type LastUnit = Unit where it is not :hyphen | :dash | :colon | :wide_comma

// Returns a phrase that begins with a word, and a draft that's the same but for its whitespace.
fn phrase_and_draft(middle: List<Unit>, last: Unit) -> (Text, Text) {
  units: List<Unit> = [Unit.word] + middle + [last]
  gaps: [Str] = [" ", "\n", "\r\n    ", "\u{a0}", "\n\u{c}", " \u{200b}\n"]
  (spaced_at_random(units, [" "]), spaced_at_random(units, gaps))
}

test "a phrase is found however it's wrapped or spaced" (middle: List<Unit>, last: LastUnit) {
  (phrase, draft) = phrase_and_draft(middle, last)
  whole = Span { start: 0, end: draft.size }
  findings = check_draft("A\n- {phrase}", "- {phrase}", draft)
  expect findings.placements == [whole]
  expect findings.forbidden == [Forbidden { phrase: 0, span: whole }]
}

test "however it's spaced, a phrase with a closing mark places a clause, but can't be forbidden" (
  middle: List<Unit>,
  last: ClosingMark,
) {
  (phrase, draft) = phrase_and_draft(middle, last)
  expect check_draft("A\n- {phrase}", "", draft).placements == [Span { start: 0, end: draft.size }]
  expect policy.parse_forbidden("- {phrase}") fails policy.Invalid { mistake: :copied_ending, .. }
}

test "however it's spaced, a phrase that ends with a dash is refused" (
  middle: List<Unit>,
  last: Dash,
) {
  (phrase, _) = phrase_and_draft(middle, last)
  expect policy.parse_forbidden("- {phrase}") fails policy.Invalid { mistake: :last_dash, .. }
}

test "an uncommon dash or a control character hides no phrase" {
  for draft in [
    "non\u{ff0d}compete",
    "non\u{2e3a}compete",
    "non\u{1e}compete",
    "non-com\u{1f}pete",
  ] {
    expect occurrences(check_draft("A\n- a", "- non-compete", draft)) == [(0, 0)]
  }

  // DOS ends a file with this.
  expect occurrences(check_draft("A\n- a", "- perpetual\u{1a}", "perpetual")) == [(0, 0)]
}

pub table Hyphen | text: Str {
  plain          | "-"
  typeset        | "\u{2010}"
  non_breaking   | "\u{2011}"
  word           | "\u{1e}"
  soft           | "\u{ad}"
  optional       | "\u{1f}"
}

// Each character after which Unicode requires a new line, and some runs of them.
pub const line_breaks: List<Text> = ["\n", "\r", "\u{b}", "\u{c}", "\u{85}", "\u{2028}", "\u{2029}"]
  + [" \r\n    ", "\n\n\u{c}", "\u{200b}\n", " \u{c}\t"]

// Returns what's wrong with a draft, without where it is.
fn problems(findings: Checked) -> (List<Size>, List<Violation>, List<Size>) {
  (findings.missing, findings.violations, findings.forbidden.map(found => found.phrase))
}

test "hyphenating a draft's words never changes its problems" (
  template: model.Template,
  parts: List<model.Part>,
) {
  draft = model.spell(parts)
  expect_same_when_hyphenated(draft, template.plain())
  expect_same_when_hyphenated(draft + titled(template), template)
}

fn expect_same_when_hyphenated(draft: [model.Piece], template: model.Template) {
  var hyphenated = ""
  for at, piece in draft {
    hyphenated.add(piece.written)
    if model.is_letter(piece) and model.is_letter(draft.get(at + 1)) and Sim.below(3) != 1 {
      hyphenated.add(sim.one_of(Hyphen.all).text + sim.one_of(line_breaks))
    }
  }

  clauses = template.text()
  forbidden = model.forbidden_text(model.Wording.all.filter(model.can_be_forbidden))
  expect problems(check_draft(clauses, forbidden, hyphenated))
    == problems(check_draft(clauses, forbidden, model.draft_text(draft)))
}

test "a word may be hyphenated in any script, and after an accent or a vowel sign" {
  for (start, end) in [
    ("Ré", "sil"),
    ("İ", "ş"),
    ("Maß", "ﬁ"),
    ("от", "каз"),
    ("कि", "ताब"),
    ("ก", "ข"),
    ("a", "条"),
  ] {
    template = "Whole\n- {start}{end}\nStart\n- {start}\nEnd\n- {end}"
    expected = problems(check_draft(template, "- {start}{end}", "{start}{end}"))
    for hyphen in Hyphen.all {
      for line_break in line_breaks {
        draft = "{start}{hyphen.text}{line_break}{end}"
        expect problems(check_draft(template, "- {start}{end}", draft)) == expected
      }
    }
  }
}

test "the body begins where the earliest opener ends, or the shorter of two that start together" {
  clause = "A\n- b"
  expect starts(check_draft("> a b\n> a\n{clause}", "", "b a b b")) == [4]
  expect starts(check_draft("> c\n> a c b\n{clause}", "", "a c b b")) == [6]
  expect starts(check_draft("> a\n{clause}", "", "ab b a b")) == [7]
  expect starts(check_draft("> a:\n{clause}", "", "a:b")) == [2]
}

test "a phrase that starts before the body doesn't count, even if it ends in it" {
  expect check_draft("> is agreed\nA\n- agreed that", "", "It is agreed that").missing == [0]
  expect check_draft("> Term\nA\n= Term", "", "Term").missing == [0]
}

test "the start of the body doesn't begin a line" {
  expect check_draft("> Agreed:\nA\n= Term", "", "Agreed: 1. Term").missing == [0]
}

const with_openers = """
  > It is agreed
  # > Whereas
  > Now, therefore

  Term
  = Term
  # = Duration
  - This lasts
  Fees
  = Fees
  Liability
  - Liability Cap

  """

test "before the body no clause counts, but a forbidden phrase does" with scenarios {
  with_tool(() => {
    (listed, forbidden) = ("1. Term\n2. Fees\n3. Liability Cap\n", "- unlimited liability\n")
    sound = "{listed}NOW, THEREFORE, this lasts a year.\n2. Fees\n3. Liability Cap\n"
      + "It is agreed that this is all.\n"
    expect check_texts(with_openers, forbidden, sound) == success()

    cut =
      "{listed}Whereas it has unlimited liability,\nIT IS AGREED:\n1. Term\nThe fees are waived.\n"
    expect check_texts(with_openers, forbidden, cut) == failure("""
      draft: FAIL, 3 problems
        missing: "Fees"
          looked for heading "Fees"
          mentioned on line 7: "The «fees» are waived."
        missing: "Liability"
          looked for "Liability Cap"
          mentioned on line 3: "3. «Liability Cap»"
        forbidden: "unlimited liability"
          line 4: "Whereas it has «unlimited liability»,"
      """)
  })
}

test "if nothing opens the body, that's the first problem, and all the draft is read"
    with scenarios {
  with_tool(() => {
    expect check_texts(with_openers, "", "1. Term\n2. Fees\n3. Liability Cap\n") == failure("""
      draft: FAIL, 1 problem
        missing: the start of the body
          looked for "It is agreed" or "Now, therefore"
      """)
    expect check_texts(with_openers, "", "A permit is agreed.\n1. Fees\n2. Term\n") == failure("""
      draft: FAIL, 3 problems
        missing: the start of the body
          looked for "It is agreed" or "Now, therefore"
        missing: "Liability"
          looked for "Liability Cap"
        out of order: "Fees" should follow "Term"
          line 2: "1. «Fees»"
          line 3: "2. «Term»"
      """)
  })
}
