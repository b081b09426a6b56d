import ./rules { Violation }

fn check_draft(template: Str, forbidden: Str, draft: Str) -> Findings {
  clauses = policy.parse_template(template)
  checker = Checker(Policy { clauses, forbidden: policy.parse_forbidden(forbidden) })
  checker.check(folding.fold(draft))
}

fn starts(findings: Findings) -> List<Size?> {
  findings.placements.map(placement => placement?.start)
}

// Returns each occurrence as (start, phrase).
fn occurrences(findings: Findings) -> List<(Int, Int)> {
  findings.forbidden.map(found => (Int(found.span.start), Int(found.phrase)))
}

test "the phrase that starts first places a clause, even if another ends first" {
  findings = check_draft("A\n- of\n- term of service", "", "  TERM  of\nservice")
  expect findings.placements == [Span { start: 2, end: 18 }]
}

test "a clause isn't found in part of a word, but a forbidden phrase is" {
  findings = check_draft("A\n- term", "- term", "determine term")
  expect starts(findings) == [10]
  expect occurrences(findings) == [(2, 0), (10, 0)]
}

test "a forbidden phrase is found where it overlaps a clause, another phrase or itself" {
  findings = check_draft("A\n- liability cap", "- no liability\n- no no", "no no no liability cap")
  expect starts(findings) == [9]
  expect occurrences(findings) == [(0, 1), (3, 1), (6, 0)]
}

test "two clauses that start together are out of order" {
  for template in ["A\n- term\nB\n- term", "A\n- term\nB\n- term and end"] {
    expect check_draft(template, "", "Term and end").violations
      == [Violation { clause: 1, should_follow: 0 }]
  }
}

test "an empty draft lacks every clause" {
  expect check_draft("A\n- a\nB\n- b", "- c", "").missing == [0, 1]
}

// A slow model of the spec, over an alphabet so small that phrases keep overlapping.

table Letter | shown: Str {
  a          | "a"
  capital_a  | "A"
  b          | "b"
  e          | "é"
  capital_e  | "É"
  space      | " "
  line_break | "\n"
  stop       | "."
}

table Wording | shown: Str {
  a           | "a"
  b           | "B"
  e           | "É"
  a_a         | "aa"
  a_space_a   | "a  A"
  a_space_b   | "a b"
  e_stop      | "é."
  stop_b      | ".b"
}

fn model_lower(letter: Letter) -> Char {
  match letter {
    :a | :capital_a => 'a'
    :b => 'b'
    :e | :capital_e => 'é'
    :space | :line_break => ' '
    :stop => '.'
  }
}

// Returns where the wording ends, if it starts at this letter.
fn model_match(draft: [Letter], start: Int, wording: Wording) -> Int? {
  var at = start
  for c in wording.shown.lower_ascii().replace("É", "é").replace("  ", " ").chars {
    if at == draft.size or model_lower(draft[at]) != c { return none }
    at += 1
    while c == ' ' and at < draft.size and model_lower(draft[at]) == ' ' { at += 1 }
  }

  at
}

fn model_splits_word(draft: [Letter], at: Int) -> Bool {
  0 < at < draft.size and draft[at - 1..at + 1].all(each => model_lower(each) is not ' ' | '.')
}

fn model_offset(draft: [Letter], at: Int) -> Int { draft[..at].sum(letter => letter.shown.size) }

fn model_placement(draft: [Letter], wordings: [Wording]) -> Size? {
  for start in 0..draft.size {
    for wording in wordings {
      end = model_match(draft, start, wording) else continue
      if not model_splits_word(draft, start) and not model_splits_word(draft, end) {
        return model_offset(draft, start)
      }
    }
  }

  none
}

type Clauses = List<(Wording, Wording)> where 1 <= it.size <= 4

test "the checker agrees with the model" (clauses: Clauses, draft: List<Letter>) {
  var template = ""
  for index, (first, second) in clauses {
    template.add("Clause {index}\n- {first.shown}\n- {second.shown}\n")
  }

  forbidden = Wording.all.map(wording => "- {wording.shown}").join("\n")
  findings = check_draft(template, forbidden, draft.map(letter => letter.shown).join(""))
  expect starts(findings)
    == clauses.map(((first, second)) => model_placement(draft, [first, second]))

  var expected = List<(Int, Int)>()
  for start in 0..draft.size {
    for index, wording in Wording.all {
      if model_match(draft, start, wording) is not none {
        expected.push((model_offset(draft, start), index))
      }
    }
  }

  expect occurrences(findings) == expected
}
