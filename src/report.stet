// Words the findings on a draft for the person who reads them.

import printf
import ./excerpt
import ./folding { Folded }
import ./lines { Lines }
import ./policy { Clause, Phrase, Policy }
import ./rules { Findings, Forbidden, Violation }
import ./spans { Span }

pub fn describe(name: Str, folded: Folded, policy: Policy, findings: Findings) -> Text {
  claim if findings.is_pass() { result == heading(name, "PASS") }

  // The heading counts the entries that follow it, and nothing else is printed.
  claim if not findings.is_pass() {
    spec entries = describe_problems(folded, policy, findings)
    result == failure_heading(name, entries.size) + entries.join("")
  }

  if findings.is_pass() { return heading(name, "PASS") }

  var report = failure_heading(name, findings.problem_count())
  report.add(describe_problems(folded, policy, findings).join(""))
  report
}

// Returns one entry for each finding: a missing start of the body, the missing clauses, the
// violations and then the phrases.
fn describe_problems(folded: Folded, policy: Policy, findings: Findings) -> List<Text> {
  spec for_body = if findings.body is :opener_missing { 1 } else { 0 }
  claim if findings.body is :opener_missing { result[0] == describe_missing_body(policy) }
  claim result.size
    == for_body + findings.missing.size + findings.violations.size + findings.forbidden.size
  claim every i, clause in findings.missing {
    result[for_body + i]
      == describe_missing(Draft(folded), policy.clauses[clause], findings.passed_over[clause])
  }

  claim every i, violation in findings.violations {
    result[for_body + findings.missing.size + i]
      == describe_violation(Draft(folded), policy.clauses, findings.placements, violation)
  }

  claim every i, found in findings.forbidden {
    result[for_body + findings.missing.size + findings.violations.size + i]
      == describe_forbidden(Draft(folded), policy.forbidden, found)
  }

  draft = Draft(folded)
  var entries = List<Text>()
  if findings.body is :opener_missing { entries.push(describe_missing_body(policy)) }
  entries.append(
    findings.missing.map(
      clause => describe_missing(draft, policy.clauses[clause], findings.passed_over[clause])
    )
  )
  entries.append(
    findings.violations.map(
      violation => describe_violation(draft, policy.clauses, findings.placements, violation)
    )
  )
  entries.append(
    findings.forbidden.map(found => describe_forbidden(draft, policy.forbidden, found))
  )
  entries
}

fn failure_heading(name: Str, problem_count: Int) -> Text {
  heading(name, "FAIL, {problem_count.with_noun("problem", "problems")}")
}

pub fn not_checked(name: Str, reason: Str) -> Text { heading(name, "NOT CHECKED, {reason}") }

// Every draft that isn't ready counts as having problems, even one that couldn't be checked.
pub fn batch_count(drafts: Int, ready: Int) -> Text {
  "{drafts.with_noun("draft")}: {(drafts - ready).with_commas()} with problems, "
    + "{ready.with_commas()} ready for a lawyer\n"
}

fn heading(name: Str, verdict: Str) -> Text { "{printf.replace_control_chars(name)}: {verdict}\n" }

fn quoted(wording: Str) -> Text { "\"{excerpt.on_one_line(wording)}\"" }

type Draft { folded: read Folded, lines: Lines }
  claim @lines.text == @folded.source

fn Draft.new(folded: Folded) -> Draft { Draft { folded, lines: Lines(folded.source) } }

fn Draft.cite(self, found: Span, lead: Str = "") -> Text {
  claim result.starts_with(
    "    {lead}line {1 + lines.endings_before(@folded.source, @folded.source_span(found).start)}: "
  )

  span = @folded.source_span(found)
  "    {lead}line {@lines.number_at(span.start)}: \"{excerpt.quote(@folded.source, span)}\"\n"
}

fn looked_for(phrases: [Phrase]) -> Text {
  wordings = phrases.map(phrase => match phrase.form {
    :plain => quoted(phrase.wording)
    :heading => "heading {quoted(phrase.wording)}"
  })

  "    looked for {wordings.join(" or ")}\n"
}

fn describe_missing_body(policy: Policy) -> Text {
  "  missing: the start of the body\n{looked_for(policy.body_openers)}"
}

fn describe_missing(draft: Draft, clause: Clause, mention: Span?) -> Text {
  citation = mention.map(span => draft.cite(span, "mentioned on ")) else ""
  "  missing: {quoted(clause.name)}\n{looked_for(clause.phrases)}{citation}"
}

fn describe_violation(
  draft: Draft,
  clauses: [Clause],
  placements: [Span?],
  violation: Violation,
) -> Text {
  found = placements[violation.clause] else panic("a clause in a violation is placed")
  earlier = placements[violation.should_follow] else panic("a clause in a violation is placed")
  name = quoted(clauses[violation.clause].name)
  earlier_name = quoted(clauses[violation.should_follow].name)
  tie = if found.start == earlier.start { ", but both start at the same words" } else { "" }
  "  out of order: {name} should follow {earlier_name}{tie}\n{draft.cite(found)}{draft.cite(earlier)}"
}

fn describe_forbidden(draft: Draft, phrases: [Phrase], found: Forbidden) -> Text {
  "  forbidden: {quoted(phrases[found.phrase].wording)}\n{draft.cite(found.span)}"
}
