// Words the findings on a draft for the person who reads them.

import printf
import ./excerpt
import ./folding { Folded }
import ./lines { Lines }
import ./policy { Clause, Policy }
import ./rules { Findings, Span, Violation }

pub fn describe(name: Str, folded: Folded, policy: Policy, findings: Findings) -> Text {
  if findings.is_pass() { return heading(name, "PASS") }

  draft = Draft { folded, lines: Lines(folded.source) }
  var report = heading(name, "FAIL, {findings.problem_count().with_noun("problem", "problems")}")
  for clause in findings.missing { report.add(describe_missing(policy.clauses[clause])) }
  for violation in findings.violations {
    report.add(describe_violation(draft, policy.clauses, findings.placements, violation))
  }

  for found in findings.forbidden {
    report.add("  forbidden: {quoted(policy.forbidden[found.phrase].wording)}\n")
    report.add(draft.cite(found.span))
  }

  report
}

pub fn not_checked(name: Str, reason: Str) -> Text { heading(name, "NOT CHECKED, {reason}") }

fn heading(name: Str, verdict: Str) -> Text { "{printf.replace_control_chars(name)}: {verdict}\n" }

fn quoted(wording: Str) -> Text { "\"{excerpt.on_one_line(wording)}\"" }

type Draft { folded: read Folded, lines: Lines }

fn Draft.cite(self, found: Span) -> Text {
  span = @folded.source_span(found)
  "    line {@lines.number_at(span.start)}: \"{excerpt.quote(@folded.source, span)}\"\n"
}

fn describe_missing(clause: Clause) -> Text {
  accepted = clause.phrases.map(phrase => quoted(phrase.wording)).join(" or ")
  "  missing: {quoted(clause.name)}\n    looked for {accepted}\n"
}

fn describe_violation(
  draft: Draft,
  clauses: [Clause],
  placements: [Span?],
  violation: Violation,
) -> Text {
  found = placements[violation.clause] else panic("a clause in a violation is placed")
  earlier = placements[violation.should_follow] else panic("a clause in a violation is placed")
  name = quoted(clauses[violation.clause].name)
  earlier_name = quoted(clauses[violation.should_follow].name)
  tie = if found.start == earlier.start { ", but both start at the same words" } else { "" }
  "  out of order: {name} should follow {earlier_name}{tie}\n{draft.cite(found)}{draft.cite(earlier)}"
}
