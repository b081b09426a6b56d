// Exits with 0 if every draft passes, with 1 if any has a problem, and with 2 if any couldn't be
// checked.

import cli
import io
import system
import ./checker { Checker }
import ./folding
import ./formats
import ./policy { Policy }
import ./report

// Checks that each draft has the template's clauses in order, and no forbidden phrase.
data Options {
  template: cli.File,  // the required clauses: each name, then its "= HEADING" and "- PHRASE" lines
  forbidden: cli.File,  // the phrases that are never accepted: a line "- PHRASE" for each
  problems_only: Bool,  // show only the drafts that have problems, and then count the batch
  drafts: Drafts,  // the drafts, as UTF-8 plain text
}

type Drafts = List<cli.File> where not it.is_empty(), "name at least one draft"

Options is cli.Cli {
  template as "-t --template FILE"
  forbidden as "-f --forbidden FILE"
  problems_only as "-p --problems-only"
  drafts as "DRAFT"
}

type Unreadable { reason: Text }
type BadPolicy { message: LogLine }
type Outcome = passed | failed | not_checked

fn read_plain_text(file: cli.File) -> Text {
  bytes = io.read(file.path()) catch e { fail Unreadable { reason: "{e.reason}" } }
  formats.plain_text(bytes)
    else fail Unreadable { reason: "it isn't plain text in UTF-8, so save it as that" }
}

fn read_list<T: Owned>(file: cli.File, parse: fn(Str) -> T fails policy.Invalid) -> T {
  parse(read_plain_text(file)) catch e {
    message: LogLine = match e {
      Unreadable(cause) => "{file}: {system.unquoted_line(cause.reason)}"
      policy.Invalid { line: some(line), mistake } => "{file}: line {line}: {mistake.message}"
      policy.Invalid { line: none, mistake } => "{file}: {mistake.message}"
    }

    fail BadPolicy { message }
  }
}

fn load_checker(options: Options) -> Checker {
  template = read_list(options.template, policy.parse_template)
  forbidden = read_list(options.forbidden, policy.parse_forbidden)
  Checker(Policy(template, forbidden)) catch checker.TooManyPhrases(_) {
    fail BadPolicy { message: "the phrases are too many, or too long, to search for" }
  }
}

// Returns how the check ended, and what to print about it.
fn check_draft(firm: Checker, file: cli.File) -> (Outcome, Text) {
  claim read_plain_text.calls.size == 1
  claim before read_plain_text(opened) { opened == file }
  claim (result.0 is :not_checked) == (read_plain_text failed _)
  claim every read_plain_text(_) failed e { result.1 == report.not_checked(file.text(), e.reason) }
  claim every read_plain_text(_) returned text {
    spec draft = folding.fold(text)
    spec findings = firm.check(draft)
    (result.0 is :passed) == findings.is_pass()
      and result.1 == report.describe(file.text(), draft, firm.policy, findings)
  }

  text = read_plain_text(file) catch e {
    return (:not_checked, report.not_checked(file.text(), e.reason))
  }

  draft = folding.fold(text)
  findings = firm.check(draft)
  outcome: Outcome = if findings.is_pass() { :passed } else { :failed }
  (outcome, report.describe(file.text(), draft, firm.policy, findings))
}

fn exit_code(outcomes: [Outcome]) -> u8 {
  claim (result == 0) == outcomes.all(outcome => outcome is :passed)
  claim (result == 2) == outcomes.has(:not_checked)
  claim result <= 2

  if outcomes.has(:not_checked) { 2 } else if outcomes.has(:failed) { 1 } else { 0 }
}

fn report_lost_output(cause: io.Error) -> u8 {
  claim result == 2

  io.report(2, "clausecheck: the report is incomplete: {cause}")
}

// How many of the drafts that have been checked so far passed.
spec fn passes() -> Int {
  check_draft.calls.count(call => call.result is some((:passed, _)))
}

// How many of them have a report to print.
spec fn reports_due(problems_only: Bool) -> Int {
  check_draft.calls.size - if problems_only { passes() } else { 0 }
}

// Prints a report on each draft, and returns the exit code. With `problems_only`, the passes are
// left out, and a last line counts the batch.
fn check_drafts(firm: Checker, drafts: [cli.File], problems_only: Bool) -> u8 {
  claim before check_draft(_, file) { drafts.get(check_draft.calls.size) == file }

  // Each write is the report on the latest draft, unless that's hidden, or else the last line.
  claim before io.write_stdout(bytes) {
    if io.write_stdout.calls.size < reports_due(problems_only) {
      io.write_stdout.calls.size + 1 == reports_due(problems_only)
        and last check_draft returned checked
        and bytes == checked.1.bytes
        and not (problems_only and checked.0 is :passed)
    } else {
      problems_only
        and check_draft.calls.size == drafts.size
        and io.write_stdout.calls.size == reports_due(problems_only)
        and bytes == report.batch_count(drafts.size, passes()).bytes
    }
  }

  // A count never follows a report that was lost, as if the output were whole.
  claim before io.write_stdout(_) { io.write_stdout never failed }

  // Only a report that can't be written stops the other drafts from being checked.
  claim if io.write_stdout never failed {
    check_draft.calls.size == drafts.size
      and io.write_stdout.calls.size
        == reports_due(problems_only) + if problems_only { 1 } else { 0 }
  }

  claim (result == 0)
    == (io.write_stdout never failed
      and (every check_draft returned checked { checked.0 is :passed }))

  var outcomes = List<Outcome>()
  for file in drafts {
    invariant outcomes.all(outcome => outcome is :passed)
      == (every check_draft returned checked { checked.0 is :passed })
    invariant outcomes.count(outcome => outcome is :passed) == passes()
    invariant io.write_stdout.calls.size == reports_due(problems_only)

    (outcome, text) = check_draft(firm, file)
    outcomes.push(outcome)
    if problems_only and outcome is :passed { continue }
    io.write_stdout(text) catch e { return report_lost_output(e) }
  }

  // The report says which, but it may have gone to a file.
  unchecked = outcomes.count(outcome => outcome is :not_checked)
  if unchecked > 0 {
    Log.line("clausecheck: {unchecked} of {outcomes.size} couldn't be checked")
  }

  if problems_only {
    ready = outcomes.count(outcome => outcome is :passed)
    io.write_stdout(report.batch_count(drafts.size, ready)) catch e { return report_lost_output(e) }
  }

  exit_code(outcomes)
}

fn main() -> u8 {
  claim before check_drafts(_, drafts, problems_only) {
    any cli.read<Options>(_, _, _, _, _) returned options {
      drafts == options.drafts and problems_only == options.problems_only
    }
  }

  claim every check_drafts returned code { result == code }
  claim if result == 0 {
    after cli.read<Options>(_, _, _, _, _) returned _ { check_drafts returned 0 }
  }

  claim after load_checker returned _ { check_drafts called }
  claim if load_checker failed _ { result == 2 and check_drafts never called }

  // If a second list replaced the first, a draft that breaks the first would pass.
  options = cli.read<Options>("clausecheck", reject_repeats: true) catch e { return cli.report(e) }
  firm = load_checker(options) catch e { return io.report(2, "clausecheck: {e.message}") }
  check_drafts(firm, options.drafts, options.problems_only)
}
