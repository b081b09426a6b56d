// Exits with 0 if every draft passes, with 1 if any has a problem, and with 2 if any couldn't be
// checked.

import cli
import io
import system
import ./checker { Checker }
import ./folding
import ./policy { Policy }
import ./report

// Checks that each draft has the template's clauses in order, and no forbidden phrase.
data Options {
  template: cli.File,   // the required clauses: each name, then a line "- PHRASE" for each wording
  forbidden: cli.File,  // the phrases that are never accepted: a line "- PHRASE" for each
  drafts: Drafts,       // the drafts, as UTF-8 plain text
}

type Drafts = List<cli.File> where not it.is_empty(), "name at least one draft"

Options is cli.Cli {
  template as "-t --template FILE", forbidden as "-f --forbidden FILE", drafts as "DRAFT"
}

type Unreadable { reason: Text }
type BadPolicy { message: LogLine }
type Outcome = passed | failed | not_checked

// Text in another encoding is refused, since a phrase that's misread would be missed silently.
// UTF-16 can pass for UTF-8, but then it has NULs.
fn read_plain_text(file: cli.File) -> Text {
  bytes = io.read(file.path()) catch e { fail Unreadable { reason: "{e.reason}" } }
  if not bytes.has(0) and (take bytes).into_text() is some(text) { return text }
  fail Unreadable { reason: "it isn't plain text in UTF-8, so save it as that" }
}

fn read_list<T: Owned>(file: cli.File, parse: fn(Str) -> T fails policy.Invalid) -> T {
  parse(read_plain_text(file)) catch e {
    message: LogLine = match e {
      Unreadable(cause) => "{file}: {system.unquoted_line(cause.reason)}"
      policy.Invalid { line: some(line), mistake } => "{file}: line {line}: {mistake.message}"
      policy.Invalid { line: none, mistake } => "{file}: {mistake.message}"
    }

    fail BadPolicy { message }
  }
}

fn load_checker(options: Options) -> Checker {
  clauses = read_list(options.template, policy.parse_template)
  forbidden = read_list(options.forbidden, policy.parse_forbidden)
  Checker(Policy { clauses, forbidden }) catch checker.TooManyPhrases(_) {
    fail BadPolicy { message: "the phrases are too many, or too long, to search for" }
  }
}

// Returns how the check ended, and what to print about it.
fn check_draft(firm: Checker, file: cli.File) -> (Outcome, Text) {
  text = read_plain_text(file) catch e {
    return (:not_checked, report.not_checked(file.text(), e.reason))
  }

  draft = folding.fold(text)
  findings = firm.check(draft)
  outcome: Outcome = if findings.is_pass() { :passed } else { :failed }
  (outcome, report.describe(file.text(), draft, firm.policy, findings))
}

fn exit_code(outcomes: [Outcome]) -> u8 {
  claim (result == 0) == outcomes.all(outcome => outcome is :passed)

  if outcomes.has(:not_checked) { 2 } else if outcomes.has(:failed) { 1 } else { 0 }
}

fn main() -> u8 {
  // If a second list replaced the first, a draft that breaks the first would pass.
  options = cli.read<Options>("clausecheck", reject_repeats: true) catch e { return cli.report(e) }
  firm = load_checker(options) catch e { return io.report(2, "clausecheck: {e.message}") }

  var outcomes = List<Outcome>()
  for file in options.drafts {
    (outcome, text) = check_draft(firm, file)
    io.write_stdout(text) catch e {
      return io.report(2, "clausecheck: the report is incomplete: {e}")
    }

    outcomes.push(outcome)
  }

  // The report says which, but it may have gone to a file.
  unchecked = outcomes.count(outcome => outcome is :not_checked)
  if unchecked > 0 {
    Log.line("clausecheck: {unchecked} of {outcomes.size} couldn't be checked")
  }

  exit_code(outcomes)
}
