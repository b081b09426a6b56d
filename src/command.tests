// Runs the real command on a simulated machine, for the tests of any module.
import server/scenarios { CommandResult, run_command, write_file }
import ./main

pub const three_clauses =
  "Term\n= Term\n\nPayment\n= Fees\n- The Client shall pay\n\nGoverning law\n= Governing Law\n"

pub const sound_draft = "1. Term\nOne year.\n2. Fees\nMonthly.\n3. Governing Law\nEngland.\n"

// Runs a scene on a machine that has both lists and some drafts. The first three drafts pass.
pub fn with_tool(scene: fn()) {
  files: [(Str, [u8])] = [
    ("template", three_clauses),
    ("forbidden", "- unlimited liability\n- in perpetuity\n"),
    ("good", sound_draft),
    ("twin", sound_draft),
    ("unnumbered", "TERM\nTwo years.\nThe Client shall pay on time.\nGOVERNING LAW\nScotland.\n"),
    ("swapped", "1. Fees\nMonthly.\n2. Term\nOne year.\n3. Governing Law\nEngland.\n"),
    ("bad", "1. Term\nIt lasts in perpetuity.\n2. Fees\nYou have unlimited liability.\n"),
    ("binary", "Term\0Governing law"),
  ]

  scenarios.run(main.main, autostart: false, files: files, scene)
}

pub fn check_files(drafts: Str) -> CommandResult {
  run_command("-t template -f forbidden {drafts}")
}

// Replaces both lists, and checks one draft, which is called "draft".
pub fn check_texts(template: Str, forbidden: Str, draft: Str) -> CommandResult {
  write_file("template", template)
  write_file("forbidden", forbidden)
  write_file("draft", draft)
  check_files("draft")
}

pub fn success(report: Str = "draft: PASS") -> CommandResult {
  CommandResult { stdout: "{report}\n" }
}

pub fn failure(report: Str) -> CommandResult {
  CommandResult { exit_code: 1, stdout: "{report}\n" }
}

pub fn refusal(message: Str) -> CommandResult {
  CommandResult { exit_code: 2, stderr: "clausecheck: {message}\n" }
}

// The result of a run in which some drafts, such as "1 of 2", couldn't be checked.
pub fn unchecked(count: Str, report: Str) -> CommandResult {
  CommandResult { ..refusal("{count} couldn't be checked"), stdout: "{report}\n" }
}

pub const not_plain_text = "NOT CHECKED, it isn't plain text in UTF-8, so save it as that"
