// What the command does with a batch of drafts, and with its options. Its tests on other subjects
// are beside the modules that they are about.
import server/scenarios { CommandResult, run_command, write_file }
import ./command {
  check_files, check_texts, failure, not_plain_text, refusal, sound_draft, success, three_clauses,
  unchecked, with_tool,
}

const report_on_swapped = """
  swapped: FAIL, 1 problem
    out of order: "Payment" should follow "Term"
      line 1: "1. «Fees»"
      line 3: "2. «Term»"
  """

const report_on_bad = """
  bad: FAIL, 3 problems
    missing: "Governing law"
      looked for heading "Governing Law"
    forbidden: "in perpetuity"
      line 2: "It lasts «in perpetuity»."
    forbidden: "unlimited liability"
      line 4: "You have «unlimited liability»."
  """

test "each draft gets a pass or its problems" with scenarios {
  with_tool(() => {
    expect check_files("good") == success("good: PASS")
    expect check_files("bad good") == failure("{report_on_bad}\ngood: PASS")

    (template, forbidden) = ("Term\n- Term\nLaw\n- Governing law\n", "- perpetual\n")
    expect check_texts(template, forbidden, "1. TERM\n2. Governing\n   Law\n") == success()
    expect check_texts(template, forbidden, "Governing law\nA perpetual term\n") == failure("""
      draft: FAIL, 2 problems
        out of order: "Law" should follow "Term"
          line 1: "«Governing law»"
          line 2: "A perpetual «term»"
        forbidden: "perpetual"
          line 2: "A «perpetual» term"
      """)
  })
}

test "a draft that can't be read doesn't pass, or stop the others" with scenarios {
  with_tool(() => {
    expect check_files("none good")
      == unchecked("1 of 2", "none: NOT CHECKED, no such file or folder\ngood: PASS")
    expect check_files("none bad").exit_code == 2
  })
}

test "an empty draft is checked, unlike one that's missing or isn't plain text" with scenarios {
  with_tool(() => {
    write_file("template", "Term\n- Term\n")
    write_file("rich", "\{\\rtf1\\ansi Term\\par}\n")
    write_file("empty", "")
    expect check_files("none rich empty good") == unchecked(
      "2 of 4",
      """
        none: NOT CHECKED, no such file or folder
        rich: {not_plain_text}
        empty: FAIL, 1 problem
          missing: "Term"
            looked for "Term"
        good: PASS
        """,
    )
  })
}

table Sample | file: Str | exit_code: u8 | heading: Str {
  good       | "good"    | 0             | "good: PASS"
  bad        | "bad"     | 1             | "bad: FAIL, 3 problems"
  absent     | "none"    | 2             | "none: NOT CHECKED, no such file or folder"
  binary     | "binary"  | 2             | "binary: {not_plain_text}"
}

type Batch = List<Sample> where 1 <= it.size <= 8

test "a draft's report doesn't depend on the others, and the worst sets the exit code" (
  batch: Batch,
) with scenarios {
  with_tool(() => {
    result = check_files(batch.map(sample => sample.file).join(" "))
    expect result.stdout == batch.map(sample => check_files(sample.file).stdout).join("")
    expect result.stdout.lines().filter(line => not line.starts_with(" "))
      == batch.map(sample => sample.heading)
    expect result.exit_code == batch.map(sample => sample.exit_code).max()
  })
}

// The options.

test "both lists and a draft are required" with scenarios {
  with_tool(() => {
    for arguments in ["-t template good", "-f forbidden good", "-t template -f forbidden"] {
      result = run_command(arguments)
      expect result.exit_code == 2 and result.stdout == ""
    }
  })
}

test "a second list is refused, and doesn't replace the first" with scenarios {
  with_tool(() => {
    write_file("empty", "")
    write_file("short", "Term\n- Term\n")
    write_file("draft", "{sound_draft}It lasts in perpetuity.\n")
    for (again, name) in [
      ("-f empty", "--forbidden"),
      ("--forbidden=empty", "--forbidden"),
      ("-t short", "--template"),
    ] {
      expected = refusal("{name} was given twice (see --help)")
      expect check_files("{again} draft") == expected
      expect check_files("draft {again}") == expected
    }
  })
}

test "--problems-only leaves out the passes, and counts the batch" with scenarios {
  with_tool(() => {
    drafts = "good bad unnumbered swapped twin"
    expect run_command("--problems-only -t template -f forbidden {drafts}") == failure(
      "{report_on_bad}\n{report_on_swapped}\n5 drafts: 2 with problems, 3 ready for a lawyer"
    )
    expect check_files(drafts)
      == failure("good: PASS\n{report_on_bad}\nunnumbered: PASS\n{report_on_swapped}\ntwin: PASS")
  })
}

test "if every draft passes, -p prints only the count" with scenarios {
  with_tool(() => {
    expect check_files("-p good unnumbered")
      == success("2 drafts: 0 with problems, 2 ready for a lawyer")
    expect run_command("-p -t template -f forbidden good")
      == success("1 draft: 0 with problems, 1 ready for a lawyer")
  })
}

test "-p shows a draft that only lacks the start of its body" with scenarios {
  with_tool(() => {
    write_file("template", "> It is agreed\n{three_clauses}")
    expect run_command("-t template -p -f forbidden good") == failure("""
      good: FAIL, 1 problem
        missing: the start of the body
          looked for "It is agreed"
      1 draft: 1 with problems, 0 ready for a lawyer
      """)
  })
}

test "a draft that's named twice is shown and counted twice" with scenarios {
  with_tool(() => {
    expect check_files("swapped good swapped --problems-only") == failure(
      "{report_on_swapped}\n{report_on_swapped}\n3 drafts: 2 with problems, 1 ready for a lawyer"
    )
  })
}

test "-p shows a draft that couldn't be checked, and doesn't count it as ready" with scenarios {
  with_tool(() => {
    expect check_files("-p none good") == unchecked(
      "1 of 2",
      """
        none: NOT CHECKED, no such file or folder
        2 drafts: 1 with problems, 1 ready for a lawyer
        """,
    )
  })
}

test "nothing is counted if the command or a list is refused" with scenarios {
  with_tool(() => {
    expect check_files("-p") == refusal("DRAFT: name at least one draft (see --help)")
    expect check_files("--problems-only=yes good")
      == refusal("--problems-only doesn't take a value (see --help)")
    expect run_command("-p -t none -f forbidden good") == refusal("none: no such file or folder")

    write_file("forbidden", "- \"in perpetuity\"\n")
    expect run_command("-p -t template -f forbidden good") == refusal(
      "forbidden: line 1: a phrase can't both begin and end with a quotation mark, so remove them"
    )
  })
}

test "-p may be repeated, unlike a list" with scenarios {
  with_tool(() => {
    expect check_files("-p bad good --problems-only") == check_files("-p bad good")
  })
}

test "the help gives --problems-only" with scenarios {
  with_tool(() => {
    expect run_command("--help").stdout.contains("-p, --problems-only ")
  })
}

test "in any batch, -p only takes out the passes and adds the count" (batch: Batch) with scenarios {
  with_tool(() => {
    drafts = batch.map(sample => sample.file).join(" ")
    in_full = check_files(drafts)
    shown = in_full.stdout.replace("good: PASS\n", "")
    size = if batch.size == 1 { "1 draft" } else { "{batch.size} drafts" }
    held = batch.count(sample => sample is :bad | :absent | :binary)
    ready = batch.count(sample => sample is :good)
    expect check_files("-p {drafts}") == CommandResult {
      ..in_full,
      stdout: "{shown}{size}: {held} with problems, {ready} ready for a lawyer\n",
    }
  })
}
