// These tests run the real main on a simulated machine.
import server/scenarios { CommandResult, run_command, write_file }

fn with_tool(scene: fn()) {
  files: [(Str, [u8])] = [
    ("template", "Term\n- Term\nLaw\n- Governing law\n"),
    ("forbidden", "- perpetual\n"),
    ("good", "1. TERM\n2. Governing\n   Law\n"),
    ("bad", "Governing law\nA perpetual term\n"),
  ]

  scenarios.run(main, autostart: false, files: files, scene)
}

fn check_files(drafts: Str) -> CommandResult { run_command("-t template -f forbidden {drafts}") }

fn refusal(message: Str) -> CommandResult {
  CommandResult { exit_code: 2, stderr: "clausecheck: {message}\n" }
}

test "each draft gets a pass or its problems" with scenarios {
  with_tool(() => {
    expect check_files("good") == CommandResult { stdout: "good: PASS\n" }
    expect check_files("bad good") == CommandResult {
      exit_code: 1,
      stdout: """
        bad: FAIL, 2 problems
          out of order: "Law" should follow "Term"
            line 1: "«Governing law»"
            line 2: "A perpetual «term»"
          forbidden: "perpetual"
            line 2: "A «perpetual» term"
        good: PASS

        """,
    }
  })
}

test "a draft that can't be read doesn't pass, or stop the others" with scenarios {
  with_tool(() => {
    expect check_files("none good") == CommandResult {
      ..refusal("1 of 2 couldn't be checked"),
      stdout: "none: NOT CHECKED, no such file or folder\ngood: PASS\n",
    }

    expect check_files("none bad").exit_code == 2
  })
}

test "a draft in Windows-1252 or UTF-16 isn't checked" with scenarios {
  with_tool(() => {
    for bytes in [concat(["Term", [0xa0], "Governing law"]), copy "T\0e\0r\0m\0".bytes] {
      write_file("other", bytes)
      expect check_files("other") == CommandResult {
        ..refusal("1 of 1 couldn't be checked"),
        stdout: "other: NOT CHECKED, it isn't plain text in UTF-8, so save it as that\n",
      }
    }
  })
}

test "nothing is checked against a list that is missing or wrong" with scenarios {
  with_tool(() => {
    write_file("empty", "")
    expect run_command("-t template -f none good") == refusal("none: no such file or folder")
    expect run_command("-t empty -f forbidden good")
      == refusal("empty: the template lists no clauses")
    expect run_command("-t forbidden -f template good")
      == refusal("forbidden: line 1: a phrase comes before any clause's name")
    expect run_command("-t template -f template good")
      == refusal("template: line 1: expected a line of the form \"- PHRASE\"")
  })
}

test "both lists and a draft are required" with scenarios {
  with_tool(() => {
    for arguments in ["-t template good", "-f forbidden good", "-t template -f forbidden"] {
      result = run_command(arguments)
      expect result.exit_code == 2 and result.stdout == ""
    }
  })
}

test "a second list is refused, and doesn't replace the first" with scenarios {
  with_tool(() => {
    write_file("empty", "")
    write_file("short", "Term\n- Term\n")
    write_file("draft", "A perpetual term\nGoverning law\n")
    for (again, name) in [
      ("-f empty", "--forbidden"),
      ("--forbidden=empty", "--forbidden"),
      ("-t short", "--template"),
    ] {
      expected = refusal("{name} was given twice (see --help)")
      expect check_files("{again} draft") == expected
      expect check_files("draft {again}") == expected
    }
  })
}
