fn quote_between(before: Str, words: Str, after: Str) -> Text {
  quote("{before}{words}{after}", Span { start: before.size, end: before.size + words.size })
}

test "the context is the rest of the lines that the words are on" {
  expect quote_between("", "Term", "") == "«Term»"
  expect quote_between("one\n  2.\t", "The\r\n Term", " is. \r\nthree") == "2. «The Term» is."
}

test "a long line is cut between words" {
  words = " seventeen".repeat(9)
  expect quote_between("{words} ", "Term", words)
    == "…seventeen seventeen seventeen «Term» seventeen seventeen seventeen…"
}

test "a line that just fits isn't cut" {
  (before, after) = ("word ".repeat(8), " word".repeat(8))
  expect quote_between("above\n{before}", "Term", "{after}\nbelow") == "{before}«Term»{after}"
}

test "a long line without spaces is cut between characters" {
  expect quote_between("条".repeat(50), "保密", "条".repeat(50))
    == "…{"条".repeat(13)}«保密»{"条".repeat(13)}…"
}

test "a draft can't send commands to the terminal" {
  expect quote_between("\u{1b}[2J", "Term", "\u{202e}") == "\u{fffd}[2J«Term»\u{fffd}"
}

test "any quotation is one safe line that marks the words" (before: Text, after: Text) {
  quoted = quote_between(before, "Term", after)
  expect quoted.contains("«Term»")
  expect not quoted.char_list().any(c => c.is_unsafe_to_print())
}
