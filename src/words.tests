import server/scenarios
import ./checker { Hyphen, check_draft, line_breaks }
import ./command { check_texts, failure, success, with_tool }
import ./folding { begins_letter, chars_with, fold, is_invisible, key_of }
import ./rules { Span }

fn has_whole(text: Str, phrase: Str) -> Bool {
  folded = fold(text)
  key = key_of(phrase)
  start = folded.text.find_bytes(key) else panic("the key is in the text")
  folded.is_whole_words(Span { start, end: start + key.size })
}

// Returns how many places inside a text a clause's phrase could start or end at.
fn word_breaks(text: Str) -> Int {
  folded = fold(text)
  var breaks = 0
  for end in 1..folded.text.size {
    if folded.is_whole_words(Span { start: 0, end }) { breaks += 1 }
  }

  breaks
}

fn is_placed(phrase: Str, draft: Str) -> Bool {
  check_draft("A\n- {phrase}", "", draft).missing.is_empty()
}

// Both parts of "{left}{between}{right}" are found by themselves, or neither is.
fn expect_parts(left: Str, between: Str, right: Str, are_found: Bool) {
  draft = "{left}{between}{right}"
  expect is_placed(left, draft) == are_found and is_placed(right, draft) == are_found
}

test "whole words" {
  expect has_whole("Term", "term")
  expect has_whole("2.Term:", "term")
  expect has_whole("a(b)c", "(b)")
  expect has_whole("第五条保密义务", "保密")
  expect not has_whole("determine", "term")
  expect not has_whole("Terms", "term")
  expect not has_whole("éterm", "term")
  expect not has_whole("11. Term", "1. term")
  expect not fold("条").is_whole_words(Span { start: 0, end: 1 })
}

test "a vowel sign is part of its word, and some scripts have no spaces between words" {
  expect not has_whole("काम", "क")
  expect not has_whole("काम", "म")
  for letter in ["条", "あ", "ア", "ก", "ກ", "ក", "က"] { expect has_whole("a{letter}a", letter) }
}

test "only a hyphen that touches a letter on each side, or ends a line, makes one word of two" {
  for (left, right) in [("non", "exclusive"), ("É", "ß"), ("कि", "ताब")] {
    for hyphen in Hyphen.all {
      for after in ["", "\u{200b}"] + line_breaks {
        expect_parts(left, "{hyphen.text}{after}", right, false)
        expect_parts(left, "\u{200b}{hyphen.text}{after}", right, false)
        expect_parts(left, " {hyphen.text}{after}", right, true)
      }

      for space in [" ", "\u{a0}", "\t"] { expect_parts(left, "{hyphen.text}{space}", right, true) }
    }

    for dashes in ["–", "—", "\u{2212}", "\u{ff0d}", "--", "-—"] {
      for after in ["", " ", "\n"] { expect_parts(left, "{dashes}{after}", right, true) }
    }
  }

  expect_parts("5", "-", "Term", true)
  expect_parts("Term", "-\n", "5", true)
  expect_parts("非", "-", "独占", false)
}

test "any apostrophe makes one word of two, but only directly between two letters" {
  for mark in "'‘’‚‛´\u{2bc}`′＇\u{55a}".chars {
    for (left, right) in [
      ("can", "t"),
      ("L", "É"),
      ("п", "ять"),
      ("कि", "ताब"),
      ("J\u{30c}", "ß"),
    ] {
      expect word_breaks("{left}{mark}{right}") == 0
      expect word_breaks("{left}\u{200b}{mark}\u{ad}{right}") == 0
      for between in ["{mark} ", " {mark}", "{mark}\n", "\n{mark}"] {
        expect word_breaks("{left}{between}{right}") == 2
      }

      expect word_breaks("{left}{mark}{mark}{right}") == 3
      expect word_breaks("{left}{mark}1") == 2 and word_breaks("1{mark}{right}") == 2
    }
  }
}

test "an apostrophe joins every letter, except in a script without spaces" {
  set_time_limit(120s)

  var unspaced = Set<Char>()
  for script in ["Han", "Hiragana", "Katakana", "Thai", "Lao", "Khmer", "Myanmar"] {
    unspaced.extend(chars_with("scx={script}"))
  }

  for letter in chars_with("L") {
    // The planes above have only ideographs.
    if Int(letter) >= 0x20000 or not begins_letter(letter) or is_invisible(letter) { continue }
    is_found = unspaced.has(letter)
    expect has_whole("qq'{letter}", "qq") == is_found
    expect has_whole("{letter}'qq", "qq") == is_found
  }
}

test "only a dot that touches a digit on each side makes one number of two" {
  for (left, right) in [("Section 1", "2"), ("4", "3. Term"), ("٤", "٣")] {
    for (before, after, are_found) in [
      ("", "", false),
      ("\u{200b}", "\u{ad}", false),
      ("", " ", true),
      ("", "\n", true),
      (" ", "", true),
      (".", "", true),
    ] {
      draft = "{left}{before}.{after}{right}"
      for phrase in ["{left}", "{left}.", ".{right}", "{right}"] {
        expect is_placed(phrase, draft) == are_found
      }

      expect is_placed(draft.replace("\n", " "), draft)
    }
  }

  expect_parts("2", ".", "Term", true)
  expect_parts("Term", ".", "2", true)
}

test "a number in any script's digits is never split, but whitespace ends it" {
  for digit in chars_with("Nd") {
    for (left, right) in [(digit, digit), (digit, '1'), ('1', digit)] {
      for between in ["", "\u{200b}", ".", ",", "\u{ad},\u{200b}", "\u{66b}", "\u{66c}"] {
        expect word_breaks("{left}{left}{between}{right}{between}{right}") == 0
      }

      for between in [" ", "\n", "\u{200b}\u{a0}", ", ", " ,", ",\n", ". ", ",,", ";"] {
        expect word_breaks("{left}{between}{right}") > 0
      }
    }

    expect word_breaks("{digit},a") == 2 and word_breaks("a,{digit}") == 2
    expect word_breaks("ก{digit}ก") == 2
  }
}

test "a full-width comma or dot is only part of a number that's in full-width digits" {
  expect word_breaks("１，５００．５") == 0
  expect word_breaks("100，30") == 2
}

// What the command makes of words and numbers.

test "a clause isn't found inside a longer word or number" with scenarios {
  with_tool(() => {
    template = "Licence\n- Exclusive licence\nScope\n- Section 1\nTerm\n- 3. Term\n"
      + "Liability\n- Limited liability\n"
    draft =
      "2. Non-exclusive licence\nSee Section 1.2 below.\n4.3. Term\n5. Un-\nlimited liability\n"
    expect check_texts(template, "", draft) == failure("""
      draft: FAIL, 4 problems
        missing: "Licence"
          looked for "Exclusive licence"
        missing: "Scope"
          looked for "Section 1"
        missing: "Term"
          looked for "3. Term"
        missing: "Liability"
          looked for "Limited liability"
      """)
  })
}

test "a word that's split in those ways is still one word to a clause" with scenarios {
  with_tool(() => {
    template = "Licence\n- Exclusive licence\n"
    for draft in ["A non-\u{c}exclusive licence.\n", "A non\u{1f}\nexclusive licence.\n"] {
      expect check_texts(template, "", draft) == failure("""
        draft: FAIL, 1 problem
          missing: "Licence"
            looked for "Exclusive licence"
        """)
    }

    expect check_texts(template, "", "An exclu\u{1f}\nsive licence.\n") == success()
  })
}

test "a clause isn't placed on part of a word that has an apostrophe" with scenarios {
  with_tool(() => {
    template = "Term\n- Term\nExit\n- The Client can\nSole rights\n- exclusivité\n"
    opposite = "The 'Term' is a year.\nThe Client can’t terminate.\nIl a l'exclusivité.\n"
    expect check_texts(template, "", opposite) == failure("""
      draft: FAIL, 2 problems
        missing: "Exit"
          looked for "The Client can"
        missing: "Sole rights"
          looked for "exclusivité"
      """)

    sound = "The Client can't assign.\nThe 'Term' is a year.\nThe Client can terminate.\n"
      + "Sans exclusivité.\n"
    expect check_texts(template, "", sound) == success()
  })
}

test "a clause isn't placed on part of a number that has commas, or Thai digits" with scenarios {
  with_tool(() => {
    template = "Cap\n- capped at £1,000\nVolume\n- 500 units\nScope\n- ข้อ ๑\nNotice\n- ๕ วัน\n"
    larger = "Loss is capped at £1,000,000.\nBuy 1,500 units.\nข้อ ๑๒\n๑๕ วัน\n"
    expect check_texts(template, "", larger) == failure("""
      draft: FAIL, 4 problems
        missing: "Cap"
          looked for "capped at £1,000"
        missing: "Volume"
          looked for "500 units"
        missing: "Scope"
          looked for "ข้อ ๑"
        missing: "Notice"
          looked for "๕ วัน"
      """)

    sound = "Loss is capped at £1,000, in all.\nIn year 1, 500 units.\nข้อ ๑\nภายใน๕ วันทำการ\n"
    expect check_texts(template, "", sound) == success()
  })
}

test "any other dash or dot ends a word, and a template may have comments" with scenarios {
  with_tool(() => {
    template = """
      # The firm's clauses
      Scope
      # agreed in May
      - Section 1
      # - Part 1
      - Article 1

      # Money
      Fees
      - "Fees" means
      Order
      - Order#1
      Licence
      - Exclusive licence
      Term
      - Term
      Notices
      - Notices
      Law
      - Governing Law

      """
    draft = """
      This long-term deal replaces the non-exclusive licence.
      Section 1. 2 copies are signed.
      “Fees” means the sums in Order #1.
      PART B—Exclusive licence—The Client alone may use it.
      5-Term
      Part C - Notices - These are in writing.
      Governing Law- English law applies.

      """
    expect check_texts(template, "", draft) == success()
  })
}
