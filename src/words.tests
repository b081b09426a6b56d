import server/scenarios
import ./checker { Hyphen, check_draft, line_breaks }
import ./command { check_texts, failure, success, with_tool }
import ./folding { chars_with, fold, key_of }
import ./letters { begins_letter, is_invisible }

// Whether the checker places a clause on this phrase. The draft has to hold the phrase, so that
// only the rule for whole words can say no.
fn is_placed(phrase: Str, draft: Str) -> Bool {
  expect fold(draft).text.contains(key_of(phrase))
  check_draft("A\n- {phrase}", "", draft).missing.is_empty()
}

// Returns how many places inside a text a clause's phrase could start or end at.
fn word_breaks(text: Str) -> Int {
  folded = fold(text)
  var breaks = 0
  for end in 1..folded.text.size {
    if is_whole_words(folded, Span { start: 0, end }) { breaks += 1 }
  }

  breaks
}

test "a phrase may start or end beside punctuation or in Chinese, but not inside a word" {
  expect is_placed("term", "Term")
  expect is_placed("term", "2.Term:")
  expect is_placed("(b)", "a(b)c")
  expect is_placed("保密", "第五条保密义务")
  expect not is_placed("term", "determine")
  expect not is_placed("term", "Terms")
  expect not is_placed("term", "éterm")
  expect not is_placed("1. term", "11. Term")
  expect word_breaks("条") == 0
}

test "a vowel sign is part of its word, and some scripts have no spaces between words" {
  expect not is_placed("क", "काम")
  expect not is_placed("म", "काम")
  for letter in ["条", "あ", "ア", "ก", "ກ", "ក", "က"] { expect is_placed(letter, "a{letter}a") }
}

const word_pairs: List<(Text, Text)> = [("non", "exclusive"), ("É", "ß"), ("कि", "ताब")]

test "a hyphen after a letter makes one word of two, if a letter or a break comes next" {
  var joining = List<Text>()
  for hyphen in Hyphen.all {
    for after in ["", "\u{200b}"] + line_breaks {
      joining.append(["{hyphen.text}{after}", "\u{200b}{hyphen.text}{after}"])
    }
  }

  for (left, right) in word_pairs {
    for between in joining {
      for part in [left, right] { expect not is_placed(part, "{left}{between}{right}") }
    }
  }

  for part in ["非", "独占"] { expect not is_placed(part, "非-独占") }
}

test "any other dash between two letters ends a word, and so does one beside a digit" {
  var separating = List<Text>()
  for hyphen in Hyphen.all {
    for after in ["", "\u{200b}"] + line_breaks { separating.push(" {hyphen.text}{after}") }
    for space in [" ", "\u{a0}", "\t"] { separating.push("{hyphen.text}{space}") }
  }

  for dashes in ["–", "—", "\u{2212}", "\u{ff0d}", "--", "-—"] {
    for after in ["", " ", "\n"] { separating.push("{dashes}{after}") }
  }

  for (left, right) in word_pairs {
    for between in separating {
      for part in [left, right] { expect is_placed(part, "{left}{between}{right}") }
    }
  }

  for part in ["5", "Term"] {
    expect is_placed(part, "5-Term") and is_placed(part, "Term-\n5")
  }
}

test "any apostrophe makes one word of two, but only directly between two letters" {
  for mark in "'‘’‚‛´\u{2bc}`′＇\u{55a}".chars {
    for (left, right) in [
      ("can", "t"),
      ("L", "É"),
      ("п", "ять"),
      ("कि", "ताब"),
      ("J\u{30c}", "ß"),
    ] {
      expect word_breaks("{left}{mark}{right}") == 0
      expect word_breaks("{left}\u{200b}{mark}\u{ad}{right}") == 0
      for between in ["{mark} ", " {mark}", "{mark}\n", "\n{mark}"] {
        expect word_breaks("{left}{between}{right}") == 2
      }

      expect word_breaks("{left}{mark}{mark}{right}") == 3
      expect word_breaks("{left}{mark}1") == 2 and word_breaks("1{mark}{right}") == 2
    }
  }
}

test "an apostrophe joins every letter, except in a script without spaces" {
  set_time_limit(120s)

  var unspaced = Set<Char>()
  for script in ["Han", "Hiragana", "Katakana", "Thai", "Lao", "Khmer", "Myanmar"] {
    unspaced.extend(chars_with("scx={script}"))
  }

  for letter in chars_with("L") {
    // The planes above have only ideographs.
    if Int(letter) >= 0x20000 or not begins_letter(letter) or is_invisible(letter) { continue }
    is_found = unspaced.has(letter)
    expect is_placed("qq", "qq'{letter}") == is_found
    expect is_placed("qq", "{letter}'qq") == is_found
  }
}

test "a dot makes one number of two, but only directly between two digits" {
  for (left, right) in [("Section 1", "2"), ("4", "3. Term"), ("٤", "٣")] {
    for (before, after, are_found) in [
      ("", "", false),
      ("\u{200b}", "\u{ad}", false),
      ("", " ", true),
      ("", "\n", true),
      (" ", "", true),
      (".", "", true),
    ] {
      draft = "{left}{before}.{after}{right}"
      for phrase in ["{left}", "{left}.", ".{right}", "{right}"] {
        expect is_placed(phrase, draft) == are_found
      }

      expect is_placed(draft.replace("\n", " "), draft)
    }
  }

  for part in ["2", "Term"] {
    expect is_placed(part, "2.Term") and is_placed(part, "Term.2")
  }
}

test "a number in any script's digits is never split, but whitespace ends it" {
  for digit in chars_with("Nd") {
    for (left, right) in [(digit, digit), (digit, '1'), ('1', digit)] {
      for between in ["", "\u{200b}", ".", ",", "\u{ad},\u{200b}", "\u{66b}", "\u{66c}"] {
        expect word_breaks("{left}{left}{between}{right}{between}{right}") == 0
      }

      for between in [" ", "\n", "\u{200b}\u{a0}", ", ", " ,", ",\n", ". ", ",,", ";"] {
        expect word_breaks("{left}{between}{right}") > 0
      }
    }

    expect word_breaks("{digit},a") == 2 and word_breaks("a,{digit}") == 2
    expect word_breaks("ก{digit}ก") == 2
  }
}

test "a full-width comma or dot is only part of a number that's in full-width digits" {
  expect word_breaks("１，５００．５") == 0
  expect word_breaks("100，30") == 2
}

// What the command makes of words and numbers.

test "a clause isn't found inside a longer word or number" with scenarios {
  with_tool(() => {
    template = "Licence\n- Exclusive licence\nScope\n- Section 1\nTerm\n- 3. Term\n"
      + "Liability\n- Limited liability\n"
    draft =
      "2. Non-exclusive licence\nSee Section 1.2 below.\n4.3. Term\n5. Un-\nlimited liability\n"
    expect check_texts(template, "", draft) == failure("""
      draft: FAIL, 4 problems
        missing: "Licence"
          looked for "Exclusive licence"
        missing: "Scope"
          looked for "Section 1"
        missing: "Term"
          looked for "3. Term"
        missing: "Liability"
          looked for "Limited liability"
      """)
  })
}

test "a word that's split by an optional hyphen or at a page break is still one word"
    with scenarios {
  with_tool(() => {
    template = "Licence\n- Exclusive licence\n"
    for draft in ["A non-\u{c}exclusive licence.\n", "A non\u{1f}\nexclusive licence.\n"] {
      expect check_texts(template, "", draft) == failure("""
        draft: FAIL, 1 problem
          missing: "Licence"
            looked for "Exclusive licence"
        """)
    }

    expect check_texts(template, "", "An exclu\u{1f}\nsive licence.\n") == success()
  })
}

test "a clause isn't placed on part of a word that has an apostrophe" with scenarios {
  with_tool(() => {
    template = "Term\n- Term\nExit\n- The Client can\nSole rights\n- exclusivité\n"
    opposite = "The 'Term' is a year.\nThe Client can’t terminate.\nIl a l'exclusivité.\n"
    expect check_texts(template, "", opposite) == failure("""
      draft: FAIL, 2 problems
        missing: "Exit"
          looked for "The Client can"
        missing: "Sole rights"
          looked for "exclusivité"
      """)

    sound = "The Client can't assign.\nThe 'Term' is a year.\nThe Client can terminate.\n"
      + "Sans exclusivité.\n"
    expect check_texts(template, "", sound) == success()
  })
}

test "a clause isn't placed on part of a number that has commas, or Thai digits" with scenarios {
  with_tool(() => {
    template = "Cap\n- capped at £1,000\nVolume\n- 500 units\nScope\n- ข้อ ๑\nNotice\n- ๕ วัน\n"
    larger = "Loss is capped at £1,000,000.\nBuy 1,500 units.\nข้อ ๑๒\n๑๕ วัน\n"
    expect check_texts(template, "", larger) == failure("""
      draft: FAIL, 4 problems
        missing: "Cap"
          looked for "capped at £1,000"
        missing: "Volume"
          looked for "500 units"
        missing: "Scope"
          looked for "ข้อ ๑"
        missing: "Notice"
          looked for "๕ วัน"
      """)

    sound = "Loss is capped at £1,000, in all.\nIn year 1, 500 units.\nข้อ ๑\nภายใน๕ วันทำการ\n"
    expect check_texts(template, "", sound) == success()
  })
}

test "a clause is found beside a dash or a dot that joins nothing, and among comments"
    with scenarios {
  with_tool(() => {
    template = """
      # The firm's clauses
      Scope
      # agreed in May
      - Section 1
      # - Part 1
      - Article 1

      # Money
      Fees
      - "Fees" means
      Order
      - Order#1
      Licence
      - Exclusive licence
      Term
      - Term
      Notices
      - Notices
      Law
      - Governing Law

      """
    draft = """
      This long-term deal replaces the non-exclusive licence.
      Section 1. 2 copies are signed.
      “Fees” means the sums in Order #1.
      PART B—Exclusive licence—The Client alone may use it.
      5-Term
      Part C - Notices - These are in writing.
      Governing Law- English law applies.

      """
    expect check_texts(template, "", draft) == success()
  })
}

test "a space or an apostrophe doesn't join two digits, as a dot does" with scenarios {
  with_tool(() => {
    template = "Volume\n- 500 units\n"
    for number in ["1 500", "1'500"] {
      expect check_texts(template, "", "Buy {number} units.\n") == success()
    }

    for number in ["1.500", "1\u{66c}500"] {
      expect check_texts(template, "", "Buy {number} units.\n") == failure("""
        draft: FAIL, 1 problem
          missing: "Volume"
            looked for "500 units"
        """)
    }
  })
}

test "ー joins a Latin letter that touches it, but not one after an apostrophe" with scenarios {
  with_tool(() => {
    template = "Account\n- ユーザー\n"
    expect check_texts(template, "", "ユーザーの義務\n") == success()
    expect check_texts(template, "", "ユーザー's duty\n") == success()
    expect check_texts(template, "", "ユーザーID\n") == failure("""
      draft: FAIL, 1 problem
        missing: "Account"
          looked for "ユーザー"
      """)
  })
}
