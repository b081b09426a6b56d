import server/scenarios
import ./command { check_texts, failure, with_tool }
import ./letters { can_attach }
import ./words { is_whole_words }

test "case is ignored, in any alphabet" {
  expect key_of("Governing LAW") == "governing law"
  expect key_of("RÉSILIATION") == key_of("résiliation")
  expect key_of("AUSSCHLUSS") == key_of("Ausschluß")
  expect key_of("ΌΡΟΣ") == key_of("όρος")
}

test "a run of whitespace is one space between two words, and nothing elsewhere" {
  expect key_of("  a \t\r\n\u{c}b\u{a0}\u{2003}c\n") == "a b c"
  expect key_of("ab") != key_of("a b")
  expect key_of("1. Fees ( a ) -\n b 条 c") == "1.fees(a)-b条c"
}

test "typography hides no wording" {
  expect key_of("party\u{2019}s \u{201c}non\u{2011}compete\u{201d}") == "party's\"noncompete\""
  expect key_of("\u{feff}un\u{ad}limited \u{200b} con\u{fb01}dence") == "unlimited confidence"
  expect key_of("re\u{301}siliation") == key_of("r\u{e9}siliation")
  expect key_of("resiliation") != key_of("résiliation")
}

test "each curly quote and dash matches the plain one" {
  expect key_of("‘’‚‛ “”„\u{201f}") == "''''\"\"\"\""
  expect key_of("\u{2010}\u{2011}\u{2012}\u{2013}\u{2014}\u{2015}\u{2212}") == "-------"
}

// Unicode calls U+02BC a letter, so it could also make a word of its neighbors, or drop a dash.
test "every apostrophe is read as the plain one, wherever it stands" {
  neighbors: List<Text> = [
    "",
    "a",
    "É",
    "1",
    "a ",
    " a",
    "a-",
    "-a",
    "a\u{ad}\n",
    "\u{ad}\na",
    "\u{301}",
  ]
  for mark in "‘’‚‛´\u{2bc}`".chars {
    for before in neighbors {
      for after in neighbors {
        (odd, plain) = (fold("{before}{mark}{after}"), fold("{before}'{after}"))
        expect odd.text == plain.text
        for end in 0..=odd.text.size {
          span = Span { start: 0, end }
          expect is_whole_words(odd, span) == is_whole_words(plain, span)
        }
      }
    }
  }
}

test "an accent stays with its letter, whatever the case and whatever comes between" {
  expect key_of("re\u{200b}\u{301}silie\u{ad}\u{301}") == "résilié"
  expect key_of("ΠΡΩΤΕΙ\u{308}\u{301}ΝΗ") == key_of("πρωτε\u{390}νη")
  expect key_of("J\u{30c}") == "\u{1f0}"

  folded = fold("E\u{200b}\u{301}\u{200b}x")
  span = folded.source_span(Span { start: 0, end: "é".size })
  expect folded.source[span.start..span.end] == "E\u{200b}\u{301}"

  // An accent with no letter belongs to neither the space nor the invisible character before it.
  expect fold(" \u{200b}\u{301}").source_span(Span { start: 1, end: 3 })
    == Span { start: 4, end: 6 }
}

test "every character matches its other case, and its parts with invisible ones between" {
  set_time_limit(120s)

  // The planes above these have only ideographs, tags and private characters.
  for code in 0..0x20000 {
    c = Char.of(u32(code)) else continue
    letter = "{c}"
    key = key_of(letter)
    expect c.is_space() or key == fold_letter(letter)

    parts = unicode.nfd(letter).char_list().map(part => "{part}").join("\u{ad}")

    // Unicode pairs I with i, and not with the dotless ı of Turkish.
    capital = if c == 'ı' { letter } else { unicode.upper(letter) }
    for spelling in [parts, capital, unicode.lower(letter)] {
      if spelling == letter { continue }
      expect key_of(spelling) == key
      expect key_of("a {spelling} a") == key_of("a {letter} a")
    }
  }
}

test "a span leads back to the characters that it came from" {
  folded = fold("É  \n Maß!")
  expect folded.text == "é mass!"
  for end in [6, 7] {
    span = folded.source_span(Span { start: 3, end })
    expect folded.source[span.start..span.end] == "Maß"
  }
}

test "any span of any text leads back to text that holds it" (original: Text) {
  folded = fold(original)
  for (start, c) in unicode.char_indices(folded.text) {
    span = folded.source_span(Span { start, end: start + c.utf8_size() })
    expect fold(folded.source[span.start..span.end]).text.contains("{c}")
  }
}

// Letters that join, split or change under folding, and what may come between them.
const awkward = "aEjJßẞΙΐᾳİﬁ=\u{301}\u{308}\u{30c}\u{323}\u{338}\u{345}\u{ad}\u{34f}\u{1100}\u{1161}\u{11a8}\u{9c7}\u{9be} \r\n"

fn line_endings(text: Str) -> List<Text> {
  text.replace("\r\n", "\0").char_list().filter(c => c is '\0' | '\r' | '\n').map(c => "{c}")
}

fn is_blank(c: Char) -> Bool { c.is_space() or unicode.is_default_ignorable(c) }

// Whether a soft hyphen between these would end a line between two letters.
fn splits_word(before: Str, after: [Char]) -> Bool {
  next = after.find_where(c => not is_blank(c)) else return false
  last = before.char_list().last_where(c => not can_attach(c)) else return false
  unicode.is_letter(last)
    and unicode.is_letter(after[next])
    and not can_attach(after[next])
    and after[..next].any(c => c is '\r' | '\n')
}

test "folding by letters is the same as folding the whole text, and keeps its lines" (
  picks: List<u8>,
) {
  choices = awkward.char_list()
  chars = picks.map(pick => choices[Int(pick) % choices.size])
  var original = "", visible = "", is_split = false
  for at, c in chars {
    original.push_char(c)
    is_split =
      (is_split and is_blank(c)) or (c == '\u{ad}' and splits_word(visible, chars[at + 1..]))
    if is_split { continue }
    if not unicode.is_default_ignorable(c) { visible.push_char(c) }
  }

  whole = unicode.nfc(unicode.fold_full(unicode.nfd(visible)))
  var spaced = unicode.words(whole).join(" ")
  for sign in ["=", "≠"] {
    spaced = spaced.replace(" {sign}", sign).replace("{sign} ", sign)
  }

  expect key_of(original) == spaced
  expect line_endings(fold(original).source) == line_endings(original)
}

pub fn chars_with(property: Str) -> List<Char> {
  ranges = unicode.property_ranges(property) else panic("Unicode has this property")
  var chars = List<Char>()
  for range in ranges.chunks(2) {
    for code in range[0]..=range[1] {
      chars.push(Char.of(u32(code)) else panic("a property holds no surrogate"))
    }
  }

  chars
}

const record_separator = '\u{1e}'  // Word writes this for a non-breaking hyphen.

test "all that Unicode calls a dash matches a hyphen" {
  for dash in chars_with("Dash") + [record_separator] {
    expect key_of("1{dash}b") == "1-b"
    expect key_of("a{dash}b") == "ab"
  }
}

test "only a single dash between two letters is left out" {
  expect key_of("a-b - c\n–\nd") == "abcd"
  expect key_of("-a--b - - c-1-d.-e-") == "-a--b--c-1-d.-e-"
}

test "a soft hyphen joins across whitespace only if it touches a letter and a break follows" {
  expect key_of("a\u{ad}\nb\u{ad} \r\n c") == "abc"
  expect key_of("a\u{ad} b\n\u{ad}c \u{ad}\nd\u{ad}\n1\u{ad}\ne") == "a b c d 1 e"

  // The vowel of a Hangul syllable isn't a letter by itself.
  expect key_of("=\u{1161}\u{ad}\na\u{ad}\n\u{1161}") == "=\u{1161} a \u{1161}"
}

test "all that Unicode calls ignorable or a control is ignored, but for whitespace and U+001E" {
  for c in chars_with("Default_Ignorable_Code_Point") + chars_with("Cc") {
    if c.is_space() or c == record_separator { continue }
    expect key_of("{c}a{c}b {c} e{c}\u{301}{c}") == "ab é"
  }
}

test "a dash that was left out can be found, unless it only split a word" {
  folded = fold("1.2 a-\nb - c-d")
  expect folded.text == "1.2 abcd"
  expect [(0, 6), (0, 8), (6, 7), (7, 8), (8, 9)].map(((from, to)) => folded.first_dash(from, to))
    == [none, 6, 6, 7, none]
}

// What the command finds once a draft is folded.

const payment = "Payment\n- Fees and Payment\n"

test "a word that's split at a line's end hides no phrase" with scenarios {
  with_tool(() => {
    draft = "1. Fees and Pay-\nment\nThe Client accepts unlim-\n  ited liability.\n"
      + "A non-\ncompete applies.\n"
    expect check_texts(payment, "- unlimited liability\n- non-compete\n", draft) == failure("""
      draft: FAIL, 2 problems
        forbidden: "unlimited liability"
          line 3: "The Client accepts «unlim- ited liability»."
        forbidden: "non-compete"
          line 5: "A «non- compete» applies."
      """)
  })
}

test "Word's optional hyphen, a page break or a soft line break hides no phrase" with scenarios {
  with_tool(() => {
    (template, forbidden) = ("Payment\n- The Client shall pay\n", "- unlimited liability\n")
    optional = "The Client shall pay.\nIt has unlim\u{1f}\nited liability.\n"
    expect check_texts(template, forbidden, optional) == failure("""
      draft: FAIL, 1 problem
        forbidden: "unlimited liability"
          line 2: "It has «unlim\u{fffd} ited liability»."
      """)

    broken = "The Client shall pay.\nIt has unlim\u{ad}\u{c}ited liability.\n"
      + "We have unlim\u{ad}\u{b}ited liability.\n"
    expect check_texts(template, forbidden, broken) == failure("""
      draft: FAIL, 2 problems
        forbidden: "unlimited liability"
          line 2: "It has «unlim\u{ad} ited liability»."
        forbidden: "unlimited liability"
          line 3: "We have «unlim\u{ad} ited liability»."
      """)
  })
}

test "a dash between two letters makes no difference, but isn't a space" with scenarios {
  with_tool(() => {
    draft = "Fees and Pay\u{ad}\nment\nNo noncompete.\nNo non – compete.\nNo non-com-\r\npete.\n"
      + "No third-party rights.\n"
    expect check_texts(payment, "- non-compete\n- noncompete\n- third party\n", draft)
      == failure("""
        draft: FAIL, 3 problems
          forbidden: "non-compete"
            line 3: "No «noncompete»."
          forbidden: "non-compete"
            line 4: "No «non – compete»."
          forbidden: "non-compete"
            line 5: "No «non-com- pete»."
        """)
  })
}

test "an odd apostrophe hides no phrase" with scenarios {
  with_tool(() => {
    draft = "Fees and Payment\nAt the Supplier´s option.\nAt the Supplierʼs option.\n"
      + "At the Supplier`s option.\n"
    expect check_texts(payment, "- Supplier's option\n", draft) == failure("""
      draft: FAIL, 3 problems
        forbidden: "Supplier's option"
          line 2: "At the «Supplier´s option»."
        forbidden: "Supplier's option"
          line 3: "At the «Supplierʼs option»."
        forbidden: "Supplier's option"
          line 4: "At the «Supplier`s option»."
      """)
  })
}

test "a forbidden phrase is found in any case or overlap, but not without its accents"
    with scenarios {
  with_tool(() => {
    forbidden = "- liability cap\n- no liability\n- perpetual\n- Ausschluß\n- illimitée\n"
    draft = "There is no liability cap.\nIt runs perpetually.\nAUSSCHLUSS der Haftung.\n"
      + "ILLIMITÉE\nILLIMITEE\n"
    expect check_texts("Liability\n- Liability cap\n", forbidden, draft) == failure("""
      draft: FAIL, 5 problems
        forbidden: "no liability"
          line 1: "There is «no liability» cap."
        forbidden: "liability cap"
          line 1: "There is no «liability cap»."
        forbidden: "perpetual"
          line 2: "It runs «perpetual»ly."
        forbidden: "Ausschluß"
          line 3: "«AUSSCHLUSS» der Haftung."
        forbidden: "illimitée"
          line 4: "«ILLIMITÉE»"
      """)
  })
}
