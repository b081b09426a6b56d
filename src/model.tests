// A slow model of the spec, over an alphabet so small that phrases keep overlapping. It calls none
// of the program's code, and nothing that knows about Unicode.

import sim

// What drafts are made of. `joined` is given if it differs: the piece with its accent joined on.
pub table Piece   | written: Str     | reads: Str | joined: Str? = none {
  a               | "a"              | "a"
  capital_a       | "A"              | "a"
  b               | "b"              | "b"
  capital_b       | "B"              | "b"
  s               | "s"              | "s"
  sharp_s         | "ß"              | "ss"
  i               | "I"              | "i"
  p               | "P"              | "p"
  r               | "r"              | "r"
  t               | "t"              | "t"
  plain_e         | "e"              | "e"
  e               | "é"              | "é"
  capital_e       | "É"              | "é"
  e_then_accent   | "e\u{301}"       | "é"        | "é"
  e_kept_apart    | "E\u{ad}\u{301}" | "é"
  digit           | "1"              | "1"
  thai_digit      | "๑"              | "๑"
  ideograph       | "条"             | "条"
  space           | " "              | " "
  tab             | "\t"             | " "
  no_break_space  | "\u{a0}"         | " "
  lf              | "\n"             | " "
  cr              | "\r"             | " "
  cr_lf           | "\r\n"           | " "
  page_break      | "\u{c}"          | " "
  soft_break      | "\u{b}"          | " "
  stop            | "."              | "."
  comma           | ","              | ","
  ellipsis        | "…"              | "…"
  colon           | ":"              | ":"
  open            | "("              | "("
  close           | ")"              | ")"
  section         | "§"              | "§"
  apostrophe      | "'"              | "'"
  curly_single    | "\u{2019}"       | "'"
  acute           | "´"              | "'"
  modifier        | "\u{2bc}"        | "'"
  backtick        | "`"              | "'"
  quote           | "\""             | "\""
  curly_double    | "\u{201c}"       | "\""
  hyphen          | "-"              | "-"
  dash            | "\u{2013}"       | "-"
  soft_hyphen     | "\u{ad}"         | ""
  optional_hyphen | "\u{1f}"         | ""
  zero_width      | "\u{200b}"       | ""
}

// What the two lists are made of. No two read the same.
pub table Wording | written: Str | reads: Str {
  a               | "a"          | "a"
  b               | "B"          | "b"
  e               | "É"          | "é"
  plain_e         | "e"          | "e"
  s               | "S"          | "s"
  sharp_s         | "ß"          | "ss"
  a_a             | "aa"         | "aa"
  a_s             | "a\u{ad}s"   | "as"
  a_space_a       | "a  A"       | "a a"
  a_space_b       | "a b"        | "a b"
  e_stop          | "e\u{301}."  | "é."
  stop_b          | ".b"         | ".b"
  possessive      | "b\u{2019}s" | "b's"
  quoted          | "\"a\" b"    | "\"a\"b"
  hyphenated      | "a-1"        | "a-1"
  compound        | "b - a"      | "ba"
  two_dashes      | "b--a"       | "b--a"
  number          | "1"          | "1"
  numbered        | "1."         | "1."
  e_bracket       | "e\u{301})"  | "é)"
  bracketed       | "1)"         | "1)"
  fraction        | ".1"         | ".1"
  decimal         | "1.1"        | "1.1"
  grouped         | "1,1"        | "1,1"
  last_group      | ",1"         | ",1"
  thai_number     | "๑"          | "๑"
  ideograph       | "条"         | "条"
}

// Pieces that are drawn one at a time seldom spell a long phrase, so a draft has whole ones too.
// A title is a line that comes close to being a heading, or is one.
pub type Part = piece(Piece) | wording(Wording) | title(Wording)

// What may come before a title's wording, in three parts, and what may come after it.
const title_words: List<List<Piece>> = [
  [],
  [],
  [:tab],
  [:section],
  [:p, :a, :r, :t, :space],
  [:p, :a, :r, :hyphen, :lf, :t],
  [:dash],
]

const title_numerals: List<List<Piece>> = [
  [],
  [:digit],
  [:digit, :stop, :digit],
  [:thai_digit],
  [:digit, :space, :thai_digit],
  [:capital_b],
  [:i, :zero_width, :i],
  [:open, :a, :close],
]

const title_marks: List<List<Piece>> = [
  [:space],
  [:space],
  [:stop, :space],
  [:close],
  [:space, :colon],
  [:hyphen],
  [:dash],
]

const title_endings: List<List<Piece>> = [
  [],
  [],
  [:space],
  [:dash],
  [:stop, :space, :b],
  [:colon, :space, :digit],
  [:space, :b],
  [:stop, :space, :stop, :digit],
  [:colon, :b, :hyphen, :lf, :a, :ellipsis, :digit, :space],
]

// What may split a wording, or join it to the next.
const splits: List<List<Piece>> = [
  [:hyphen],
  [:dash],
  [:hyphen, :space],
  [:space, :hyphen, :lf],
  [:hyphen, :lf],
  [:hyphen, :space, :cr_lf, :tab],
  [:dash, :lf],
  [:soft_hyphen, :cr],
  [:soft_hyphen, :space],
  [:hyphen, :page_break],
  [:dash, :page_break],
  [:soft_hyphen, :soft_break],
  [:optional_hyphen, :lf],
  [:optional_hyphen, :space],
]

// Returns a draft, with each wording in a spelling that's chosen at random.
pub fn spell(parts: [Part]) -> List<Piece> {
  var draft = List<Piece>()
  for part in parts {
    match part {
      :piece(piece) => draft.push(piece)
      :title(wording) => {
        draft.push(:lf)
        for choices in [title_words, title_numerals, title_marks] {
          draft.append(sim.one_of(choices))
        }

        for c in wording.reads.chars {
          draft.push(
            Piece.all.first_where(piece => piece.reads == "{c}") else panic("it has a piece")
          )
        }

        draft.append(sim.one_of(title_endings) + [:lf])
      }
      :wording(wording) => {
        for c in wording.reads.chars {
          spellings = Piece.all.filter(piece => piece.reads.starts_with("{c}"))
          draft.push(sim.one_of(spellings))
          if c == ' ' and Sim.below(2) == 1 { draft.push(sim.one_of(spellings)) }
          if Sim.below(6) == 1 { draft.push(:zero_width) }
          if Sim.below(6) == 1 { draft.append(sim.one_of(splits)) }
        }

        if Sim.below(2) == 1 { draft.push(sim.one_of([Piece.space, :lf, :cr, :cr_lf])) }
      }
    }
  }

  draft
}

pub fn draft_text(draft: [Piece]) -> Text { draft.map(piece => piece.written).join("") }

pub fn joined_text(draft: [Piece]) -> Text {
  draft.map(piece => piece.joined else piece.written).join("")
}

pub data Accepted { wording: Wording, is_heading: Bool }
pub type Clauses = List<(Accepted, Accepted)> where 1 <= it.size <= 4

pub type Openers = List<Wording> where it.size <= 2
pub data Template { openers: Openers, clauses: Clauses }

// Returns the template with no `>` line, and with each heading as a plain phrase.
pub fn Template.plain(self) -> Template {
  clauses = @clauses.map(((first, second)) => {
    (Accepted { ..first, is_heading: false }, Accepted { ..second, is_heading: false })
  })

  Template { openers: [], clauses }
}

pub fn Template.text(self) -> Text {
  var template = @openers.map(opener => "> {opener.written}\n").join("")
  for index, (first, second) in @clauses {
    template.add("Clause {index}\n")
    for each in [first, second] {
      template.add("{if each.is_heading { "=" } else { "-" }} {each.wording.written}\n")
    }
  }

  template
}

// A template may have a wording that ends with a dot, but the forbidden list may not.
pub fn can_be_forbidden(wording: Wording) -> Bool { not wording.reads.ends_with(".") }

pub fn forbidden_text(forbidden: [Wording]) -> Text {
  forbidden.map(wording => "- {wording.written}").join("\n")
}

// A character as it's read, and the index of the piece that it's from.
data Reading { c: Char, piece: Size }

pub fn is_letter(piece: Piece?) -> Bool {
  piece?.reads is some("a" | "b" | "s" | "ss" | "i" | "p" | "r" | "t" | "e" | "é" | "条")
}

fn is_digit(piece: Piece?) -> Bool { piece is some(:digit | :thai_digit) }

fn shown_before(draft: [Piece], at: Size) -> Piece? {
  draft[..at].last_where(piece => piece.reads != "")
}

// Returns the indexes of the pieces that are only there because a word was split at a line's end, a
// page break or a soft line break.
fn hyphenation(draft: [Piece]) -> List<Int> {
  var indexes = List<Int>()
  for at, piece in draft {
    if piece is not :hyphen | :soft_hyphen | :optional_hyphen
        or not is_letter(shown_before(draft, at)) {
      continue
    }

    rest = draft[at + 1..]
    next = rest.find_where(later => later.reads is not "" | " ") else continue
    if is_letter(rest[next])
        and rest[..next].any(later => ends_line(later) or later is :page_break | :soft_break) {
      for index in at..=at + next { indexes.push(index) }
    }
  }

  indexes
}

fn read_draft(draft: [Piece]) -> List<Reading> {
  unread = hyphenation(draft)
  var readings = List<Reading>()
  for piece, each in draft {
    if unread.has(piece) { continue }
    for c in each.reads.chars {
      if c != ' ' or readings.last()?.c != ' ' { readings.push(Reading { c, piece }) }
    }
  }

  // A space only counts between two words.
  var kept = List<Reading>()
  for at, each in readings {
    if each.c != ' ' or (is_in_word(readings, at - 1) and is_in_word(readings, at + 1)) {
      kept.push(each)
    }
  }

  kept
}

fn is_in_word(readings: [Reading], at: Int) -> Bool {
  readings.get(at)?.c is some('a'..='z' | 'é' | '1')
}

// Whether the reading is a hyphen that's directly between two letters, an apostrophe between two
// that aren't Chinese, or a dot or a comma between two digits.
fn is_joiner(draft: [Piece], readings: [Reading], at: Int) -> Bool {
  piece = readings.get(at)?.piece else return false
  (before, after) =
    (shown_before(draft, piece), draft[piece + 1..].first_where(later => later.reads != ""))
  match draft[piece] {
    :hyphen => is_letter(before) and is_letter(after)
    :stop | :comma => is_digit(before) and is_digit(after)
    else => draft[piece].reads == "'"
      and [before, after].all(side => is_letter(side) and side != Piece.ideograph)
  }
}

// Whether the reading is a digit that comes directly after another.
fn continues_digits(draft: [Piece], readings: [Reading], at: Int) -> Bool {
  piece = readings.get(at)?.piece else return false
  is_digit(draft[piece]) and is_digit(shown_before(draft, piece))
}

fn splits_word(draft: [Piece], readings: [Reading], at: Int) -> Bool {
  (is_in_word(readings, at - 1) and is_in_word(readings, at))
    or continues_digits(draft, readings, at)
    or is_joiner(draft, readings, at - 1)
    or is_joiner(draft, readings, at)
}

// Returns the indexes of the readings that have to match: all but a dash between two letters.
fn significant(draft: [Piece], readings: [Reading]) -> List<Size> {
  var indexes = List<Size>()
  for at, each in readings {
    sides = [at - 1, at + 1].map(side => readings.get(side).map(found => draft[found.piece]))
    if each.c != '-' or not sides.all(is_letter) { indexes.push(at) }
  }

  indexes
}

// The pieces from `start` to `end` hold the wording with this index.
pub data Occurrence { wording: Size, start: Size, end: Size, is_whole_words: Bool }

// Returns every occurrence, in the draft's order, and then in the list's.
pub fn occurrences(draft: [Piece], wordings: [Wording]) -> List<Occurrence> {
  readings = read_draft(draft)
  indexes = significant(draft, readings)
  var found = List<Occurrence>()
  for at in 0..indexes.size {
    for wording, each in wordings {
      wanted = each.reads.char_list()
      here = indexes[at..].first_items(wanted.size)
      if here.map(index => readings[index].c) != wanted { continue }

      (first, last) = (here[0], here[here.size - 1])
      found.push(Occurrence {
        wording,
        start: readings[first].piece,
        end: readings[last].piece + 1,
        is_whole_words: not splits_word(draft, readings, first)
          and not splits_word(draft, readings, last + 1),
      })
    }
  }

  found
}

// Whitespace beside a Thai digit is ignored, as it is anywhere in a script without spaces.
fn is_number(text: Str) -> Bool {
  joined = squeezed(text).replace(" ๑", "๑").replace("๑ ", "๑")
  joined.split('.').all(part => not part.is_blank() and part.trim().chars.all(c => c is '1' | '๑'))
}

fn is_letters(text: Str) -> Bool {
  text.char_list() is ['a'..='z'] or (text != "" and text.chars.all(c => c == 'i'))
}

fn is_numeral(text: Str) -> Bool { is_number(text) or is_letters(text.trim()) }

fn is_label(text: Str) -> Bool {
  if text.strip_prefix("part") is some(rest) and rest.bytes.first() is some('a'..='z') {
    return false
  }

  after_word = text.strip_prefix("part") else text.strip_prefix("§")
  rest = (after_word else text).trim()
  is_number(rest)
    or (after_word is not none and is_letters(rest))
    or (rest.starts_with("(") and rest.strip_suffix(")") is some(open) and is_numeral(open[1..]))
    or [".", ")", ":", "-"].any(mark => rest.strip_suffix(mark) is some(bare) and is_numeral(bare))
}

fn ends_in_page_number(line: [Piece]) -> Bool {
  var rest = line.filter(piece => piece.reads != ""), run = List<Piece>()
  while rest.last()?.reads == " " { _ = rest.pop() }
  if not is_digit(rest.last()) { return false }
  while is_digit(rest.last()) { _ = rest.pop() }
  while rest.pop() is some(piece) and piece.reads is "." | "…" | " " { run.push(piece) }
  run.size >= 3 or run.has(:tab) or run.has(:ellipsis)
}

// Returns the pieces from `start` to `end`, line by line, with each hyphenated word made whole.
fn whole_lines(draft: [Piece], start: Size, end: Size) -> List<List<Piece>> {
  unread = hyphenation(draft)
  var lines: List<List<Piece>> = [[]]
  for at in start..end {
    if unread.has(at) { continue }
    if ends_line(draft[at]) { lines.push([]) } else { lines[lines.size - 1].push(draft[at]) }
  }

  lines
}

fn reading(pieces: [Piece]) -> Text { pieces.map(piece => piece.reads).join("").trim() }

fn is_heading(draft: [Piece], found: Occurrence) -> Bool {
  [.., before] = whole_lines(draft, 0, found.start) else panic("there is always a line")
  [.., last] = whole_lines(draft, 0, found.end) else panic("there is always a line")
  after = whole_lines(draft, found.end, draft.size)[0]
  is_alone = reading(before) == "" and reading(after) == ""
  is_closed = reading(after).bytes.first() is none | some('.' | ':' | '-')
  (is_alone or (is_label(reading(before)) and is_closed)) and not ends_in_page_number(last + after)
}

// Of two phrases that start together, the shorter one is the one that's quoted.
fn first_whole(found: [Occurrence]) -> Occurrence? {
  found.filter(each => each.is_whole_words).sorted_by(each => (each.start, each.end)).first()
}

fn in_body(draft: [Piece], template: Template, found: [Occurrence]) -> List<Occurrence> {
  start = first_whole(occurrences(draft, template.openers))?.end else 0
  found.filter(each => each.start >= start)
}

pub fn placements(draft: [Piece], template: Template) -> List<Occurrence?> {
  template.clauses.map(((first, second)) => {
    all = occurrences(draft, [first.wording, second.wording])
    first_whole(in_body(draft, template, all).filter(found => {
      not [first, second][found.wording].is_heading or is_heading(draft, found)
    }))
  })
}

// Returns each violation as (clause, the clause that it should follow).
pub fn violations(placed: [Occurrence?]) -> List<(Int, Int)> {
  var found = List<(Int, Int)>()
  for clause, placement in placed {
    here = placement else continue
    starts = placed[..clause].map(earlier => Int(earlier?.start else -1))
    if starts.max() is some(last) and here.start <= last {
      found.push((clause, starts.find(last) else panic("the largest is in the list")))
    }
  }

  found
}

// What a report has to show of an occurrence. `before` and `after` are the rest of its lines.
pub data Citation { line: Int, before: Text, words: Text, after: Text }

pub fn ends_line(piece: Piece) -> Bool { piece is :lf | :cr | :cr_lf }

pub fn citation(draft: [Piece], found: Occurrence) -> Citation {
  var line = 1, line_start = 0, line_end = Int(found.end)
  for at, piece in draft[..found.start] {
    if not ends_line(piece) { continue }
    line_start = at + 1
    if not (piece is :cr and draft[at + 1] is :lf) { line += 1 }
  }

  while line_end < draft.size and not ends_line(draft[line_end]) { line_end += 1 }

  Citation {
    line,
    before: joined_text(draft[line_start..found.start]),
    words: joined_text(draft[found.start..found.end]),
    after: joined_text(draft[found.end..line_end]),
  }
}

// Returns the text as it's quoted: with one space for each run of whitespace, none at its ends, and
// no control character.
pub fn squeezed(text: Str) -> Text {
  spaced = text.replace("\u{a0}", " ").replace("\u{b}", " ").replace("\u{c}", " ")
  spaced.words().list().join(" ").replace("\u{1f}", "\u{fffd}")
}

pub type ReportLine = exactly(Text) | cites(Citation) | mentions(Citation)

// Returns the lines of the report on a draft that's called "draft".
pub fn report(draft: [Piece], template: Template, listed: [Wording]) -> List<ReportLine> {
  placed = placements(draft, template)
  var lines = List<ReportLine>(), problems = 0
  if not template.openers.is_empty() and first_whole(occurrences(draft, template.openers)) is none {
    problems += 1
    lines.push(:exactly("  missing: the start of the body"))
    lines.push(:exactly("    looked for {template.openers.map(in_quotes).join(" or ")}"))
  }

  for clause, (first, second) in template.clauses {
    if placed[clause] is not none { continue }
    problems += 1
    lines.push(:exactly("  missing: \"Clause {clause}\""))
    lines.push(:exactly("    looked for {sought(first)} or {sought(second)}"))
    all = occurrences(draft, [first.wording, second.wording])
    if (first_whole(in_body(draft, template, all)) else first_whole(all)) is some(found) {
      lines.push(:mentions(citation(draft, found)))
    }
  }

  for (clause, earlier) in violations(placed) {
    (some(here), some(there)) = (placed[clause], placed[earlier]) else panic("both are placed")
    tie = if here.start == there.start { ", but both start at the same words" } else { "" }
    problems += 1
    lines.push(
      :exactly("  out of order: \"Clause {clause}\" should follow \"Clause {earlier}\"{tie}")
    )
    lines.push(:cites(citation(draft, here)))
    lines.push(:cites(citation(draft, there)))
  }

  var forbidden = List<Wording>()
  for wording in listed { forbidden.push_unique(wording) }
  for found in occurrences(draft, forbidden) {
    problems += 1
    lines.push(:exactly("  forbidden: {in_quotes(forbidden[found.wording])}"))
    lines.push(:cites(citation(draft, found)))
  }

  verdict: Text = match problems {
    0 => "PASS"
    1 => "FAIL, 1 problem"
    else => "FAIL, {problems.with_commas()} problems"
  }

  lines.insert(0, :exactly("draft: {verdict}"))
  lines
}

fn in_quotes(wording: Wording) -> Text { "\"{squeezed(wording.written)}\"" }

fn sought(accepted: Accepted) -> Text {
  "{if accepted.is_heading { "heading " } else { "" }}{in_quotes(accepted.wording)}"
}
