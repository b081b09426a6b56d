// Tells a heading from a mention of the same words, by what else is on its line.

import unicode
import ./dashes { dash_between, is_dash }
import ./folding { Folded }
import ./letters { is_invisible }
import ./lines
import ./spans { Span }

// Each line is read once, since a long one may have any number of mentions.
pub type Layout { draft: read Folded, lines: List<Line> }

// All offsets here are in the draft's folded text.
data Line {
  span: Span,  // with no space at either end
  // Whether the line begins, or ends, with a dash that was left out of the folded text.
  has_dash_before: Bool,
  has_dash_after: Bool,
  has_page_number: Bool,
  label_ends: LabelEnds?,
}

// A label may end anywhere from `first` to `last`. In "1. 2 Copies", the heading could be either
// "2 Copies" or "Copies".
data LabelEnds { first: Size, last: Size }

const label_words: List<Text> = ["section", "clause", "article", "part", "§"]
const roman_digits = ascii_set("ivx")
const marks_after_label = ascii_set(".):-")
const marks_after_heading = ascii_set(".:-")

pub fn Layout.new(draft: Folded) -> Layout {
  var found = List<Line>()
  each_line(draft, (written, span) => {
    shown = draft.source_span(span)
    found.push(Line {
      span,
      has_dash_before: draft.source[written.start..shown.start].chars.any(is_dash),
      has_dash_after: draft.source[shown.end..written.end].chars.any(is_dash),
      has_page_number: ends_in_page_number(draft.source[written.start..written.end]),
      label_ends: label_ends(draft, span),
    })
  })

  Layout { draft, lines: found }
}

// Visits each line that has a part in the folded text, in order, with its span in the source and
// then that part. A line that ends in a hyphenated word goes on with the rest of that word.
fn each_line(draft: Folded, visit: fn(Span, Span)) {
  Folded { source, text, origins, .. } = draft
  var from = 0, to = 0    // in the source
  var start = 0, end = 0  // in the text
  while to < source.size {
    to += source[to..].find_in(lines.endings) else (source.size - to)
    while end < origins.size and origins[end] < to { end += 1 }
    if start < end < origins.size
        and dash_between(source, origins[end - 1], origins[end]) is some(:hyphenates) {
      to = origins[end]
      continue
    }

    if start < end and text[start] == ' ' { start += 1 }
    if start < end {
      span = Span { start, end: if text[end - 1] == ' ' { end - 1 } else { end } }
      visit(Span { start: from, end: to }, span)
    }

    to += 1
    from = to
    start = end
  }
}

// Whether the phrase at this span has a heading's form. It has to be whole words as well.
pub fn Layout.is_heading(self, span: Span) -> Bool {
  first = @line_at(span.start)
  last = @line_at(span.end - 1)
  if first.has_dash_before or last.has_page_number { return false }

  ends_line = span.end == last.span.end
  if span.start == first.span.start { return ends_line and not last.has_dash_after }

  ends = first.label_ends else return false
  ends.first <= @draft.text[..span.start].trim_end().size <= ends.last
    and (ends_line
      or marks_after_heading.has(@draft.text[span.end])
      or @draft.dash_at(span.end) is not none)
}

fn Layout.line_at(self, at: Size) -> Line {
  @lines[@lines.partition_point(line => line.span.end <= at)]
}

// Returns none if no label begins the line.
fn label_ends(draft: Folded, line: Span) -> LabelEnds? {
  // Folding leaves out the dash of "A - Term". No label goes on after a dash.
  dash = draft.first_dash(line.start + 1, line.end)
  text = draft.text[..dash else line.end]

  word = label_words.first_where(word => text[line.start..].starts_with(word))
  var start = line.start + (word?.size else 0)
  next = try text.get(start)
  if word is some(found) and found != "§" and next.is_letter() { return none }  // as in "Party"
  if next == ' ' { start += 1 }

  if next == '(' {
    (_, end) = try numeral_at(text, start + 1)
    return if text.get(end) == ')' { LabelEnds { first: end + 1, last: end + 1 } } else { none }
  }

  (numeral, end) = try numeral_at(text, start)
  mark_end: Size? = match text.get(end) {
    some(mark) if marks_after_label.has(mark) => end + 1
    else => if dash == end { end } else { none }
  }

  if numeral is :number or word is not none {
    LabelEnds { first: start + 1, last: mark_end else end }
  } else {
    mark_end.map(last => LabelEnds { first: last, last })
  }
}

type Numeral = number | letters

// Returns the longest number, run of I, V and X, or single letter at `start`, and where it ends.
fn numeral_at(text: Str, start: Size) -> (Numeral, Size)? {
  first = try text.get(start)
  if roman_digits.has(first) { return (:letters, text.skip(start, roman_digits)) }
  if first.is_letter() { return (:letters, start + 1) }

  var end = digits_end(text, start)
  if end == start { return none }
  while text.get(end) == '.' and digits_end(text, end + 1) > end + 1 {
    end = digits_end(text, end + 1)
  }

  (:number, end)
}

fn digits_end(text: Str, start: Size) -> Size {
  (digits, _) = unicode.split_prefix_where(text[start..], unicode.is_digit)
  start + digits.size
}

// This reads the source, since folding doesn't keep the length of a run of whitespace.
fn ends_in_page_number(line: Str) -> Bool {
  (shown, _) = split_last_run(line, c => c.is_space())
  (before, digits) = split_last_run(shown, unicode.is_digit)
  if digits.is_empty() { return false }

  (_, leader) = split_last_run(before, c => c is '.' | '…' or c.is_space())
  leader.char_list().count(c => not is_invisible(c)) >= 3 or leader.chars.any(c => c is '\t' | '…')
}

// An invisible character doesn't end the run.
fn split_last_run(text: Str, is_in_run: fn(Char) -> Bool) -> (Str, Str) {
  unicode.split_suffix_where(text, c => is_in_run(c) or is_invisible(c))
}
