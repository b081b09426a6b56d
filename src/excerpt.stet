// Quotes a part of a draft, with the words around it.

import printf
import unicode
import ./lines
import ./spans { Span }

const context_bytes = 40  // on each side

// Returns one line that's safe to print, with the span between « and ». The context stops at the
// ends of the span's lines, or else at a word, which … shows.
pub fn quote(source: Str, span: Span) -> Text {
  before = context_before(source[..span.start])
  after = context_after(source[span.end..])
  on_one_line("{before}«{source[span.start..span.end]}»{after}")
}

pub fn on_one_line(text: Str) -> Text {
  printf.replace_control_chars(unicode.words(text).join(" "))
}

fn context_before(text: Str) -> Text {
  near = text.last_bytes(context_bytes)
  line = near.split_in(lines.endings).last() else panic("a split has at least one part")
  if line.size == text.size or lines.endings.has(text[text.size - line.size - 1]) { return line }

  // The first word may have been cut in two.
  (_, whole_words) = line.cut(' ')
  "…{whole_words else line}"
}

fn context_after(text: Str) -> Text {
  near = text.first_bytes(context_bytes)
  (line, _) = near.cut_in(lines.endings)
  if line.size == text.size or lines.endings.has(text[line.size]) { return line }

  (whole_words, _) = line.cut_last(' ')
  "{whole_words}…"
}
