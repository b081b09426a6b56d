// Rewrites text so that wordings which read the same have the same bytes. Drafts and phrases both
// go through here before they are compared.

import unicode
import ./rules { Span }

pub type Folded {
  // The text as it was given, but with each accent joined to its letter. It has the same lines.
  pub readonly source: Text,
  // In lower case, with plain punctuation, and one space for each run of whitespace.
  pub readonly text: Text,
  // For each byte of `text`, where the character that it came from starts in `source`.
  origins: List<Size>,
}

// A word processor puts these in place of the marks that were typed.
table plain_punctuation(c: Char) -> Char {
  '\u{2018}'..='\u{201b}'               => '\''
  '\u{201c}'..='\u{201f}'               => '"'
  '\u{2010}'..='\u{2015}' or '\u{2212}' => '-'
  else                                  => c
}

pub fn fold(original: Str) -> Folded {
  source = unicode.nfc(original)
  var text = "", origins = List<Size>()
  for (at, c) in unicode.char_indices(source) {
    if c.is_space() {
      if not text.ends_with(" ") { text.push(' ') }
    } else if c.utf8_size() == 1 {
      text.push_char(c.lower_ascii())
    } else if not unicode.is_default_ignorable(c) {
      text.add(unicode.fold_full("{plain_punctuation(c)}"))
    }

    origins.grow_to(text.size, at)
  }

  Folded { source, text, origins }
}

// Returns the bytes to search a folded draft for. They are empty if the phrase shows nothing.
pub fn key_of(phrase: Str) -> Text { fold(phrase).text.trim() }

// Returns the whole characters of `source` that a span of `text` came from.
pub fn Folded.source_span(self, span: Span) -> Span {
  require span.start < span.end <= @text.size

  last = @origins[span.end - 1]
  (_, last_size) = @source.bytes.decode_char(last) else panic("an origin starts a character")
  Span { start: @origins[span.start], end: last + last_size }
}

// Whether a span of `text` neither starts nor ends in the middle of a word.
pub fn Folded.is_whole_words(self, span: Span) -> Bool {
  not is_inside_word(@text, span.start) and not is_inside_word(@text, span.end)
}

fn is_inside_word(text: Str, at: Size) -> Bool {
  var before = text[..at], after = text[at..]
  left = before.next_back() else return false
  right = after.next_char() else return false
  joins_into_words(left) and joins_into_words(right)
}

// In a script that's written without spaces, a word may begin at any letter.
fn joins_into_words(c: Char) -> Bool {
  is_mark = unicode.category(c) is :nonspacing_mark | :spacing_mark
  (unicode.is_letter(c) or unicode.is_digit(c) or is_mark)
    and unicode.script(c) is not :han | :hiragana | :katakana | :thai | :lao | :khmer | :myanmar
}
