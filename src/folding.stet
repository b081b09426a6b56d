// Rewrites text so that wordings which read the same have the same bytes. Drafts and phrases both
// go through here before they are compared.

import unicode
import ./dashes { Dash, dash_between, is_dash, is_soft_hyphen }
import ./letters { is_invisible, is_word_character, letter_at }
import ./spans { Span }

pub type Folded {
  // The text as it was given, but with each accent joined to its letter. It has the same lines.
  pub readonly source: Text,
  // In lower case, with plain punctuation. Whitespace is one space between two words, and nothing
  // beside any other character, since a line may be wrapped there with or without a space. A
  // single dash between two letters is left out, since it may only be there to split a word.
  pub readonly text: Text,
  // For each byte of `text`, where the letter that it came from starts in `source`.
  pub readonly origins: List<Size>,
  // In increasing order. A hyphen that only splits a word, at a line's end, a page break or a soft
  // line break, isn't listed.
  left_out: List<LeftOut>,
}

// An offset in a folded text where a dash was left out.
data LeftOut { at: Size, dash: Dash }

// A word processor, or whoever types, puts these in place of the plain marks.
fn plain_punctuation(c: Char) -> Char {
  match c {
    '\u{2018}'..='\u{201b}' | '´' | '`' | '\u{2bc}' => '\''
    '\u{201c}'..='\u{201f}' => '"'
    else => if is_dash(c) { '-' } else { c }
  }
}

pub fn fold(original: Str) -> Folded {
  source = unicode.nfc(original)
  var text = "", origins = List<Size>(), left_out = List<LeftOut>(), at = 0
  var soft_hyphen_at: Size = 0  // Where the latest one is in the source, or 0 if there's none yet.
  while at < source.size {
    byte = source[at]
    is_lone_ascii = byte is ' '..='~' and byte != '`' and source.get(at + 1) is some(' '..='~')
    (c, end) = if is_lone_ascii { (Char(byte), at + 1) } else { letter_at(source, at) }
    if c.is_space() {
      if not ends_with_separator(text) { text.push(' ') }
    } else if not is_lone_ascii and is_invisible(c) {
      if is_soft_hyphen(c) { soft_hyphen_at = at }
    } else {
      // What a space or a dash means is only known once the next character is.
      if text.bytes.last() is some(' ' | '-') {
        last = text.size - 1
        if text[last] == ' ' and not is_word_character(c) {
          _ = text.pop()
        } else if dash_to_leave_out(source, text, origins, at, soft_hyphen_at) is some(dash) {
          _ = text.pop()
          if dash is not :hyphenates { left_out.push(LeftOut { at: last, dash }) }
        }

        origins.truncate(text.size)
      }

      // The first two cases only save time, since fold_letter would give the same.
      if is_lone_ascii {
        text.push_char(c.lower_ascii())
      } else if end == at + c.utf8_size() and not may_fold_to_several(c) {
        text.push_char(unicode.fold_char(plain_punctuation(c)))
      } else {
        text.add(fold_letter(source[at..end]))
      }
    }

    origins.grow_to(text.size, at)
    at = end
  }

  Folded { source, text, origins, left_out }
}

fn ends_with_separator(text: Str) -> Bool {
  var rest = text
  rest.next_back() is some(last) and not is_word_character(last)
}

// Returns the dash between the character at `at` and the one before the space or the dash that ends
// `text`, if both are letters. All that can lie between them is one dash, whitespace and invisible
// characters.
fn dash_to_leave_out(
  source: Str,
  text: Str,
  origins: [Size],
  at: Size,
  soft_hyphen_at: Size,
) -> Dash? {
  [.., left, _] = origins else return none

  // This only saves time, at each ordinary space. A dash that shows would have taken the space's
  // place in `text`, so there is none unless a soft hyphen has come since the left letter.
  if text.ends_with(" ") and soft_hyphen_at <= left { return none }

  dash_between(source, left, at)
}

// True of ß, the ligatures and the others whose folded form is longer, and of some that are near
// them.
fn may_fold_to_several(c: Char) -> Bool {
  c is 'ß' | '\u{130}' | '\u{149}' | '\u{1f0}' | '\u{390}' | '\u{3b0}' | '\u{587}'
    | '\u{1e96}'..='\u{1e9e}' | '\u{1f50}'..='\u{1ffc}' | '\u{fb00}'..='\u{fb17}'
}

// The accents are joined again at the end, since an invisible character may have kept them apart,
// and a capital may lack the joined form that its small letter has.
fn fold_letter(letter: Str) -> Text {
  var visible = ""
  for c in letter.chars {
    if not is_invisible(c) { visible.push_char(c) }
  }

  // Punctuation is made plain last, since ŉ folds to an apostrophe and an n.
  var folded = ""
  for c in unicode.nfc(unicode.fold_full(unicode.nfd(visible))).chars {
    folded.push_char(plain_punctuation(c))
  }

  folded
}

// Returns the bytes to search a folded draft for. They are empty if the phrase shows nothing.
pub fn key_of(phrase: Str) -> Text { fold(phrase).text.trim() }

// Returns what tells a clause's name from the others. Unlike a phrase's key, it has every dash.
pub fn key_of_name(name: Str) -> Text { unicode.split_where(name, is_dash).map(key_of).join("-") }

// Returns the whole letters of `source` that a span of `text` came from.
pub fn Folded.source_span(self, span: Span) -> Span {
  require span.start < span.end <= @text.size

  (_, end) = letter_at(@source, @origins[span.end - 1])
  Span { start: @origins[span.start], end }
}

// Returns the first offset of `text` in `from..to` where a dash was left out.
pub fn Folded.first_dash(self, from: Size, to: Size) -> Size? {
  next = try @next_left_out(from)
  if next.at < to { next.at } else { none }
}

// Returns the dash that was left out at this offset of `text`.
pub fn Folded.dash_at(self, at: Size) -> Dash? {
  next = try @next_left_out(at)
  if next.at == at { next.dash } else { none }
}

fn Folded.next_left_out(self, from: Size) -> LeftOut? {
  @left_out.get(@left_out.partition_point(each => each.at < from))
}
