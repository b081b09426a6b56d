// Rewrites text so that wordings which read the same have the same bytes. Drafts and phrases both
// go through here before they are compared.

import unicode
import ./dashes { Dash, dash_between, is_dash, optional_hyphen, soft_hyphen }
import ./letters { begins_letter, is_invisible, is_letter, is_mark, letter_at }
import ./spans { Span }

pub type Folded {
  // The text as it was given, but with each accent joined to its letter. It has the same lines.
  pub readonly source: Text,
  // In lower case, with plain punctuation. Whitespace is one space between two words, and nothing
  // beside any other character, since a line may be wrapped there with or without a space. A
  // single dash between two letters is left out, since it may only be there to split a word.
  pub readonly text: Text,
  // For each byte of `text`, where the letter that it came from starts in `source`.
  pub readonly origins: List<Size>,
  // In increasing order.
  seams: List<Seam>,
}

// An offset in a folded text where a dash was left out.
data Seam { at: Size, is_inside_word: Bool }

// A word processor, or whoever types, puts these in place of the plain marks.
fn plain_punctuation(c: Char) -> Char {
  match c {
    '\u{2018}'..='\u{201b}' | '´' | '`' | '\u{2bc}' => '\''
    '\u{201c}'..='\u{201f}' => '"'
    else => if is_dash(c) { '-' } else { c }
  }
}

pub fn fold(original: Str) -> Folded {
  source = unicode.nfc(original)
  var text = "", origins = List<Size>(), seams = List<Seam>(), at = 0
  while at < source.size {
    byte = source[at]
    is_lone_ascii = byte is ' '..='~' and byte != '`' and source.get(at + 1) is some(' '..='~')
    (c, end) = if is_lone_ascii { (Char(byte), at + 1) } else { letter_at(source, at) }
    if c.is_space() {
      if not ends_with_separator(text) { text.push(' ') }
    } else if is_lone_ascii or not is_invisible(c) {
      // What a space or a dash means is only known once the next character is.
      if text.bytes.last() is some(' ' | '-') {
        last = text.size - 1
        if text[last] == ' ' and not joins_into_words(c) {
          _ = text.pop()
        } else if dash_to_leave_out(source, text, origins, at) is some(dash) {
          _ = text.pop()
          if dash is not :hyphenates {
            seams.push(Seam { at: last, is_inside_word: dash is :joins })
          }
        }

        origins.truncate(text.size)
      }

      // The first two cases only save time, since fold_letter would give the same.
      if is_lone_ascii {
        text.push_char(c.lower_ascii())
      } else if end == at + c.utf8_size() and not may_fold_to_several(c) {
        text.push_char(unicode.fold_char(plain_punctuation(c)))
      } else {
        text.add(fold_letter(source[at..end]))
      }
    }

    origins.grow_to(text.size, at)
    at = end
  }

  Folded { source, text, origins, seams }
}

fn ends_with_separator(text: Str) -> Bool {
  var rest = text
  rest.next_back() is some(last) and not joins_into_words(last)
}

// Returns the dash between the character at `at` and the one before the space or the dash that ends
// `text`, if both are letters. All that can lie between them is one dash, whitespace and invisible
// characters.
fn dash_to_leave_out(source: Str, text: Str, origins: [Size], at: Size) -> Dash? {
  [.., left, last] = origins else return none

  // This only saves time. A soft hyphen would lie between the letter and the space.
  if text.ends_with(" ")
      and last - left <= soft_hyphen.utf8_size()
      and Char(source[last - 1]) != optional_hyphen {
    return none
  }

  dash_between(source, left, at)
}

// True of ß, the ligatures and the others whose folded form is longer, and of some that are near
// them.
fn may_fold_to_several(c: Char) -> Bool {
  c is 'ß' | '\u{130}' | '\u{149}' | '\u{1f0}' | '\u{390}' | '\u{3b0}' | '\u{587}'
    | '\u{1e96}'..='\u{1e9e}' | '\u{1f50}'..='\u{1ffc}' | '\u{fb00}'..='\u{fb17}'
}

// The accents are joined again at the end, since an invisible character may have kept them apart,
// and a capital may lack the joined form that its small letter has.
fn fold_letter(letter: Str) -> Text {
  var visible = ""
  for c in letter.chars {
    if not is_invisible(c) { visible.push_char(c) }
  }

  // Punctuation is made plain last, since ŉ folds to an apostrophe and an n.
  var folded = ""
  for c in unicode.nfc(unicode.fold_full(unicode.nfd(visible))).chars {
    folded.push_char(plain_punctuation(c))
  }

  folded
}

// Returns the bytes to search a folded draft for. They are empty if the phrase shows nothing.
pub fn key_of(phrase: Str) -> Text { fold(phrase).text.trim() }

// Returns what tells a clause's name from the others. Unlike a phrase's key, it has every dash.
pub fn key_of_name(name: Str) -> Text { unicode.split_where(name, is_dash).map(key_of).join("-") }

// Returns the whole letters of `source` that a span of `text` came from.
pub fn Folded.source_span(self, span: Span) -> Span {
  require span.start < span.end <= @text.size

  (_, end) = letter_at(@source, @origins[span.end - 1])
  Span { start: @origins[span.start], end }
}

// Whether a span of `text` neither starts nor ends in the middle of a word, of a hyphenated word
// or of a number.
pub fn Folded.is_whole_words(self, span: Span) -> Bool {
  not @is_inside_word(span.start) and not @is_inside_word(span.end)
}

fn Folded.is_inside_word(self, at: Size) -> Bool {
  require at <= @text.size

  if not @text.is_boundary(at) { return true }  // It's even inside a character.
  var before = @text[..at], after = @text[at..]
  left = before.next_back() else return false
  right = after.next_char() else return false
  if @seams.get(@seams.partition_point(seam => seam.at < at)) is some(next) and next.at == at {
    return next.is_inside_word
  }

  (joins_into_words(left) and joins_into_words(right))
    or (unicode.is_digit(right) and @is_between(at, at, unicode.is_digit))
    or @is_joiner(left, at - left.utf8_size())
    or @is_joiner(right, at)
}

// Whether the mark at this offset of `text` makes one word or number of what's on its two sides.
fn Folded.is_joiner(self, mark: Char, at: Size) -> Bool {
  end = at + mark.utf8_size()
  match mark {
    // The others are a prime, and the full-width and Armenian apostrophes, which aren't made plain.
    '\'' | '′' | '＇' | '\u{55a}' => @is_between(at, end, is_spaced_letter)

    // The last two are Arabic's.
    '.' | ',' | '\u{66b}' | '\u{66c}' => @is_between(at, end, unicode.is_digit)

    // Between other digits these only divide a sentence, since no space is written after them.
    '．' | '，' => @is_between(at, end, c => c is '０'..='９')
    else => false
  }
}

// Whether `start..end` of `text` is directly between two characters of a kind.
fn Folded.is_between(self, start: Size, end: Size, is_of_kind: fn(Char) -> Bool) -> Bool {
  @neighbors(start, end) is some((left, right)) and is_of_kind(left) and is_of_kind(right)
}

// Returns the characters on each side of `start..end`, without their accents, unless whitespace
// comes between them. Only the source shows that, since folding may have dropped it.
fn Folded.neighbors(self, start: Size, end: Size) -> (Char, Char)? {
  (left, right) = (try @origins.get(start - 1), try @origins.get(end))
  if @source[left..right].chars.any(c => c.is_space()) { return none }
  (letter_at(@source, left).0, letter_at(@source, right).0)
}

// Unicode gives no script to the letters that Chinese and Japanese scripts share, such as ー.
fn is_spaced_letter(c: Char) -> Bool {
  begins_letter(c) and not has_unspaced_script(c) and c is not '〆'..='ー' | 'ｰ'..='ﾟ'
}

fn has_unspaced_script(c: Char) -> Bool {
  unicode.script(c) is :han | :hiragana | :katakana | :thai | :lao | :khmer | :myanmar
}

// In a script that's written without spaces, a word may begin at any letter.
fn joins_into_words(c: Char) -> Bool {
  if c is 'a'..='z' { return true }  // This only saves time.

  (is_letter(c) or unicode.is_digit(c) or is_mark(c))
    and c != 'ŉ'  // It begins with an apostrophe.
    and not has_unspaced_script(c)
}

// Returns the first offset of `text` in `from..to` where a dash was left out. A hyphen that only
// splits a word, at a line's end, a page break or a soft line break, isn't one.
pub fn Folded.first_dash(self, from: Size, to: Size) -> Size? {
  next = try @seams.get(@seams.partition_point(seam => seam.at < from))
  if next.at < to { next.at } else { none }
}
