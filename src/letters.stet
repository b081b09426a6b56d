// Says which characters show, which are letters, which make words, and where a letter with its
// accents ends.

import unicode

pub const word_hyphen = '\u{1e}'  // Word's non-breaking hyphen, which is a control character

pub fn is_invisible(c: Char) -> Bool {
  unicode.is_default_ignorable(c)
    or (unicode.category(c) is :control and not c.is_space() and c != word_hyphen)
}

// Unicode files one of the apostrophes under the letters.
fn is_letter(c: Char) -> Bool { unicode.is_letter(c) and c != '\u{2bc}' }

// False of a digit or a sign, and of what's only the later part of a letter.
pub fn begins_letter(c: Char) -> Bool { is_letter(c) and not can_attach(c) }

// Returns a letter's first character, and where the letter ends. Here a letter is any character,
// together with its accents and anything invisible that comes before one of them.
pub fn letter_at(source: Str, start: Size) -> (Char, Size) {
  (first, first_size) = source.bytes.decode_char(start) else panic("a letter starts a character")
  var end = start + first_size, at = end
  if first.is_space() or is_invisible(first) { return (first, end) }

  while source.bytes.decode_char(at) is some((c, size)) {
    at += size
    if is_invisible(c) { continue }
    if not can_attach(c) { break }
    end = at
  }

  (first, end)
}

// Besides the marks, some letters of Hangul and Kirat Rai are joined to the one before them.
pub fn can_attach(c: Char) -> Bool {
  is_mark(c) or c is '\u{1161}'..='\u{11c2}' | '\u{16d67}' | '\u{16d68}'
}

fn is_mark(c: Char) -> Bool { unicode.category(c) is :nonspacing_mark | :spacing_mark }

// Whether this character makes one word with another such that touches it, so that a space between
// the two matters. In a script that's written without spaces, a word may begin at any letter.
pub fn is_word_character(c: Char) -> Bool {
  if c is 'a'..='z' { return true }  // This only saves time.

  (is_letter(c) or unicode.is_digit(c) or is_mark(c))
    and c != 'ŉ'  // It begins with an apostrophe.
    and not has_unspaced_script(c)
}

// Whether an apostrophe joins this character to another such.
//
// Unicode gives no script to the letters that Chinese and Japanese scripts share, such as ー. So
// `is_word_character` takes them for letters of a spaced script, and only this leaves them out.
// Users rely on both answers: "ユーザー" is found in "ユーザー's", and README.md gives it as a
// limit that it isn't found in "ユーザーID". Making the two agree would change one of those.
pub fn joins_across_apostrophe(c: Char) -> Bool {
  begins_letter(c) and not has_unspaced_script(c) and c is not '〆'..='ー' | 'ｰ'..='ﾟ'
}

fn has_unspaced_script(c: Char) -> Bool {
  unicode.script(c) is :han | :hiragana | :katakana | :thai | :lao | :khmer | :myanmar
}
