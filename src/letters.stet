// Says which characters show, which are letters, and where a letter with its accents ends.

import unicode

pub const word_hyphen = '\u{1e}'  // Word's non-breaking hyphen, which is a control character

pub fn is_invisible(c: Char) -> Bool {
  unicode.is_default_ignorable(c)
    or (unicode.category(c) is :control and not c.is_space() and c != word_hyphen)
}

// Unicode files one of the apostrophes under the letters.
pub fn is_letter(c: Char) -> Bool { unicode.is_letter(c) and c != '\u{2bc}' }

// False of a digit or a sign, and of what's only the later part of a letter.
pub fn begins_letter(c: Char) -> Bool { is_letter(c) and not can_attach(c) }

// Returns a letter's first character, and where the letter ends. Here a letter is any character,
// together with its accents and anything invisible that comes before one of them.
pub fn letter_at(source: Str, start: Size) -> (Char, Size) {
  (first, first_size) = source.bytes.decode_char(start) else panic("a letter starts a character")
  var end = start + first_size, at = end
  if first.is_space() or is_invisible(first) { return (first, end) }

  while source.bytes.decode_char(at) is some((c, size)) {
    at += size
    if is_invisible(c) { continue }
    if not can_attach(c) { break }
    end = at
  }

  (first, end)
}

// Besides the marks, some letters of Hangul and Kirat Rai are joined to the one before them.
pub fn can_attach(c: Char) -> Bool {
  is_mark(c) or c is '\u{1161}'..='\u{11c2}' | '\u{16d67}' | '\u{16d68}'
}

pub fn is_mark(c: Char) -> Bool { unicode.category(c) is :nonspacing_mark | :spacing_mark }
