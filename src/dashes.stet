// Says which characters are dashes, and what one does between two letters.

import unicode
import ./letters { begins_letter, letter_at, word_hyphen }
import ./lines

// Unicode files the swung dash and the minus signs under other categories.
pub fn is_dash(c: Char) -> Bool {
  unicode.category(c) is :dash_punctuation
    or c is '\u{2053}' | '\u{207b}' | '\u{208b}' | '\u{2212}'
    or c == word_hyphen
}

// The dashes that belong inside a word.
fn is_hyphen(c: Char) -> Bool { c is '-' | '\u{2010}' | '\u{2011}' or c == word_hyphen }

// The hyphens that only show where they split a word: Unicode's, and Word's optional hyphen, which
// is a control character.
pub fn is_soft_hyphen(c: Char) -> Bool { c is '\u{ad}' | '\u{1f}' }

// What a dash between two letters does.
pub type Dash =
  | hyphenates  // It's a hyphen before a break, so the word is read as if it weren't there.
  | joins       // It's a hyphen that touches both.
  | separates

// Returns the dash between the characters at `left` and `at`, if both are letters.
pub fn dash_between(source: Str, left: Size, at: Size) -> Dash? {
  (before, gap_start) = letter_at(source, left)
  (after, _) = letter_at(source, at)
  if not begins_letter(before) or not begins_letter(after) { return none }

  gap = source[gap_start..at]
  has_break = lines.has_break(gap)
  (touching, _) = unicode.split_prefix_where(gap, c => not c.is_space())
  if touching.chars.any(is_hyphen) {
    if has_break { return :hyphenates }
    if touching == gap { return :joins }
  }

  if gap.chars.any(is_dash) { return :separates }
  if has_break and touching.chars.any(is_soft_hyphen) { :hyphenates } else { none }
}
