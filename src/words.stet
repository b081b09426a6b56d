// The rule for what's one word or one number. Two characters are in the same one if they are:
// - letters or digits that touch, except in a script without spaces
// - digits that touch, in any script
// - letters with only a hyphen between them
// - letters with only an apostrophe between them, except in a script without spaces
// - digits with only a dot or a comma between them.
// Invisible characters make no difference, and folding has already mended a word that was
// hyphenated at a break. All offsets here are in the draft's folded text.

import unicode
import ./folding { Folded }
import ./letters { is_word_character, joins_across_apostrophe, letter_at }
import ./spans { Span }

// Whether the span neither starts nor ends in the middle of a word or a number.
pub fn is_whole_words(draft: Folded, span: Span) -> Bool {
  not is_inside_word(draft, span.start) and not is_inside_word(draft, span.end)
}

fn is_inside_word(draft: Folded, at: Size) -> Bool {
  require at <= draft.text.size

  if not draft.text.is_boundary(at) { return true }  // It's even inside a character.
  var before = draft.text[..at], after = draft.text[at..]
  left = before.next_back() else return false
  right = after.next_char() else return false

  // The two only touch because folding left a dash out, so the dash decides.
  if draft.dash_at(at) is some(dash) { return dash is :joins }

  (is_word_character(left) and is_word_character(right))
    or (unicode.is_digit(right) and is_between(draft, at, at, unicode.is_digit))
    or is_joining_mark(draft, left, at - left.utf8_size())
    or is_joining_mark(draft, right, at)
}

// Whether the mark at this offset makes one word or number of what's on its two sides.
fn is_joining_mark(draft: Folded, mark: Char, at: Size) -> Bool {
  end = at + mark.utf8_size()
  match mark {
    // The others are a prime, and the full-width and Armenian apostrophes, which aren't made plain.
    '\'' | '′' | '＇' | '\u{55a}' => is_between(draft, at, end, joins_across_apostrophe)

    // The last two are Arabic's.
    '.' | ',' | '\u{66b}' | '\u{66c}' => is_between(draft, at, end, unicode.is_digit)

    // Between other digits these only divide a sentence, since no space is written after them.
    '．' | '，' => is_between(draft, at, end, c => c is '０'..='９')
    else => false
  }
}

// Whether `start..end` is directly between two characters of a kind.
fn is_between(draft: Folded, start: Size, end: Size, is_of_kind: fn(Char) -> Bool) -> Bool {
  neighbors(draft, start, end) is some((left, right)) and is_of_kind(left) and is_of_kind(right)
}

// Returns the characters on each side of `start..end`, without their accents, unless whitespace
// comes between them. Only the source shows that, since folding may have dropped it.
//
// The prover can't show that reading the source never panics. For its sake that reading is kept
// out of `is_between`, in a function whose result is optional, and the checker's claims need that.
fn neighbors(draft: Folded, start: Size, end: Size) -> (Char, Char)? {
  (left, right) = (try draft.origins.get(start - 1), try draft.origins.get(end))
  if draft.source[left..right].chars.any(c => c.is_space()) { return none }
  (letter_at(draft.source, left).0, letter_at(draft.source, right).0)
}
