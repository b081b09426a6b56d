// Tells plain text in UTF-8 from other encodings and formats. Those are refused, since a phrase
// that's misread would be missed silently.

import unicode
import ./lines

// Returns none if the bytes aren't plain text in UTF-8.
pub fn plain_text(take bytes: List<u8>) -> Text? {
  if bytes.has(0) { return none }  // UTF-16 can pass for UTF-8, but then it has NULs.

  text = try bytes.into_text()
  content = text.trim_prefix("\u{feff}")
  if begins_as_markup(content) or has_mime_header(content) { none } else { text }
}

// How RTF, PDF, PostScript, XML and HTML begin, in lower case.
const markup_openings: List<Text> = [
  "\{\\rtf",
  "%pdf-",
  "%!ps",
  "<?xml",
  "<!doctype",
  "<html",
  "<!--",
]

fn begins_as_markup(text: Str) -> Bool {
  // To these formats only ASCII whitespace is blank. A no-break space is already text.
  start = text.trim_start()
  markup_openings.any(opening => begins_in_any_case(start, opening))
}

// Whether the first paragraph is the header of an email or a web archive. Its lines may come in any
// order.
fn has_mime_header(text: Str) -> Bool {
  // A line of any whitespace ends the paragraph, so all such lines above it have to be skipped.
  var rest = unicode.trim(text)
  loop {
    (line, below) = lines.cut_first(rest)
    if unicode.trim(line).is_empty() { return false }
    if begins_in_any_case(line, "mime-version:") { return true }
    rest = below
  }
}

fn begins_in_any_case(text: Str, opening: Str) -> Bool {
  text.first_bytes(opening.size).equals_no_case_ascii(opening)
}
