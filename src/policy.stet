// Reads the firm's template and its list of forbidden phrases. In both files a phrase is marked by
// a dash, so that a slip in the layout is refused, and doesn't become a phrase that never matches.

import unicode
import ./folding
import ./lines

pub type Phrase {
  pub readonly wording: Text,  // as the firm wrote it
  pub readonly key: Text,      // what a folded draft is searched for
} where not key.is_empty()

pub data Clause { name: Text, phrases: List<Phrase> }

pub data Policy { clauses: List<Clause>, forbidden: List<Phrase> }

pub table Mistake       | message: LogLine {
  empty_phrase          | "there is no phrase after the dash"
  second_dash           | "a phrase can't begin with a dash, and a divider has to begin with #"
  soft_break            | "there is a soft line break or a page break in this line, so retype it"
  phrase_before_clause  | "a phrase comes before any clause's name"
  clause_without_phrase | "this clause needs a line of the form \"- PHRASE\" below it"
  repeated_clause       | "an earlier clause has the same name"
  no_clauses            | "the template lists no clauses"
  not_a_phrase          | "expected a line of the form \"- PHRASE\""
}

// `line` is none if the mistake is in the file as a whole.
pub data Invalid { line: Int?, mistake: Mistake }

type Content = name(Text) | phrase(Phrase)
type Entry { line: Int, content: Content }

// An editor may show these as a new line, so what follows one may be meant as another entry.
fn is_soft_break(c: Char) -> Bool { c is '\u{b}' | '\u{c}' | '\u{85}' | '\u{2028}' | '\u{2029}' }

// Returns the lines that are neither blank nor comments.
fn read_entries(text: Str) -> List<Entry> {
  var entries = List<Entry>()
  for index, untrimmed in lines.split(text) {
    line = index + 1
    trimmed = unicode.trim(untrimmed)
    if trimmed.chars.any(is_soft_break) { fail Invalid { line, mistake: :soft_break } }
    if trimmed.starts_with("#") or folding.key_of(trimmed).is_empty() { continue }

    if trimmed.strip_prefix("-") is some(wording) {
      key = folding.key_of(wording)
      if key.is_empty() { fail Invalid { line, mistake: :empty_phrase } }
      if key.starts_with("-") { fail Invalid { line, mistake: :second_dash } }
      entries.push(Entry { line, content: :phrase(Phrase { wording: unicode.trim(wording), key }) })
    } else {
      entries.push(Entry { line, content: :name(trimmed) })
    }
  }

  entries
}

pub fn parse_template(text: Str) -> List<Clause> {
  // A template that asks for nothing would pass any draft.
  claim if succeeds { not result.is_empty() }

  entries = read_entries(text)
  var clauses = List<Clause>(), names = Set<Text>()
  for index, entry in entries {
    line = entry.line
    match entry.content {
      :name(name) => {
        if not names.add(folding.key_of_name(name)) {
          fail Invalid { line, mistake: :repeated_clause }
        }

        if entries.get(index + 1)?.content is not some(:phrase(_)) {
          fail Invalid { line, mistake: :clause_without_phrase }
        }

        clauses.push(Clause { name, phrases: [] })
      }
      :phrase(phrase) => {
        edit clause = clauses.last() else fail Invalid { line, mistake: :phrase_before_clause }
        clause.phrases.push(phrase)
      }
    }
  }

  if clauses.is_empty() { fail Invalid { line: none, mistake: :no_clauses } }
  clauses
}

// A phrase that's listed twice is kept once, so that each occurrence is one problem.
pub fn parse_forbidden(text: Str) -> List<Phrase> {
  var phrases = List<Phrase>(), keys = Set<Text>()
  for entry in read_entries(text) {
    :phrase(phrase) = entry.content else fail Invalid { line: entry.line, mistake: :not_a_phrase }
    if keys.add(phrase.key) { phrases.push(phrase) }
  }

  phrases
}
