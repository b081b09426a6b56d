// Reads the firm's template and its list of forbidden phrases. In both files a phrase has a mark
// before it, so that a slip in the layout is refused, and doesn't become a phrase that never
// matches.

import unicode
import ./folding
import ./lines

// Where a phrase counts: anywhere, or only where it stands as a heading.
pub type Form = plain | heading

pub type Phrase {
  pub readonly wording: Text,  // as the firm wrote it
  pub readonly key: Text,      // what a folded draft is searched for
  pub readonly form: Form = :plain,
} where not key.is_empty()

pub data Clause { name: Text, phrases: List<Phrase> }

// A draft's body begins after the first of the `body_openers` that it has.
pub data Template { body_openers: List<Phrase>, clauses: List<Clause> }

pub data Policy { body_openers: List<Phrase>, clauses: List<Clause>, forbidden: List<Phrase> }

pub fn Policy.new(take template: Template, take forbidden: List<Phrase>) -> Policy {
  Policy { body_openers: template.body_openers, clauses: template.clauses, forbidden }
}

pub table Mistake       | message: LogLine {
  empty_phrase          | "there is no phrase after the dash"
  bare_sign             | "there is no phrase after the = or >"
  second_sign           | "a phrase after = or > can't begin with either, and a divider has to begin with #"
  hidden_sign           | "there is an invisible character before the = or >, so retype this line"
  second_dash           | "a phrase can't begin with a dash, and a divider has to begin with #"
  last_dash             | "a phrase can't end with a dash, so remove it or add the rest of the phrase"
  quoted_phrase         | "a phrase can't both begin and end with a quotation mark, so remove them"
  comment_after_phrase  | "move the comment to a line of its own, or if the # is part of the phrase, remove the space before it"
  comment_among_phrases | "if this is a clause's name, remove the #, and if it's a comment, move it above the clause's phrases"
  soft_break            | "there is a soft line break or a page break in this line, so retype it"
  phrase_before_clause  | "a phrase comes before any clause's name"
  late_body_opener      | "a line of the form \"> PHRASE\" has to come before the first clause's name"
  clause_without_phrase | "this clause needs a line of the form \"- PHRASE\" below it"
  repeated_clause       | "an earlier clause has the same name"
  no_clauses            | "the template lists no clauses"
  not_a_phrase          | "expected a line of the form \"- PHRASE\""
  copied_bullet         | "a forbidden phrase can't begin with a bullet, so remove it"
  copied_guillemets     | "a forbidden phrase can't stand between « and », so remove them"
  copied_ending         | "a forbidden phrase can't end with a comma, semicolon, colon or dot, so remove it"
}

// `line` is none if the mistake is in the file as a whole.
pub data Invalid { line: Int?, mistake: Mistake }

type Content = name(Text) | phrase(Phrase) | body_opener(Phrase)

type Entry {
  line: Int,
  content: Content,
  // The first comment since the entry before this one, leaving aside phrases that are commented
  // out.
  comment_line: Int?,
}

const quotation_marks = ascii_set("'\"")  // as they are in a key

// What begins a line that holds a phrase.
table Marker | text: Str {
  dash       | "-"
  heading    | "="
  body       | ">"
}

// Returns a line's marker, and the wording after it.
fn split_marker(line: Str) -> (Marker, Str)? {
  marker = try Marker.all.first_where(marker => line.starts_with(marker.text))
  (marker, line[marker.text.size..])
}

fn begins_with_sign(key: Str) -> Bool { key.starts_with("=") or key.starts_with(">") }

// Returns why what follows a marker is no phrase at all, as in a divider.
fn lack_of_phrase(marker: Marker, key: Str) -> Mistake? {
  if key.is_empty() {
    return if marker is :dash { :empty_phrase } else { :bare_sign }
  }

  if key.starts_with("-") { return :second_dash }
  if marker is not :dash and begins_with_sign(key) { :second_sign } else { none }
}

// Returns the slip that would keep a phrase from being found where the firm means it to be.
fn slip_in(marker: Marker, wording: Str, key: Str) -> Mistake? {
  if lack_of_phrase(marker, key) is some(mistake) { return mistake }

  // The key has no whitespace beside a #, so this goes by the words that show.
  words = unicode.words(wording).map(folding.key_of).filter(word => not word.is_empty())
  if words[1..].any(word => word.starts_with("#")) { return :comment_after_phrase }
  if key.ends_with("-") { return :last_dash }
  if quotation_marks.has(key[0]) and quotation_marks.has(key[key.size - 1]) {
    return :quoted_phrase
  }

  none
}

// Whether what follows a # is a marker and a phrase. A divider isn't.
fn is_commented_phrase(comment: Str) -> Bool {
  (marker, wording) = split_marker(unicode.trim(comment)) else return false
  lack_of_phrase(marker, folding.key_of(wording)) is none
}

// Returns the lines that are neither blank nor comments.
fn read_entries(text: Str) -> List<Entry> {
  var entries = List<Entry>(), comment_line: Int? = none
  for index, untrimmed in lines.split(text) {
    line = index + 1
    trimmed = unicode.trim(untrimmed)

    // What follows a soft break may be meant as another entry.
    if trimmed.chars.any(lines.is_soft_break) { fail Invalid { line, mistake: :soft_break } }
    if folding.key_of(trimmed).is_empty() { continue }

    if trimmed.strip_prefix("#") is some(comment) {
      if comment_line is none and not is_commented_phrase(comment) { comment_line = line }
    } else if split_marker(trimmed) is some((marker, wording)) {
      key = folding.key_of(wording)
      if slip_in(marker, wording, key) is some(mistake) { fail Invalid { line, mistake } }
      form: Form = if marker is :heading { :heading } else { :plain }
      phrase = Phrase { wording: unicode.trim(wording), key, form }
      content: Content = if marker is :body { :body_opener(phrase) } else { :phrase(phrase) }
      entries.push(Entry { line, content, comment_line: comment_line.take() })
    } else {
      entries.push(Entry { line, content: :name(trimmed), comment_line: comment_line.take() })
    }
  }

  entries
}

pub fn parse_template(text: Str) -> Template {
  // A template that asks for nothing would pass any draft.
  claim if succeeds { not result.clauses.is_empty() }

  entries = read_entries(text)
  var body_openers = List<Phrase>(), clauses = List<Clause>(), names = Set<Text>()
  for index, entry in entries {
    line = entry.line
    match entry.content {
      :body_opener(phrase) => {
        if not clauses.is_empty() { fail Invalid { line, mistake: :late_body_opener } }
        body_openers.push(phrase)
      }
      :name(name) => {
        key = folding.key_of_name(name)
        if begins_with_sign(key) { fail Invalid { line, mistake: :hidden_sign } }
        if not names.add(key) { fail Invalid { line, mistake: :repeated_clause } }

        if entries.get(index + 1)?.content is none | some(:name(_)) {
          fail Invalid { line, mistake: :clause_without_phrase }
        }

        clauses.push(Clause { name, phrases: [] })
      }
      :phrase(phrase) => {
        edit clause = clauses.last() else fail Invalid { line, mistake: :phrase_before_clause }

        // The comment may be meant as the next clause's name.
        if entry.comment_line is not none and not clause.phrases.is_empty() {
          fail Invalid { line: entry.comment_line, mistake: :comment_among_phrases }
        }

        clause.phrases.push(phrase)
      }
    }
  }

  if clauses.is_empty() { fail Invalid { line: none, mistake: :no_clauses } }
  Template { body_openers, clauses }
}

// The ranges are Unicode's geometric shapes and dingbats, and the private characters that Word
// writes for a bullet in a font such as Wingdings.
fn is_bullet(c: Char) -> Bool {
  c is '•' | '‣' | '⁃' | '∙' | '·' | '・' | '■'..='◿' | '✁'..='➿' | '\u{f021}'..='\u{f0ff}'
}

// A comma, semicolon, colon or dot, which Chinese, Japanese and Arabic write in their own ways.
fn is_ending(c: Char) -> Bool {
  c is ',' | ';' | ':' | '.' | '，' | '；' | '：' | '．' | '、' | '。' | '،' | '؛'
}

// Returns the punctuation that was probably copied along with a forbidden phrase. The phrase would
// only be found in a draft that has that too, and any other would pass.
fn copied_punctuation(phrase: Phrase) -> Mistake? {
  key = phrase.key.char_list()
  (first, last) = (key[0], key[key.size - 1])
  if is_bullet(first) or unicode.words(phrase.wording).first() == "*" { return :copied_bullet }
  if first is '«' | '»' and last is '«' | '»' { return :copied_guillemets }
  if is_ending(last) { :copied_ending } else { none }
}

// A phrase that's listed twice is kept once, so that each occurrence is one problem.
pub fn parse_forbidden(text: Str) -> List<Phrase> {
  var phrases = List<Phrase>(), keys = Set<Text>()
  for entry in read_entries(text) {
    if entry.content is :phrase(phrase) and phrase.form is :plain {
      if copied_punctuation(phrase) is some(mistake) { fail Invalid { line: entry.line, mistake } }
      if keys.add(phrase.key) { phrases.push(phrase) }
    } else {
      fail Invalid { line: entry.line, mistake: :not_a_phrase }
    }
  }

  phrases
}
