// Says where the lines of a text end, and numbers them. A line ends with LF, CR LF or a lone CR, as
// it does in an editor.

fn is_ending(byte: u8) -> Bool { byte is '\r' | '\n' }

// The bytes that a line's ending is made of.
pub const endings = ascii_set_where(is_ending)

// Whether a new line begins after this byte. None does after the CR of CR LF.
fn completes_ending(text: Str, at: Size) -> Bool {
  require at < text.size

  is_ending(text[at]) and not (text[at] == '\r' and text.get(at + 1) == '\n')
}

// A soft line break or a page break. An editor may show one as a new line, but it isn't counted.
pub fn is_soft_break(c: Char) -> Bool {
  c is '\u{b}' | '\u{c}' | '\u{85}' | '\u{2028}' | '\u{2029}'
}

// Whether the text has a line's ending or a soft break.
pub fn has_break(text: Str) -> Bool { text.bytes.any(is_ending) or text.chars.any(is_soft_break) }

// Returns the first line without its ending, and all that's below it.
pub fn cut_first(text: Str) -> (Str, Str) {
  (line, some(rest)) = text.cut_in(endings) else return (text, "")
  (line, if completes_ending(text, line.size) { rest } else { rest[1..] })
}

// Returns each line without its ending. A byte order mark isn't part of the first.
pub fn split(text: Str) -> List<Str> {
  var found = List<Str>(), rest = text.trim_prefix("\u{feff}")
  while not rest.is_empty() {
    (line, below) = cut_first(rest)
    found.push(line)
    rest = below
  }

  found
}

pub type Lines { pub readonly text: Str, starts: List<Size> }
  claim every j in 0..@starts.size {
    every i in 0..j { @starts[i] < @starts[j] }
  }
  claim every offset in 0..=@text.size {
    @starts.count(start => start <= offset) == 1 + endings_before(@text, offset)
  }

// The number of line endings that are complete before this offset.
pub spec fn endings_before(text: [u8], offset: Int) -> Int {
  if offset <= 0 or offset > text.size { return 0 }
  is_cr_lf = appears_at(text, "\r\n", offset - 1)
  endings_before(text, offset - 1)
    + if text[offset - 1] is '\r' | '\n' and not is_cr_lf { 1 } else { 0 }
}

pub fn Lines.new(text: Str) -> Lines {
  claim result.text == text

  var starts: List<Size> = [0]
  for at in 0..text.size {
    invariant starts.size == 1 + endings_before(text, at)
    invariant every offset in 0..=at {
      starts.count(start => start <= offset) == 1 + endings_before(text, offset)
    }

    if completes_ending(text, at) { starts.push(at + 1) }
  }

  Lines { text, starts }
}

// Returns the number of the line that holds the byte at this offset. The first line is 1.
pub fn Lines.number_at(self, offset: Size) -> Int {
  require offset <= @text.size
  claim result == 1 + endings_before(@text, offset)

  number = @starts.partition_point(start => start <= offset)

  // The proof takes a long search without this.
  prove @starts[..number].count(start => start <= offset) == number
  number
}
