// Numbers the lines of a text. A line ends with LF, CR LF or a lone CR, as it does in an editor.

pub type Lines { pub readonly text: Str, starts: List<Size> }
  claim every j in 0..@starts.size {
    every i in 0..j { @starts[i] < @starts[j] }
  }
  claim every offset in 0..=@text.size {
    @starts.count(start => start <= offset) == 1 + endings_before(@text, offset)
  }

// The number of line endings that are complete before this offset.
pub spec fn endings_before(text: [u8], offset: Int) -> Int {
  if offset <= 0 or offset > text.size { return 0 }
  is_cr_lf = appears_at(text, "\r\n", offset - 1)
  endings_before(text, offset - 1)
    + if text[offset - 1] is '\r' | '\n' and not is_cr_lf { 1 } else { 0 }
}

pub fn Lines.new(text: Str) -> Lines {
  claim result.text == text

  var starts: List<Size> = [0]
  for at, byte in text.bytes {
    invariant starts.size == 1 + endings_before(text, at)
    invariant every offset in 0..=at {
      starts.count(start => start <= offset) == 1 + endings_before(text, offset)
    }

    if byte == '\n' or (byte == '\r' and text.get(at + 1) != '\n') { starts.push(at + 1) }
  }

  Lines { text, starts }
}

// Returns the number of the line that holds the byte at this offset. The first line is 1.
pub fn Lines.number_at(self, offset: Size) -> Int {
  require offset <= @text.size
  claim result == 1 + endings_before(@text, offset)

  number = @starts.partition_point(start => start <= offset)

  // The proof takes a long search without this.
  prove @starts[..number].count(start => start <= offset) == number
  number
}

// A soft line break or a page break. An editor may show one as a new line, but it isn't counted.
pub fn is_soft_break(c: Char) -> Bool {
  c is '\u{b}' | '\u{c}' | '\u{85}' | '\u{2028}' | '\u{2029}'
}

// Returns each line without its ending.
pub fn split(text: Str) -> List<Text> {
  text.replace("\r\n", "\n").replace("\r", "\n").lines().map(line => copy line)
}

const endings = ascii_set("\r\n")

// Returns the first line without its ending, and all that's below it.
pub fn cut_first(text: Str) -> (Str, Str) {
  (line, some(rest)) = text.cut_in(endings) else return (text, "")
  (line, if text[line.size] == '\r' { rest.trim_prefix("\n") } else { rest })
}
