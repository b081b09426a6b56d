// Numbers the lines of a text. A line ends with LF, CR LF or a lone CR, as it does in an editor.

pub type Lines { starts: List<Size> }

pub fn Lines.new(text: Str) -> Lines {
  var starts: List<Size> = [0]
  for at, byte in text.bytes {
    if byte == '\n' or (byte == '\r' and text.get(at + 1) != '\n') { starts.push(at + 1) }
  }

  Lines { starts }
}

// Returns the number of the line that holds the byte at this offset. The first line is 1.
pub fn Lines.number_at(self, offset: Size) -> Int {
  @starts.partition_point(start => start <= offset)
}

// Returns each line without its ending.
pub fn split(text: Str) -> List<Text> {
  text.replace("\r\n", "\n").replace("\r", "\n").lines().map(line => copy line)
}
