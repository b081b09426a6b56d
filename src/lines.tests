test "each kind of line ending counts once" {
  text = "a\nb\r\nc\rd\n\ne"
  lines = Lines(text)
  expect List.filled_by(text.size, at => lines.number_at(at)) == [1, 1, 2, 2, 2, 3, 3, 4, 4, 5, 6]
  expect split(text) == ["a", "b", "c", "d", "", "e"]
}

test cut_first {
  ""         => ("", "")
  "a"        => ("a", "")
  "a\n\nb"   => ("a", "\nb")
  "a\r\n\nb" => ("a", "\nb")
  "a\r\rb"   => ("a", "\rb")
}

test split {
  ""                => []
  "\u{feff}"        => []
  "\u{feff}a\r\n"   => ["a"]
  "\n\r\u{feff}a\r" => ["", "", "\u{feff}a"]
}
