// Returns each hit as (start, key).
fn hits_in(text: Str, take keys: List<Text>) -> List<(Int, Int)> {
  index = Index.of(keys) else panic("so few keys can be searched for")
  index.find_all(text).map(hit => (Int(hit.start), Int(hit.key)))
}

test "keys are found inside each other, and where they overlap" {
  expect hits_in("abab", ["a", "aba", "ab", "bab", "c"])
    == [(0, 1), (0, 2), (0, 0), (1, 3), (2, 2), (2, 0)]
  expect hits_in("aaa", ["aa"]) == [(0, 0), (1, 0)]
}

test "there may be no text, or no keys" {
  expect hits_in("", ["a"]) == []
  expect hits_in("a", []) == []
}
