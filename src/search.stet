// Finds every occurrence of a set of keys in a text, in one pass from left to right.
//
// The searcher's `each_end` would list them too, but nothing is proved about it. So this is built
// on `find`, which is proved to return the leftmost match, and the longest of those.

import extra/multi_search { Searcher }

// The key with this index is in the text at `start`.
pub data Hit { key: Size, start: Size }

pub type Index { pub readonly keys: List<Text>, searcher: Searcher }
  claim are_searchable(@keys)
  claim compile(@keys) is some(compiled) and identical(compiled, @searcher)

// Whether no key is empty, and no two are the same.
pub spec fn are_searchable(keys: [Text]) -> Bool {
  every j in 0..keys.size {
    not keys[j].is_empty() and (every i in 0..j { keys[i] != keys[j] })
  }
}

// The searcher can only ignore the case of ASCII letters, so folding does that for all of them.
fn compile(keys: [Text]) -> Searcher? {
  multi_search.compile(keys.map(key => key.bytes), :longest, ignore_case: false)
}

// Returns none if the keys are too many, or too long, to search for.
pub fn Index.of(take keys: List<Text>) -> Index? {
  proved require are_searchable(keys)
  claim if result is some(index) { index.keys == old keys }

  searcher = try compile(keys)
  Index { keys, searcher }
}

pub spec fn Index.occurs(self, text: [u8], key: Int, start: Int) -> Bool {
  0 <= key < @keys.size and appears_at(text, @keys[key].bytes, start)
}

// Returns the first hit from `from` on. Of those that start there, it's the longest.
fn Index.find(self, text: [u8], from: Size) -> Hit? {
  require from <= text.size
  claim if result is some(hit) { from <= hit.start and @occurs(text, hit.key, hit.start) }
  claim every key in 0..@keys.size {
    every start in from..text.size {
      if @occurs(text, key, start) {
        result is some(hit)
          and hit.start <= start
          and (hit.start < start or key == hit.key or @keys[key].size < @keys[hit.key].size)
      }
    }
  }

  found = try @searcher.find(text, from)
  Hit { key: found.index, start: found.start }
}

// Returns the longest of the shorter keys that start where this hit does.
fn Index.find_shorter(self, text: [u8], hit: Hit) -> Hit? {
  proved require @occurs(text, hit.key, hit.start)
  claim if result is some(next) {
    next.start == hit.start
      and @occurs(text, next.key, next.start)
      and @keys[next.key].size < @keys[hit.key].size
  }

  claim every key in 0..@keys.size {
    if @occurs(text, key, hit.start) and @keys[key].size < @keys[hit.key].size {
      result is some(next) and (key == next.key or @keys[key].size < @keys[next.key].size)
    }
  }

  cut_short = text[..hit.start + @keys[hit.key].size - 1]
  prove every key in 0..@keys.size {
    if @occurs(text, key, hit.start) and @keys[key].size < @keys[hit.key].size {
      @occurs(cut_short, key, hit.start)
    }
  }

  next = try @find(cut_short, hit.start)
  if next.start == hit.start { next } else { none }
}

// The order in which hits are found: by their starts, and then the longest first.
spec fn Index.precedes(self, a: Hit, b: Hit) -> Bool {
  a.key < @keys.size
    and b.key < @keys.size
    and (a.start < b.start or (a.start == b.start and @keys[a.key].size > @keys[b.key].size))
}

// Returns every occurrence of every key, once, however they overlap.
pub fn Index.find_all(self, text: [u8]) -> List<Hit> {
  claim every hit in result { @occurs(text, hit.key, hit.start) }
  claim every key in 0..@keys.size {
    every start in 0..text.size {
      if @occurs(text, key, start) { result.has(Hit { key, start }) }
    }
  }

  claim every j in 0..result.size {
    every i in 0..j { result[i] != result[j] }
  }

  var hits = List<Hit>(), next = @find(text, 0)
  while next is some(hit) {
    invariant if next is some(ahead) {
      every done in hits { @precedes(done, ahead) }
    }

    invariant every key in 0..@keys.size {
      every start in 0..text.size {
        if @occurs(text, key, start) {
          hits.has(Hit { key, start })
            or (next is some(ahead)
              and (ahead == Hit { key, start } or @precedes(ahead, Hit { key, start })))
        }
      }
    }

    hits.push(hit)
    next = @find_shorter(text, hit) else @find(text, hit.start + 1)
  }

  hits
}
