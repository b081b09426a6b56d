// A range of bytes in a draft. In findings, that is its folded text.
pub data Span { start: Size, end: Size }

// Whether this span is chosen over the best one so far, if there is one. The earliest is chosen, or
// the shorter of two that start together.
pub fn Span.comes_before(self, best: Span?) -> Bool {
  other = best else return true
  (@start, @end) < (other.start, other.end)
}
