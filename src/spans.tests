test "the earliest span is chosen, or the shorter of two that start together" {
  span = Span { start: 2, end: 5 }
  expect span.comes_before(none)
  expect span.comes_before(Span { start: 3, end: 4 })
    and span.comes_before(Span { start: 2, end: 6 })
  expect not span.comes_before(Span { start: 1, end: 9 }) and not span.comes_before(span)
}
