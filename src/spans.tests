fn small_span(start: u8, size: u8) -> Span {
  Span { start: start % 20, end: start % 20 + size % 10 }
}

test "a slot that several spans cover is counted once" (whole: (u8, u8), parts: List<(u8, u8)>) {
  span = small_span(whole.0, whole.1)
  others = parts.map(((start, size)) => small_span(start, size))
  var expected = 0
  for slot in span.start..span.end {
    if others.any(other => other.start <= slot < other.end) { expected += 1 }
  }

  expect span.covered_by(others) == expected
}
