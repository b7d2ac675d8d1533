// With so few minutes, generated spans often overlap, touch or are empty.
pub type Early = Int where 0 <= it <= 12

pub fn spans_of(pairs: [(Early, Early)]) -> List<Span> {
  pairs.map(((a, b)) => Span { from: min(a, b), to: max(a, b) })
}

test "spans that overlap or touch become one" {
  periods = Periods.of(spans_of([(9, 11), (1, 4), (7, 7), (2, 3), (4, 6), (9, 11)]))
  expect periods.spans == spans_of([(1, 6), (9, 11)])
}

test "a set has just the minutes of its spans" (pairs: List<(Early, Early)>, minute: Early) {
  spans = spans_of(pairs)
  periods = Periods.of(spans)
  expect periods.has(minute) == spans.any(span => span.has(minute))

  change = periods.next_change(minute, 20)
  for later in minute..change { expect periods.has(later) == periods.has(minute) }
  expect change == 20 or periods.has(change) != periods.has(minute)
}

test "sets combine as their minutes do" (
  a: List<(Early, Early)>,
  b: List<(Early, Early)>,
  minute: Early,
) {
  first = Periods.of(spans_of(a))
  second = Periods.of(spans_of(b))
  window = Span { from: 2, to: 10 }
  expect first.union(second).has(minute) == (first.has(minute) or second.has(minute))
  expect first.gaps(window).has(minute) == (window.has(minute) and not first.has(minute))
  expect first.intersection(second, window).has(minute)
    == (window.has(minute) and first.has(minute) and second.has(minute))
}
