type Tick = Int where 0 <= it <= 20

fn spans_of(pairs: [(Tick, Tick)]) -> List<Span> {
  pairs.map(((start, end)) => Span { start, end })
}

fn is_in(spans: [Span], minute: Int) -> Bool { spans.any(span => span.start <= minute < span.end) }

test "spans that overlap or touch are joined, and empty ones are dropped" {
  set = TimeSet.of(spans_of([(9, 12), (0, 3), (3, 5), (10, 11), (7, 7), (20, 15)]))
  expect set.spans == spans_of([(0, 5), (9, 12)])
}

test "each operation agrees with a look at every minute" (
  left: List<(Tick, Tick)>,
  right: List<(Tick, Tick)>,
  low: Tick,
  high: Tick,
) {
  (a, b) = (TimeSet.of(spans_of(left)), TimeSet.of(spans_of(right)))
  (either, both, only_a) = (a.union(b), a.intersection(b), a.without(b))
  gaps = a.gaps_in(Span { start: low, end: high })
  for minute in -1..22 {
    (in_a, in_b) = (is_in(spans_of(left), minute), is_in(spans_of(right), minute))
    expect is_in(either.spans, minute) == (in_a or in_b)
    expect is_in(both.spans, minute) == (in_a and in_b)
    expect is_in(only_a.spans, minute) == (in_a and not in_b)
    expect is_in(gaps.spans, minute) == (low <= minute < high and not in_a)
  }
}

test "the first minute from a given one" {
  set = TimeSet.of(spans_of([(2, 5), (9, 12)]))
  expect [0, 4, 5, 11, 12].map(from => set.first_from(from)) == [2, 4, 9, 11, none]
}

test "the minutes that lead up to a set" {
  set = TimeSet.of(spans_of([(10, 11), (14, 16)]))
  expect set.leading_up(2, 3).spans == spans_of([(7, 9), (11, 14)])
  expect set.leading_up(2, 5).spans == spans_of([(5, 14)])
}
