type Small = Int where -3 <= it <= 3
type Width = Int where 1 <= it <= 5

// Each part is a piece, or a gap if it has no line.
data Part { width: Width, line: (Small, Small)? }
type Parts = List<Part> where it.size <= 6

fn curve_of(parts: [Part]) -> Curve {
  var curve = Curve {}, start = 0
  for part in parts {
    if part.line is some((first, slope)) {
      line = Line { base: first - slope * start, slope }
      curve.append(Piece { span: Span { start, end: start + part.width }, line })
    }

    start += part.width
  }

  curve
}

// Works out a cost from the parts alone.
fn plain_cost(parts: [Part], minute: Int) -> Int? {
  var offset = minute
  for part in parts {
    if 0 <= offset < part.width {
      return part.line.map(((first, slope)) => first + slope * offset)
    }

    offset -= part.width
  }

  none
}

fn Curve.look_up(self, minute: Int) -> Int? {
  piece = try @pieces.first_where(each => each.span.start <= minute < each.span.end)
  piece.line.cost(minute)
}

test "curves are added and delayed minute by minute" (a: Parts, b: Parts, delay: Small) {
  sum = curve_of(a).plus(curve_of(b).delayed(delay))
  for minute in -4..35 {
    expect sum.look_up(minute) == match (plain_cost(a, minute), plain_cost(b, minute - delay)) {
      (some(x), some(y)) => some(x + y)
      else => none
    }
  }
}

test "the first of the cheapest minutes is chosen" (parts: Parts, start: Width, width: Width) {
  minutes = List.filled_by(width * 3, i => start + i)
  priced = minutes.filter_map(minute => plain_cost(parts, minute).map(cost => (cost, minute)))
  expect curve_of(parts).cheapest_in(Span { start, end: start + width * 3 })
    == priced.min().map(((cost, minute)) => (minute, cost))
}

test "pieces that lie on one line are joined" {
  level = [Part { width: 1, line: (2, 1) }, Part { width: 1, line: (2, -1) }]
  rising = [Part { width: 1, line: (0, 3) }, Part { width: 4, line: (1, 1) }]
  expect curve_of(level).pieces.size == 1 and curve_of(rising).pieces.size == 1
}

test "the lower of two curves follows them where they cross" (a: Parts, b: Parts) {
  lowest = curve_of(a).lower(curve_of(b))
  for minute in -1..32 {
    expect lowest.look_up(minute) == [a, b].filter_map(parts => plain_cost(parts, minute)).min()
  }
}

test "each minute gets the best cost of those before it" (parts: Parts, least: Width, more: u8) {
  slack = Int(more) % 12
  best = curve_of(parts).best_before(least, least + slack)
  for minute in 0..50 {
    costs = List.filled_by(slack + 1, i => minute - least - i).filter_map(t => plain_cost(parts, t))
    expect best.look_up(minute) == costs.min()
  }
}

test "a very long wait adds few pieces" {
  valley = [Part { width: 4, line: (3, -1) }, Part { width: 4, line: (1, 1) }]
  expect curve_of(valley).best_before(0, 5_000_000_000).pieces.size == 3
}

test "a job's shortfall is its minutes outside the set" (
  stretches: List<(u8, Width)>,
  length: Width,
) {
  spans = stretches.map(((at, width)) => Span { start: at % 30, end: at % 30 + width })
  shortfall = Curve.shortfall(TimeSet.of(spans), Span { start: 3, end: 28 }, length)
  for start in 3..=28 - length {
    minutes = List.filled_by(length, i => start + i)
    expect shortfall.look_up(start)
      == minutes.count(minute => not spans.any(span => span.start <= minute < span.end))
  }
}
