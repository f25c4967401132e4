// A cost for each of some minutes, kept as straight pieces. The work depends on the number of
// pieces and not of minutes, so a long calendar or a long wait costs little.
import ./time_set { Span, TimeSet }

data Line { base: Int, slope: Int }

spec fn Line.at(self, minute: Int) -> Int { @base + @slope * minute }

fn Line.cost(self, minute: Int) -> Int {
  claim result == @at(minute)

  @base + @slope * minute
}

data Piece { span: Span, line: Line }

fn Piece.lies_on(self, line: Line) -> Bool {
  @line == line or (@span.length() == 1 and @line.cost(@span.start) == line.cost(@span.start))
}

pub type Curve { pieces: List<Piece> = [] }
  // The pieces are in order, none is empty, and no two overlap.
  claim every piece in @pieces { piece.span.start < piece.span.end }
  claim every j in 0..@pieces.size {
    every i in 0..j { @pieces[i].span.end <= @pieces[j].span.start }
  }

spec fn cost_in(pieces: [Piece], minute: Int) -> Int? {
  last = pieces.last() else return none
  if last.span.has(minute) {
    last.line.at(minute)
  } else {
    cost_in(pieces[..pieces.size - 1], minute)
  }
}

// The cost at this minute, or none if the curve doesn't cover it.
pub spec fn Curve.at(self, minute: Int) -> Int? { cost_in(@pieces, minute) }

spec fn Curve.ends_by(self, minute: Int) -> Bool {
  every piece in @pieces { piece.span.end <= minute }
}

pub fn Curve.is_empty(self) -> Bool { @pieces.is_empty() }

// Adds a piece at the end, and joins it to the last one if one line serves for both.
fn Curve.append(edit self, piece: Piece) {
  proved require @ends_by(piece.span.start) and piece.span.start <= piece.span.end
  claim @ends_by(piece.span.end)
  claim every minute: Int {
    @at(minute)
      == if piece.span.has(minute) { piece.line.at(minute) } else { (old self).at(minute) }
  }

  if piece.span.length() == 0 { return }
  if edit @pieces.last() is some(last) and last.span.end == piece.span.start {
    if last.lies_on(piece.line) { last.line = piece.line }
    if piece.lies_on(last.line) {
      last.span.end = piece.span.end
      return
    }
  }

  // A single minute is made level, so that a run of them with one cost becomes one piece.
  level = Line { base: piece.line.cost(piece.span.start), slope: 0 }
  @pieces.push(if piece.span.length() == 1 { Piece { ..piece, line: level } } else { piece })
}

// Returns the curve that costs nothing, and covers just the minutes of the set.
pub fn Curve.free(set: TimeSet) -> Curve {
  claim every minute: Int {
    result.at(minute) == if set.has(minute) { some(0) } else { none }
  }

  Curve { pieces: set.spans.map(span => Piece { span, line: Line { base: 0, slope: 0 } }) }
}

// Returns the same costs, each this many minutes later.
pub fn Curve.delayed(self, delay: Int) -> Curve {
  claim every minute: Int { result.at(minute) == @at(minute - delay) }

  Curve {
    pieces: @pieces.map(piece => Piece {
      span: Span { start: piece.span.start + delay, end: piece.span.end + delay },
      line: Line { base: piece.line.cost(-delay), slope: piece.line.slope },
    }),
  }
}

// Returns the line that the curve follows from the start of `range`, or none if it has a gap there,
// and the minute at which that stops or the range ends. `passed` counts the pieces that a sweep has
// left behind, so that it never looks at them again.
fn Curve.stretch(self, range: Span, edit passed: Size) -> (Line?, Int) {
  proved require range.start < range.end and @has_passed(passed, range.start)
  claim @has_passed(passed, range.start)
  claim range.start < result.1 <= range.end
  claim every minute in range.start..result.1 { @at(minute) == on_line(result.0, minute) }

  while passed < @pieces.size and @pieces[passed].span.end <= range.start { passed += 1 }

  piece = @pieces.get(passed) else return (none, range.end)
  if piece.span.start > range.start { return (none, min(piece.span.start, range.end)) }
  (piece.line, min(piece.span.end, range.end))
}

spec fn Curve.has_passed(self, count: Int, minute: Int) -> Bool {
  count <= @pieces.size and every i in 0..count { @pieces[i].span.end <= minute }
}

spec fn on_line(line: Line?, minute: Int) -> Int? {
  if line is some(known) { known.at(minute) } else { none }
}

// Returns a span that has every minute of the curve.
fn Curve.extent(self) -> Span? {
  claim every minute: Int {
    if @at(minute) is not none { result is some(span) and span.has(minute) }
  }

  Span { start: (try @pieces.first()).span.start, end: (try @pieces.last()).span.end }
}

// Adds the costs, at the minutes that both curves cover.
pub fn Curve.plus(self, other: Curve) -> Curve {
  claim every minute: Int { result.at(minute) == sum_of(@at(minute), other.at(minute)) }

  var sum = Curve {}, my_passed: Size = 0, their_passed: Size = 0
  var rest = @extent() else return sum
  while rest.start < rest.end {
    invariant every minute: Int {
      sum.at(minute)
        == if minute < rest.start { sum_of(@at(minute), other.at(minute)) } else { none }
    }

    (mine, my_end) = @stretch(rest, edit my_passed)
    (theirs, end) = other.stretch(Span { start: rest.start, end: my_end }, edit their_passed)
    if mine is some(a) and theirs is some(b) {
      line = Line { base: a.base + b.base, slope: a.slope + b.slope }
      sum.append(Piece { span: Span { start: rest.start, end }, line })
    }

    rest.start = end
  }

  sum
}

pub spec fn sum_of(a: Int?, b: Int?) -> Int? {
  if a is some(x) and b is some(y) { x + y } else { none }
}

// Returns the first of the cheapest minutes in the range and its cost, or none if the curve covers
// none of the range.
pub fn Curve.cheapest_in(self, range: Span) -> (Int, Int)? {
  claim if result is some((best, least)) { range.has(best) and @at(best) == least }
  claim every minute in range.start..range.end {
    if @at(minute) is some(cost) { result is some((_, least)) and least <= cost }
  }

  var best: Int? = none, least = 0, rest = range, passed: Size = 0
  while rest.start < rest.end {
    invariant range.start <= rest.start
      and rest.end == range.end
      and @has_passed(passed, rest.start)

    (found, end) = @stretch(rest, edit passed)
    if found is some(line) {
      lowest = if line.slope < 0 { end - 1 } else { rest.start }
      if best is none or line.cost(lowest) < least { (best, least) = (lowest, line.cost(lowest)) }
    }

    rest.start = end
  }

  (try best, least)
}

pub spec fn is_at_most(cost: Int?, limit: Int) -> Bool { cost is some(known) and known <= limit }

// Takes the lower cost at each minute that either curve covers.
fn Curve.lower(self, other: Curve) -> Curve {
  claim every minute: Int { result.at(minute) == lower_of(@at(minute), other.at(minute)) }

  mine = @extent() else return other
  theirs = other.extent() else return self
  var lowest = Curve {}, my_passed: Size = 0, their_passed: Size = 0
  var rest = Span { start: min(mine.start, theirs.start), end: max(mine.end, theirs.end) }
  while rest.start < rest.end {
    invariant every minute: Int {
      lowest.at(minute)
        == if minute < rest.start { lower_of(@at(minute), other.at(minute)) } else { none }
    }

    (a, my_end) = @stretch(rest, edit my_passed)
    (b, their_end) = other.stretch(Span { start: rest.start, end: my_end }, edit their_passed)
    (found, end) = lower_line(a, b, Span { start: rest.start, end: their_end })
    if found is some(line) {
      lowest.append(Piece { span: Span { start: rest.start, end }, line })
    }

    rest.start = end
  }

  lowest
}

spec fn lower_of(a: Int?, b: Int?) -> Int? {
  x = a else return b
  y = b else return a
  min(x, y)
}

// Returns the line that's lower at the start of `range`, and the minute at which the other one
// passes below it or the range ends.
fn lower_line(a: Line?, b: Line?, range: Span) -> (Line?, Int) {
  proved require range.start < range.end
  claim range.start < result.1 <= range.end
  claim every minute in range.start..result.1 {
    on_line(result.0, minute) == lower_of(on_line(a, minute), on_line(b, minute))
  }

  x = a else return (b, range.end)
  y = b else return (a, range.end)
  (low, high) = if x.cost(range.start) <= y.cost(range.start) { (x, y) } else { (y, x) }
  if low.slope <= high.slope { return (low, range.end) }
  lead = high.cost(range.start) - low.cost(range.start)
  last = range.start + lead / (low.slope - high.slope)
  prove every minute in range.start..last + 1 { low.at(minute) <= high.at(minute) }

  (low, min(last + 1, range.end))
}

// Gives each minute the lowest cost of those that are from `least` to `most` minutes before it.
pub fn Curve.best_before(self, least: Int, most: Int) -> Curve {
  require least <= most
  claim is_best_before(result, self, least, most)

  // Each pass doubles the number of minutes that have been looked at.
  var best = @delayed(least), reach = least
  while reach < most {
    invariant least <= reach <= most and is_best_before(best, self, least, reach)

    stride = min(reach - least + 1, most - reach)
    best = best.lower(best.delayed(stride))
    reach += stride
  }

  best
}

pub spec fn is_best_before(best: Curve, costs: Curve, least: Int, most: Int) -> Bool {
  (every minute: Int {
    every earlier in minute - most..minute - least + 1 {
      if costs.at(earlier) is some(cost) { is_at_most(best.at(minute), cost) }
    }
  })
    and every minute: Int {
      if best.at(minute) is some(cost) {
        any earlier in minute - most..minute - least + 1 { costs.at(earlier) == cost }
      }
    }
}

// For each minute of the range and for its end, counts the earlier ones that aren't in the set.
fn running_gaps(set: TimeSet, range: Span) -> Curve {
  require range.start <= range.end
  claim every minute in range.start..range.end + 1 {
    result.at(minute) == set.missing(range.start, minute)
  }

  var counts = Curve {}, from = range.start, count = 0
  gaps = set.gaps_in(range)
  for at, gap in gaps.spans {
    invariant range.start <= from <= range.end and counts.ends_by(from)
    invariant from == if at == 0 { range.start } else { gaps.spans[at - 1].end }
    invariant count == set.missing(range.start, from)
    invariant every minute in range.start..from {
      counts.at(minute) == set.missing(range.start, minute)
    }

    prove gaps.has(gap.start) and gaps.has(gap.end - 1)
    prove every minute in from..gap.start { not gaps.has(minute) }
    prove every minute in from..gap.start + 1 { set.missing(range.start, minute) == count }
    prove every minute in gap.start..gap.end { gaps.has(minute) }
    prove every minute in gap.start..gap.end + 1 {
      set.missing(range.start, minute) == count + minute - gap.start
    }

    level = Line { base: count, slope: 0 }
    rising = Line { base: count - gap.start, slope: 1 }
    counts.append(Piece { span: Span { start: from, end: gap.start }, line: level })
    counts.append(Piece { span: gap, line: rising })
    count += gap.length()
    from = gap.end
  }

  prove every minute in from..range.end { not gaps.has(minute) }
  rest = Span { start: from, end: range.end + 1 }
  counts.append(Piece { span: rest, line: Line { base: count, slope: 0 } })
  counts
}

fn Curve.negated(self) -> Curve {
  claim every minute: Int {
    if @at(minute) is some(cost) { result.at(minute) == -cost } else { result.at(minute) is none }
  }

  Curve {
    pieces: @pieces.map(piece => Piece {
      span: piece.span,
      line: Line { base: -piece.line.base, slope: -piece.line.slope },
    }),
  }
}

// For each start of a job of this length inside the range, counts its minutes that aren't in the
// set.
pub fn Curve.shortfall(set: TimeSet, range: Span, length: Int) -> Curve {
  require range.start <= range.end and length >= 0
  claim every start in range.start..range.end - length + 1 {
    result.at(start) == set.missing(start, start + length)
  }

  counts = running_gaps(set, range)
  counts.delayed(-length).plus(counts.negated())
}
