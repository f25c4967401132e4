// Sets of whole minutes, kept as sorted spans so that a long calendar costs little.
// A minute is a count since 1970-01-01 00:00 UTC, so differences are real elapsed time.

// The minutes from `start` up to, but not including, `end`. It's empty unless start < end.
pub data Span { start: Int, end: Int }

pub spec fn Span.has(self, minute: Int) -> Bool { @start <= minute < @end }

pub fn Span.length(self) -> Int { @end - @start }

pub type TimeSet { pub readonly spans: List<Span> = [] }
  // The spans are in order, none is empty, and no two touch.
  claim every span in @spans { span.start < span.end }
  claim every j in 0..@spans.size {
    every i in 0..j { @spans[i].end < @spans[j].start }
  }

pub spec fn covers(spans: [Span], minute: Int) -> Bool {
  any span in spans { span.has(minute) }
}

pub spec fn TimeSet.has(self, minute: Int) -> Bool { covers(@spans, minute) }

// Returns the minutes that are in any of the spans, which may overlap and come in any order.
pub fn TimeSet.of(spans: [Span]) -> TimeSet {
  claim every minute: Int { result.has(minute) == covers(spans, minute) }

  in_order = spans.sorted_by(span => span.start)
  var set = TimeSet {}
  for at, span in in_order {
    invariant every minute: Int { set.has(minute) == covers(in_order[..at], minute) }

    set.append(span)
  }

  set
}

// None of the set's spans starts after this minute.
spec fn TimeSet.starts_by(self, minute: Int) -> Bool {
  every span in @spans { span.start <= minute }
}

fn TimeSet.append(edit self, span: Span) {
  proved require @starts_by(span.start)
  claim @starts_by(span.start)
  claim every minute: Int { @has(minute) == ((old self).has(minute) or span.has(minute)) }

  if span.end <= span.start { return }
  if edit @spans.last() is some(last) and span.start <= last.end {
    last.end = max(last.end, span.end)
  } else {
    @spans.push(span)
  }
}

// Returns the position of the first span that has this minute or a later one.
fn TimeSet.position_of(self, minute: Int) -> Size {
  claim result <= @spans.size
  claim every i in 0..@spans.size { (i < result) == (@spans[i].end <= minute) }

  @spans.partition_point(span => span.end <= minute)
}

// Returns the set's first minute that isn't before `from`.
pub fn TimeSet.first_from(self, from: Int) -> Int? {
  claim if result is some(first) { first >= from and @has(first) }
  claim every minute: Int {
    if minute >= from and @has(minute) { result is some(first) and first <= minute }
  }

  span = try @spans.get(@position_of(from))
  max(span.start, from)
}

// Returns the minutes of `range` that aren't in the set.
pub fn TimeSet.gaps_in(self, range: Span) -> TimeSet {
  claim every minute: Int {
    result.has(minute) == (range.has(minute) and not @has(minute))
  }

  var gaps = TimeSet {}, from = range.start
  for at in @position_of(range.start)..@spans.size {
    invariant from >= range.start and gaps.starts_by(from)
    invariant every i in 0..@spans.size { (i < at) == (@spans[i].end <= from) }
    invariant every minute: Int {
      gaps.has(minute) == (range.has(minute) and minute < from and not @has(minute))
    }

    span = @spans[at]
    if span.start >= range.end { break }
    gaps.append(Span { start: from, end: span.start })
    from = span.end
  }

  gaps.append(Span { start: from, end: range.end })
  gaps
}

pub fn TimeSet.union(self, other: TimeSet) -> TimeSet {
  claim every minute: Int { result.has(minute) == (@has(minute) or other.has(minute)) }

  TimeSet.of(@spans + other.spans)
}

pub fn TimeSet.without(self, other: TimeSet) -> TimeSet {
  claim every minute: Int {
    result.has(minute) == (@has(minute) and not other.has(minute))
  }

  var kept = List<Span>()
  for at, span in @spans {
    invariant every minute: Int {
      covers(kept, minute) == (covers(@spans[..at], minute) and not other.has(minute))
    }

    kept.extend(other.gaps_in(span).spans)
  }

  TimeSet.of(kept)
}

pub fn TimeSet.intersection(self, other: TimeSet) -> TimeSet {
  claim every minute: Int { result.has(minute) == (@has(minute) and other.has(minute)) }

  @without(@without(other))
}

// Returns the minutes that come from `least` to `most` minutes before one that's in the set.
internal fn TimeSet.leading_up(self, least: Int, most: Int) -> TimeSet {
  require least <= most
  claim every minute: Int {
    result.has(minute) == any later in minute + least..minute + most + 1 { @has(later) }
  }

  moved = @spans.map(span => Span { start: span.start - most, end: span.end - least })
  prove every i in 0..moved.size {
    every minute in moved[i].start..moved[i].end { @has(max(minute + least, @spans[i].start)) }
  }

  TimeSet.of(moved)
}

// The number of minutes from `start` up to `end` that aren't in the set.
pub spec fn TimeSet.missing(self, start: Int, end: Int) -> Int {
  range_list(start, end).count(minute => not @has(minute))
}

// The number of minutes from `start` up to `end` that are in the set.
pub spec fn TimeSet.count(self, start: Int, end: Int) -> Int {
  range_list(start, end).count(minute => @has(minute))
}

// The total of the spans' lengths, as someone would add it up from a list of them.
pub spec fn TimeSet.length(self) -> Int { @spans.sum(span => span.end - span.start) }

// No range has more of the set's minutes than its length, and one that holds the whole set has
// that many.
pub proof fn length_counts_minutes(set: TimeSet, start: Int, end: Int) {
  claim set.count(start, end) <= set.length()
  claim if every minute: Int {
    if set.has(minute) { start <= minute < end }
  } {
    set.count(start, end) == set.length()
  }

  prove every span in set.spans { set.has(span.start) and set.has(span.end - 1) }

  count_first_spans(set, set.spans.size, start, end)
}

proof fn count_first_spans(set: TimeSet, count: Int, start: Int, end: Int) {
  require 0 <= count <= set.spans.size

  spec covered = range_list(start, end).count(minute => covers(set.spans[..count], minute))
  spec total = set.spans[..count].sum(span => span.end - span.start)
  claim covered <= total
  claim if every span in set.spans { start <= span.start and span.end <= end } { covered == total }

  decreases count

  if count > 0 {
    count_first_spans(set, count - 1, start, end)
    count_next_span(set, count - 1, start, end)
  }
}

// A span shares no minute with those before it, so it adds all that it has in the range.
proof fn count_next_span(set: TimeSet, at: Int, start: Int, end: Int) {
  require 0 <= at < set.spans.size
  claim range_list(start, end).count(minute => covers(set.spans[..at + 1], minute))
    == range_list(start, end).count(minute => covers(set.spans[..at], minute))
      + max(0, min(end, set.spans[at].end) - max(start, set.spans[at].start))
  decreases end - start

  if start < end { count_next_span(set, at, start, end - 1) }
}
