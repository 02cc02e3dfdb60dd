// Stretches of time, and sums on lists of them. Time is counted in whole minutes, which belong to
// no time zone, so a job keeps its length when the clocks change.

// Minutes since 1970. The limit is in the year 9575, so every Minute has a date.
pub type Minute = Int where 0 <= it <= last_minute

pub const last_minute = 4_000_000_000
pub const minutes_a_day = 24 * 60

// How far ahead a free time may end.
pub const max_minutes_ahead = 366 * minutes_a_day

pub fn minute_of(moment: Moment) -> Minute {
  claim if 0 <= moment.seconds() < last_minute * 60 {
    result * 60 <= moment.seconds() < result * 60 + 60
  }

  moment.seconds().floor_div(60).clamp(0, last_minute)
}

pub fn moment_of(minute: Minute) -> Moment { Moment.from_seconds(minute * 60) }

// It includes `start` but not `end`, so one Span can begin as another ends.
pub data Span { start: Minute, end: Minute } where start < end

pub fn Span.of(start: Int, end: Int) -> Span? {
  if 0 <= start < end <= last_minute { Span { start, end } } else { none }
}

pub fn Span.minutes(self) -> Size { @end - @start }
pub fn Span.has(self, minute: Int) -> Bool { @start <= minute < @end }

pub fn Span.overlaps(self, other: Span) -> Bool {
  claim if result {
    @has(max(@start, other.start)) and other.has(max(@start, other.start))
  }

  claim every minute: Int {
    if @has(minute) and other.has(minute) { result }
  }

  @start < other.end and other.start < @end
}

// Whether they're in order, with a gap after each, so that no two touch.
pub fn are_apart(spans: [Span]) -> Bool {
  claim result == have_gaps(spans)

  for at in 1..spans.size {
    if spans[at - 1].end >= spans[at].start { return false }
  }

  true
}

pub spec fn have_gaps(spans: [Span]) -> Bool {
  every j in 0..spans.size {
    every i in 0..j { spans[i].end < spans[j].start }
  }
}

spec fn are_before(earlier: [Span], later: [Span]) -> Bool {
  every first in earlier {
    every second in later { first.end < second.start }
  }
}

pub spec fn has_minute(spans: [Span], minute: Int) -> Bool {
  any span in spans { span.start <= minute < span.end }
}

pub spec fn has_every_minute(spans: [Span], wanted: Span) -> Bool {
  every minute in wanted.start..wanted.end { has_minute(spans, minute) }
}

// Whether one of `spans` has all of `wanted`.
pub fn covers(spans: [Span], wanted: Span) -> Bool {
  claim if result { has_every_minute(spans, wanted) }

  // Spans that never touch can't share it between them.
  claim if are_apart(spans) and has_every_minute(spans, wanted) { result }

  prove if are_apart(spans) {
    every span in spans { not has_minute(spans, span.end) }
  }

  spans.any(span => span.start <= wanted.start and wanted.end <= span.end)
}

// Adds a span to a list that's in order, joining it with any that it touches.
pub fn plus(spans: [Span], added: Span) -> List<Span> {
  claim if are_apart(spans) { are_apart(result) }
  claim every minute: Int {
    has_minute(result, minute) == (has_minute(spans, minute) or added.has(minute))
  }

  var earlier = List<Span>(), later = List<Span>(), joined = copy added
  for at, span in spans {
    invariant joined.start <= added.start and added.end <= joined.end

    // Between them, the three parts have just the minutes of `added` and of the spans so far.
    invariant every minute: Int {
      (has_minute(earlier, minute) or joined.has(minute) or has_minute(later, minute))
        == (has_minute(spans[..at], minute) or added.has(minute))
    }

    invariant if are_apart(spans) {
      have_gaps(earlier)
        and have_gaps(later)
        and are_before(earlier, spans[at..])
        and are_before(later, spans[at..])
        and earlier.all(it => it.end < joined.start)
        and later.all(it => joined.end < it.start)
        and spans[at..].all(it => it.start <= added.end or joined.end < it.start)
    }

    if span.end < added.start {
      earlier.push(span)
    } else if span.start > added.end {
      later.push(span)
    } else {
      joined = Span { start: min(joined.start, span.start), end: max(joined.end, span.end) }
    }
  }

  earlier + [joined] + later
}

pub fn minus(spans: [Span], removed: Span) -> List<Span> {
  claim if are_apart(spans) { are_apart(result) }
  claim every minute: Int {
    has_minute(result, minute) == (has_minute(spans, minute) and not removed.has(minute))
  }

  var left = List<Span>()
  for at, span in spans {
    invariant if are_apart(spans) { have_gaps(left) and are_before(left, spans[at..]) }

    if Span.of(span.start, min(span.end, removed.start)) is some(head) { left.push(head) }
    if Span.of(max(span.start, removed.end), span.end) is some(tail) { left.push(tail) }
  }

  left
}

// The parts of `spans` that are inside `window`.
pub fn within(spans: [Span], window: Span) -> List<Span> {
  spans.filter_map(span => Span.of(max(span.start, window.start), min(span.end, window.end)))
}
