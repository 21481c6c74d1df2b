// Times and spans of time, in whole seconds.

pub const day = 24 * 60 * 60
const end_of_time = 1 << 38  // This is after the year 9999, the last that a date can have.

// Seconds since the start of 1970 in UTC.
pub type Instant = Int where -end_of_time <= it <= end_of_time
pub type Seconds = Int where 0 <= it <= end_of_time

// A span includes `from`, and stops just before `until`.
pub data Span { from: Instant, until: Instant } where from < until

pub const all_time = Span { from: -end_of_time, until: end_of_time }

// Returns none if no time lies between the two.
pub fn between(from: Instant, until: Instant) -> Span? {
  if from < until { Span { from, until } } else { none }
}

pub fn Span.has(self, time: Instant) -> Bool {
  // The main claims pick their arrivals with this, so it mustn't leave any out.
  claim result == any second in @from..@until { second == time }

  @from <= time < @until
}

pub fn Span.overlaps(self, other: Span) -> Bool {
  claim result == any second: Instant { @has(second) and other.has(second) }

  @from < other.until and other.from < @until
}

pub fn Span.seconds(self) -> Int { @until - @from }

pub spec fn is_in_any(spans: [Span], time: Int) -> Bool {
  any span in spans { span.from <= time < span.until }
}

pub spec fn are_in_order(spans: [Span]) -> Bool {
  every i in 0..spans.size {
    every j in 0..i { spans[j].until < spans[i].from }
  }
}

pub spec fn are_within(spans: [Span], period: Span) -> Bool {
  every time: Int {
    if is_in_any(spans, time) { period.from <= time < period.until }
  }
}

// Joins the spans that touch or overlap, and returns them all in order.
pub fn union(spans: [Span]) -> List<Span> {
  claim every time: Int { is_in_any(result, time) == is_in_any(spans, time) }
  claim every span in result { not is_in_any(result, span.until) }
  claim are_in_order(result)

  ordered = spans.sorted_by(span => span.from)
  var joined = List<Span>()
  for at, span in ordered {
    invariant every time: Int { is_in_any(joined, time) == is_in_any(ordered[..at], time) }
    invariant are_in_order(joined)
    invariant joined.is_empty() or at > 0 and joined[joined.size - 1].from <= ordered[at - 1].from

    if joined.last() is some(last) and span.from <= last.until {
      joined[joined.size - 1] = Span { from: last.from, until: max(last.until, span.until) }
    } else {
      joined.push(span)
    }
  }

  joined
}

// The time that's in `spans` and not in `removed`.
pub fn difference(spans: [Span], removed: [Span]) -> List<Span> {
  proved require are_in_order(spans) and are_in_order(removed)
  claim every time: Int {
    is_in_any(result, time) == (is_in_any(spans, time) and not is_in_any(removed, time))
  }

  claim are_in_order(result)

  var kept = List<Span>(), next = 0
  for at, span in spans {
    invariant if at < spans.size {
      (every done in kept { done.until < spans[at].from })
        and every passed in removed[..next] { passed.until <= spans[at].from }
    }

    var from = span.from
    while from < span.until {
      invariant 0 <= next <= removed.size and are_in_order(kept) and span.from <= from <= span.until
      invariant every time: Int {
        is_in_any(kept, time)
          == ((is_in_any(spans[..at], time) or span.from <= time < from)
            and not is_in_any(removed, time))
      }

      invariant every done in kept { done.until < from or done.until == from == span.until }
      invariant every passed in removed[..next] { passed.until <= from }

      if next == removed.size or span.until <= removed[next].from {
        kept.push(Span { from, until: span.until })
        from = span.until
      } else if removed[next].until <= from {
        next += 1
      } else {
        if between(from, removed[next].from) is some(before) { kept.push(before) }
        from = min(removed[next].until, span.until)
      }
    }
  }

  kept
}

pub fn total_seconds(spans: [Span]) -> Int {
  claim result == spans.sum(span => span.until - span.from)
  claim result >= 0 and (result == 0) == spans.is_empty()

  spans.sum(span => span.seconds())
}

// Spans that are in order don't overlap, so adding up their lengths counts each second once.
pub proof fn lengths_count_seconds(spans: [Span], from: Int, until: Int) {
  require are_in_order(spans) and from <= until
  require every span in spans { from <= span.from and span.until <= until }
  claim spans.sum(span => span.until - span.from)
    == range_list(from, until).count(time => is_in_any(spans, time))
  decreases spans.size

  if spans.last() is some(last) {
    spec earlier = spans[..spans.size - 1]
    lengths_count_seconds(earlier, from, last.from)
    prove range_list(last.from, last.until).count(time => is_in_any(spans, time))
      == last.until - last.from
    prove range_list(last.until, until).count(time => is_in_any(spans, time)) == 0
  }
}

pub proof fn ends_are_within(spans: [Span], period: Span) {
  require are_within(spans, period)
  claim every span in spans { period.from <= span.from and span.until <= period.until }

  prove every span in spans {
    is_in_any(spans, span.from) and is_in_any(spans, span.until - 1)
  }
}
