// Gives every arrival in a period its verdict, without visiting each second.
import ./spans { Instant, Span }
import ./verdicts { Timing, Verdict, Window }

// Arrivals that all have the same verdict.
pub data Piece { arrivals: Span, verdict: Verdict }

pub spec fn Piece.is_right(self, windows: [Window], timing: Timing) -> Bool {
  every arrival: Instant {
    if @arrivals.has(arrival) { @verdict.is_right(windows, timing, arrival) }
  }
}

// Whether the pieces follow one another from `from` to `until`, with no gap or overlap.
pub spec fn fills(pieces: [Piece], from: Int, until: Int) -> Bool {
  if pieces.is_empty() { return from == until }
  pieces[0].arrivals.from == from
    and pieces[pieces.size - 1].arrivals.until == until
    and every i in 1..pieces.size { pieces[i - 1].arrivals.until == pieces[i].arrivals.from }
}

// Maps each half of the windows and lays one map over the other, so n windows take about n log n
// steps, however they overlap. The window that's listed first wins a full tie.
pub fn map_arrivals(windows: [Window], timing: Timing, period: Span) -> List<Piece> {
  claim fills(result, period.from, period.until)
  claim every piece in result { piece.is_right(windows, timing) }

  if windows.is_empty() {
    return [Piece { arrivals: period, verdict: verdicts.nobody }]
  }

  if windows is [only] { return map_one_window(only, timing, period) }

  middle = windows.size / 2
  lefts = map_arrivals(windows[..middle], timing, period)
  rights = map_arrivals(windows[middle..], timing, period)
  var pieces = List<Piece>(), from = period.from, left_at = 0, right_at = 0
  while from < period.until {
    invariant period.from <= from <= period.until and fills(pieces, period.from, from)

    // Each half's current piece is the one that holds `from`.
    invariant if from < period.until {
      0 <= left_at < lefts.size
        and lefts[left_at].arrivals.has(from)
        and 0 <= right_at < rights.size
        and rights[right_at].arrivals.has(from)
    }

    left = lefts[left_at]
    right = rights[right_at]
    next = overlay(left, right, from)
    prove every arrival: Instant {
      if next.arrivals.has(arrival) { next.verdict.is_right(windows, timing, arrival) }
    } by {
      verdicts.plus_is_right(left.verdict, right.verdict, windows, middle, timing, arrival)
    }

    add_piece(edit pieces, next)
    from = next.arrivals.until
    if from == left.arrivals.until { left_at += 1 }
    if from == right.arrivals.until { right_at += 1 }
  }

  pieces
}

fn map_one_window(window: Window, timing: Timing, period: Span) -> List<Piece> {
  claim fills(result, period.from, period.until)
  claim every piece in result { piece.is_right([window], timing) }

  first_in_time = window.hours.from + timing.reading - timing.target
  last_that_fits = window.hours.until - timing.reading - window.role.delay()
  var pieces = List<Piece>(), from = period.from
  while from < period.until {
    arrivals = up_to_change(Span { from, until: period.until }, [first_in_time, last_that_fits + 1])
    verdict = window.verdict(timing, from)

    pieces.push(Piece { arrivals, verdict })
    from = arrivals.until
  }

  pieces
}

// Combines two pieces at `from`, for as long as the combined verdict is sure to stay the same.
fn overlay(left: Piece, right: Piece, from: Instant) -> Piece {
  require left.arrivals.has(from) and right.arrivals.has(from)
  claim result.arrivals.from == from
  claim result.arrivals.until <= min(left.arrivals.until, right.arrivals.until)
  claim every arrival: Instant {
    if result.arrivals.has(arrival) { result.verdict == left.verdict.plus(right.verdict, arrival) }
  }

  var arrivals = Span { from, until: min(left.arrivals.until, right.arrivals.until) }
  if left.verdict.first is some(one) and right.verdict.first is some(another) {
    // The lead can only change where one reader would be ready just as the other's window opens.
    one_ties = another.hours.from - one.role.delay()
    another_ties = one.hours.from - another.role.delay()
    arrivals = up_to_change(arrivals, [one_ties, one_ties + 1, another_ties, another_ties + 1])
  }

  Piece { arrivals, verdict: left.verdict.plus(right.verdict, from) }
}

// Cuts the span short at the first of the changes that falls inside it.
fn up_to_change(span: Span, changes: [Int]) -> Span {
  claim result.from == span.from and result.until <= span.until
  claim every change in changes { change <= result.from or change >= result.until }

  var until = span.until
  for change in changes {
    if span.from < change < until { until = change }
  }

  Span { from: span.from, until }
}

fn add_piece(edit pieces: List<Piece>, next: Piece) {
  if pieces.last() is some(last) and last.verdict == next.verdict {
    pieces[pieces.size - 1].arrivals = Span { from: last.arrivals.from, until: next.arrivals.until }
  } else {
    pieces.push(next)
  }
}
