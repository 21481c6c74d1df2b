part of coverage

spec fn has_cover(pieces: [Piece], arrival: Instant, cover: Cover) -> Bool {
  any piece in pieces { piece.arrivals.has(arrival) and piece.verdict.cover == cover }
}

spec fn Stretch.follows(self, pieces: [Piece]) -> Bool {
  every arrival: Instant {
    if @arrivals.has(arrival) { has_cover(pieces, arrival, @cover) }
  }
}

// The windows offer just the readings that the rule allows, so a verdict that's right for them is
// right for the readers.
proof fn windows_stand_for_readers(
  verdict: Verdict,
  windows: [Window],
  readers: [Reader],
  scan: Scan,
  arrival: Instant,
) {
  require verdict.is_right(windows, scan.timing, arrival)
  require every window in windows {
    window.reader < readers.size and readers[window.reader].allows(window, scan)
  }

  require every id in 0..readers.size {
    every start: Int {
      if readers[id].may_read(scan, arrival, start) {
        roster.offers(windows, id, scan, arrival, start)
      }
    }
  }

  claim names_first(verdict.first, readers, scan, arrival)
  claim counts_readers(verdict.cover, readers, scan, arrival)

  // Both ways of counting find the same people in time.
  prove every id: Size {
    meets_target(readers, id, scan, arrival)
      == verdicts.has_timely_window(id, windows, scan.timing, arrival)
  }
}

proof fn gaps_are_uncovered_stretches(
  stretches: [Stretch],
  readers: [Reader],
  scan: Scan,
  period: Span,
) {
  require divides(stretches, period.from, period.until)
  require every stretch in stretches {
    every arrival: Instant {
      if stretch.arrivals.has(arrival) { counts_readers(stretch.cover, readers, scan, arrival) }
    }
  }

  claim has_gap(readers, scan, period) == any stretch in stretches { stretch.cover is :uncovered }

  prove every stretch in stretches {
    stretch.arrivals.has(stretch.arrivals.from) and period.has(stretch.arrivals.from)
  }
}
