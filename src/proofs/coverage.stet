part of coverage

spec fn has_cover(pieces: [Piece], arrival: Instant, cover: Cover) -> Bool {
  any piece in pieces { piece.arrivals.has(arrival) and piece.verdict.cover == cover }
}

spec fn Stretch.follows(self, pieces: [Piece]) -> Bool {
  every arrival: Instant {
    if @arrivals.has(arrival) { has_cover(pieces, arrival, @cover) }
  }
}

// The windows offer just the readings that the rule allows, so a verdict that's right for them is
// right for the readers.
proof fn windows_stand_for_readers(
  verdict: Verdict,
  windows: [Window],
  readers: [Reader],
  scan: Scan,
  arrival: Instant,
) {
  require verdict.is_right(windows, scan.timing, arrival)
  require every window in windows {
    window.reader < readers.size and readers[window.reader].allows(window, scan)
  }

  require every id in 0..readers.size {
    every start: Int {
      if readers[id].may_read(scan, arrival, start) {
        roster.offers(windows, id, scan, arrival, start)
      }
    }
  }

  claim names_first(verdict.first, readers, scan, arrival)
  claim counts_readers(verdict.cover, readers, scan, arrival)

  // Both ways of counting find the same people in time.
  prove every id: Size {
    meets_target(readers, id, scan, arrival)
      == verdicts.has_timely_window(id, windows, scan.timing, arrival)
  }
}

proof fn gaps_are_uncovered_stretches(
  stretches: [Stretch],
  readers: [Reader],
  scan: Scan,
  period: Span,
) {
  require divides(stretches, period.from, period.until)
  require every stretch in stretches {
    every arrival: Instant {
      if stretch.arrivals.has(arrival) { counts_readers(stretch.cover, readers, scan, arrival) }
    }
  }

  claim has_gap(readers, scan, period) == any stretch in stretches { stretch.cover is :uncovered }

  prove every stretch in stretches {
    stretch.arrivals.has(stretch.arrivals.from) and period.has(stretch.arrivals.from)
  }
}

proof fn cover_gives_depth(cover: Cover, readers: [Reader], scan: Scan, arrival: Instant) {
  require counts_readers(cover, readers, scan, arrival)
  claim depth(readers, scan, arrival) == level_of(cover)
}

proof fn stretches_give_depths(stretches: [Stretch], readers: [Reader], scan: Scan) {
  require every stretch in stretches {
    every arrival: Instant {
      if stretch.arrivals.has(arrival) { counts_readers(stretch.cover, readers, scan, arrival) }
    }
  }

  claim gives_depths(stretches, readers, scan)

  prove every stretch in stretches {
    every arrival in stretch.arrivals.from..stretch.arrivals.until {
      depth(readers, scan, arrival) == level_of(stretch.cover)
    }
  } by {
    cover_gives_depth(stretch.cover, readers, scan, arrival)
  }
}

spec fn holders(stretches: [Stretch], time: Int) -> Int {
  stretches.count(stretch => stretch.arrivals.from <= time < stretch.arrivals.until)
}

// A stretch's length is the number of seconds that it holds.
proof fn lengths_count_holders(stretches: [Stretch], period: Span) {
  require every stretch in stretches {
    period.from <= stretch.arrivals.from and stretch.arrivals.until <= period.until
  }

  claim seconds_in(stretches)
    == range_list(period.from, period.until).sum(time => holders(stretches, time))
  decreases stretches.size

  if stretches.last() is some(last) {
    spec earlier = stretches[..stretches.size - 1]
    lengths_count_holders(earlier, period)
    spans.lengths_count_seconds([last.arrivals], period.from, period.until)
    prove every time: Int {
      holders(stretches, time)
        == holders(earlier, time) + if spans.is_in_any([last.arrivals], time) { 1 } else { 0 }
    }
  }
}

proof fn stretches_count_seconds(
  stretches: [Stretch],
  level: Int,
  readers: [Reader],
  scan: Scan,
  period: Span,
) {
  require divides(stretches, period.from, period.until) and gives_depths(stretches, readers, scan)
  claim seconds_in(stretches.filter(stretch => level_of(stretch.cover) == level))
    == seconds_at(level, readers, scan, period)

  spec chosen = stretches.filter(stretch => level_of(stretch.cover) == level)
  prove every stretch in stretches {
    period.from <= stretch.arrivals.from and stretch.arrivals.until <= period.until
  } by {
    prove holders(stretches, stretch.arrivals.from) > 0
    prove holders(stretches, stretch.arrivals.until - 1) > 0
  }

  lengths_count_holders(chosen, period)
  prove every time in period.from..period.until {
    holders(chosen, time) == if depth(readers, scan, time) == level { 1 } else { 0 }
  } by {
    prove holders(stretches, time) == 1
  }
}

proof fn totals_count_seconds(stretches: [Stretch], readers: [Reader], scan: Scan, period: Span) {
  require divides(stretches, period.from, period.until) and gives_depths(stretches, readers, scan)
  claim every totals: Totals {
    if totals.adds_up(stretches) { totals.are_for(readers, scan, period) }
  }

  stretches_count_seconds(stretches, 0, readers, scan, period)
  stretches_count_seconds(stretches, 1, readers, scan, period)
  stretches_count_seconds(stretches, 2, readers, scan, period)
}

pub proof fn gap_has_seconds(readers: [Reader], scan: Scan, period: Span) {
  require readers.size <= 1 << 56  // So every position is a Size.
  claim seconds_at(0, readers, scan, period) >= 0
  claim (seconds_at(0, readers, scan, period) > 0) == has_gap(readers, scan, period)

  prove every arrival: Instant {
    (depth(readers, scan, arrival) == 0) == counts_readers(:uncovered, readers, scan, arrival)
  }

  prove every arrival: Instant {
    if period.has(arrival) and depth(readers, scan, arrival) == 0 {
      seconds_at(0, readers, scan, period) > 0
    }
  } by {
    prove range_list(period.from, period.until)[arrival - period.from] == arrival
  }
}

pub proof fn same_approvals_same_cover(one: [Reader], other: [Reader], scan: Scan, period: Span) {
  require one.size == other.size and every id in 0..one.size {
    one[id].works_like(other[id]) and every time: Int {
      one[id].is_approved(scan.site, time) == other[id].is_approved(scan.site, time)
    }
  }

  claim every arrival: Int { depth(one, scan, arrival) == depth(other, scan, arrival) }
  claim every level in 0..3 {
    seconds_at(level, one, scan, period) == seconds_at(level, other, scan, period)
  }

  prove every id in 0..one.size {
    every arrival: Int {
      one[id].meets(scan, arrival) == other[id].meets(scan, arrival)
    }
  }
}
