part of tally

proof fn approval_is_followed(
  before: Tally,
  after: Tally,
  readers: [Reader],
  id: Size,
  approved: Reader,
) {
  require before.describes(readers) and id < readers.size
  require brings_gain(approved, readers, id, before.scan, before.period)
  require after.scan == before.scan and after.period == before.period
  require after.missed == before.missed.with_item_at(id, [])
  require every time: Int {
    is_in_any(after.in_time, time)
        == (is_in_any(before.in_time, time) or is_in_any(before.missed[id], time))
      and is_in_any(after.covered, time)
        == (is_in_any(before.covered, time)
          or is_in_any(before.missed[id], time) and is_in_any(before.in_time, time))
  }

  claim after.describes(readers.with_item_at(id, approved))
}

proof fn lengths_give_totals(tally: Tally, readers: [Reader]) {
  require tally.describes(readers)
  claim seconds_at(2, readers, tally.scan, tally.period)
    == tally.covered.sum(span => span.until - span.from)
  claim seconds_at(1, readers, tally.scan, tally.period)
      + seconds_at(2, readers, tally.scan, tally.period)
    == tally.in_time.sum(span => span.until - span.from)
  claim seconds_at(0, readers, tally.scan, tally.period)
      + tally.in_time.sum(span => span.until - span.from)
    == tally.period.until - tally.period.from

  spans.ends_are_within(tally.in_time, tally.period)
  spans.ends_are_within(tally.covered, tally.period)
  spans.lengths_count_seconds(tally.in_time, tally.period.from, tally.period.until)
  spans.lengths_count_seconds(tally.covered, tally.period.from, tally.period.until)
  prove every arrival in tally.period.from..tally.period.until {
    tally.describes_at(readers, arrival)
  }

  spec arrivals = range_list(tally.period.from, tally.period.until)
  prove arrivals.count(time => is_in_any(tally.in_time, time))
    == arrivals.count(time => depth(readers, tally.scan, time) >= 1)
  depths_add_up(arrivals, readers, tally.scan)
}

proof fn depths_add_up(arrivals: [Int], readers: [Reader], scan: Scan) {
  claim arrivals.count(time => depth(readers, scan, time) >= 1)
    == arrivals.count(time => depth(readers, scan, time) == 1)
      + arrivals.count(time => depth(readers, scan, time) == 2)
  claim arrivals.count(time => depth(readers, scan, time) >= 1)
      + arrivals.count(time => depth(readers, scan, time) == 0)
    == arrivals.size
}

pub proof fn gain_is_help(tally: Tally, readers: [Reader], id: Size) {
  require tally.describes(readers)
  claim tally.has_gain(id) == any arrival: Instant {
    tally.period.has(arrival) and would_help(readers, id, tally.scan, arrival)
  }
}
