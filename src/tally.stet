// Follows one scan's cover as readers are approved, without analyzing everyone again.
import ./coverage { Stretch, Totals, depth, seconds_at }
import ./roster { Reader, Scan }
import ./spans { Instant, Span, are_in_order, are_within, is_in_any }
import ./verdicts { Cover }

part proofs/tally

// Each list of spans is a set of arrivals in the period.
pub type Tally {
  pub readonly scan: Scan,
  pub readonly period: Span,
  in_time: List<Span>,       // At least one person could meet the target.
  covered: List<Span>,       // At least two could.
  missed: List<List<Span>>,  // What each reader misses only for want of an approval.
}
  claim are_in_order(@in_time) and are_within(@in_time, @period)
  claim are_in_order(@covered) and are_within(@covered, @period)
  claim every arrivals in @missed { are_in_order(arrivals) and are_within(arrivals, @period) }

// Whether approving this reader at all times would improve the arrival's cover.
pub spec fn would_help(readers: [Reader], id: Int, scan: Scan, arrival: Int) -> Bool {
  0 <= id < readers.size
    and depth(readers, scan, arrival) < 2
    and readers[id].would_meet(spans.all_time, scan, arrival)
    and not readers[id].meets(scan, arrival)
}

pub spec fn Tally.describes(self, readers: [Reader]) -> Bool {
  opaque
  @missed.size == readers.size and every arrival: Instant {
    if @period.has(arrival) { @describes_at(readers, arrival) }
  }
}

spec fn Tally.describes_at(self, readers: [Reader], arrival: Int) -> Bool {
  is_in_any(@in_time, arrival) == (depth(readers, @scan, arrival) >= 1)
    and is_in_any(@covered, arrival) == (depth(readers, @scan, arrival) == 2)
    and every id in 0..@missed.size {
      would_help(readers, id, @scan, arrival)
        == (is_in_any(@missed[id], arrival) and not is_in_any(@covered, arrival))
    }
}

// Whether `approved` is the reader at `id` with further approvals that bring their whole gain.
pub spec fn brings_gain(
  approved: Reader,
  readers: [Reader],
  id: Size,
  scan: Scan,
  period: Span,
) -> Bool {
  opaque
  id < readers.size and every arrival: Instant {
    approved.would_meet(spans.all_time, scan, arrival)
        == readers[id].would_meet(spans.all_time, scan, arrival)
      and (if approved.meets(scan, arrival) { approved.would_meet(spans.all_time, scan, arrival) })
      and if readers[id].meets(scan, arrival)
          or period.has(arrival) and would_help(readers, id, scan, arrival) {
            approved.meets(scan, arrival)
          }
  }
}

pub fn Tally.new(readers: [Reader], scan: Scan, period: Span) -> Tally {
  claim result.scan == scan and result.period == period and result.describes(readers)

  stretches = coverage.analyze(readers, scan, period).stretches
  Tally {
    scan,
    period,
    in_time: arrivals_where(stretches, cover => cover is not :uncovered),
    covered: arrivals_where(stretches, cover => cover is :covered),
    missed: readers.map(reader => missed_arrivals(reader, scan, period)),
  }
}

fn arrivals_where(stretches: [Stretch], is_wanted: fn(Cover) -> Bool) -> List<Span> {
  spans.union(
    stretches.filter(stretch => is_wanted(stretch.cover)).map(stretch => stretch.arrivals)
  )
}

fn missed_arrivals(reader: Reader, scan: Scan, period: Span) -> List<Span> {
  claim are_in_order(result) and are_within(result, period)
  claim every arrival: Instant {
    is_in_any(result, arrival)
      == (period.has(arrival)
        and reader.would_meet(spans.all_time, scan, arrival)
        and not reader.meets(scan, arrival))
  }

  possible = reader.with_approval(scan.site, spans.all_time).timely_arrivals(scan, period)
  spans.difference(possible, reader.timely_arrivals(scan, period))
}

pub spec fn Tally.has_gain(self, reader: Size) -> Bool {
  opaque
  reader < @missed.size and any arrival: Instant {
    is_in_any(@missed[reader], arrival) and not is_in_any(@covered, arrival)
  }
}

// The arrivals whose cover would improve if this reader were approved at all times.
pub fn Tally.gain(self, reader: Size) -> List<Span> {
  claim are_in_order(result) and are_within(result, @period)
  claim result.is_empty() != @has_gain(reader)
  claim every readers: List<Reader> {
    if @describes(readers) {
      every arrival: Instant {
        is_in_any(result, arrival)
          == (@period.has(arrival) and would_help(readers, reader, @scan, arrival))
      }
    }
  }

  spans.difference(@missed[reader], @covered)
}

// The part of that gain that's now uncovered.
pub fn Tally.gaps_closed(self, reader: Size) -> List<Span> {
  spans.difference(@missed[reader], @in_time)
}

// From now on, counts the reader as approved at all times.
pub fn Tally.approve(edit self, reader: Size) {
  claim @scan == old @scan and @period == old @period
  claim every readers: List<Reader> {
    every approved: Reader {
      if (old self).describes(readers) and brings_gain(approved, readers, reader, @scan, @period) {
        @describes(readers.with_item_at(reader, approved))
      }
    }
  } by {
    approval_is_followed(old self, self, readers, reader, approved)
  }

  seconded = spans.difference(@missed[reader], @gaps_closed(reader))
  @covered = spans.union(@covered + seconded)
  @in_time = spans.union(@in_time + replace(edit @missed[reader], []))
}

pub fn Tally.totals(self) -> Totals {
  claim every readers: List<Reader> {
    if @describes(readers) { result.are_for(readers, @scan, @period) }
  } by {
    lengths_give_totals(self, readers)
  }

  in_time = spans.total_seconds(@in_time)
  covered = spans.total_seconds(@covered)
  Totals { covered, fragile: in_time - covered, uncovered: @period.seconds() - in_time }
}
