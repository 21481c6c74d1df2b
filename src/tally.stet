// Follows one scan's cover as readers are approved, without analyzing everyone again.
import ./coverage { Stretch, Totals }
import ./roster { Reader, Scan }
import ./spans { Span }
import ./verdicts { Cover }

// Each list of spans is a set of arrivals in the period.
pub type Tally {
  pub readonly scan: Scan,
  pub readonly period: Span,
  in_time: List<Span>,       // At least one person could meet the target.
  covered: List<Span>,       // At least two could.
  missed: List<List<Span>>,  // What each reader misses only for want of an approval.
}

pub fn Tally.new(readers: [Reader], scan: Scan, period: Span) -> Tally {
  stretches = coverage.analyze(readers, scan, period).stretches
  Tally {
    scan,
    period,
    in_time: arrivals_where(stretches, cover => cover is not :uncovered),
    covered: arrivals_where(stretches, cover => cover is :covered),
    missed: readers.map(reader => missed_arrivals(reader, scan, period)),
  }
}

fn arrivals_where(stretches: [Stretch], is_wanted: fn(Cover) -> Bool) -> List<Span> {
  spans.union(
    stretches.filter(stretch => is_wanted(stretch.cover)).map(stretch => stretch.arrivals)
  )
}

fn missed_arrivals(reader: Reader, scan: Scan, period: Span) -> List<Span> {
  possible = reader.with_approval(scan.site, spans.all_time).timely_arrivals(scan, period)
  spans.difference(possible, reader.timely_arrivals(scan, period))
}

// The arrivals whose cover would improve if this reader were approved at all times.
pub fn Tally.gain(self, reader: Size) -> List<Span> { spans.difference(@missed[reader], @covered) }

// The part of that gain that's now uncovered.
pub fn Tally.gaps_closed(self, reader: Size) -> List<Span> {
  spans.difference(@missed[reader], @in_time)
}

// From now on, counts the reader as approved at all times.
pub fn Tally.approve(edit self, reader: Size) {
  seconded = spans.difference(@missed[reader], @gaps_closed(reader))
  @covered = spans.union(@covered + seconded)
  @in_time = spans.union(@in_time + replace(edit @missed[reader], []))
}

pub fn Tally.totals(self) -> Totals {
  in_time = spans.total_seconds(@in_time)
  covered = spans.total_seconds(@covered)
  Totals { covered, fragile: in_time - covered, uncovered: @period.seconds() - in_time }
}
