// Ranges of dates, and the real time that they take on a local clock.
import time { Date }
import zone { Zone }
import ./sites { Site }
import ./spans { Instant, Span }

// Both are included.
pub data Dates { from: Date, through: Date } where from <= through, "`through` is before `from`"

pub fn one_day(date: Date) -> Dates { Dates { from: date, through: date } }

pub spec fn is_among(ranges: [Dates], date: Date) -> Bool {
  any range in ranges {
    range.from.day_number() <= date.day_number() <= range.through.day_number()
  }
}

// Any dates, as ranges that are in order and don't overlap, so that they're quick to search.
// `given` has the ranges that it was made from, for claims to go by.
pub type DateSet { pub readonly ranges: List<Dates>, pub readonly given: ProofOnly<List<Dates>> }
  claim are_in_order(@ranges)
  claim every date: Date { is_among(@ranges, date) == is_among(@given, date) }

spec fn are_in_order(ranges: [Dates]) -> Bool {
  every i in 0..ranges.size {
    every j in 0..i { ranges[j].through.day_number() < ranges[i].from.day_number() }
  }
}

pub fn DateSet.new(ranges: [Dates]) -> DateSet {
  claim result.given == ranges

  ordered = ranges.sorted_by(dates => dates.from.day_number())
  var joined = List<Dates>()
  for at, dates in ordered {
    invariant every date: Date { is_among(joined, date) == is_among(ordered[..at], date) }
    invariant are_in_order(joined)
    invariant if joined.last() is some(last) {
      at > 0 and last.from.day_number() <= ordered[at - 1].from.day_number()
    }

    if joined.last() is some(last) and dates.from <= last.through {
      if last.through < dates.through {
        joined[joined.size - 1] = Dates { from: last.from, through: dates.through }
      }
    } else {
      joined.push(dates)
    }
  }

  DateSet { ranges: joined, given: proof_only(ranges) }
}

// The ranges that have any of these dates.
pub fn DateSet.ranges_with(self, dates: Dates) -> [Dates] {
  claim every range: Dates {
    result.has(range)
      == (@ranges.has(range) and range.from <= dates.through and dates.from <= range.through)
  }

  claim every date: Date {
    if dates.from.day_number() <= date.day_number() <= dates.through.day_number() {
      is_among(result, date) == is_among(@ranges, date)
    }
  }

  rest = @ranges[@ranges.partition_point(range => range.through < dates.from)..]
  rest[..rest.partition_point(range => range.from <= dates.through)]
}

pub fn DateSet.has_any(self, dates: Dates) -> Bool {
  claim result == any date: Date {
    dates.from <= date <= dates.through and is_among(@given, date)
  }

  not @ranges_with(dates).is_empty()
}

pub fn DateSet.has(self, date: Date) -> Bool {
  claim result == is_among(@given, date)

  @has_any(one_day(date))
}

// The first second of a date on this clock, and the first one after it.
pub spec fn date_begins(date: Date, clock: Zone) -> Int { clock.start_of_day(date).seconds() }

pub spec fn date_ends(date: Date, clock: Zone) -> Int {
  if date.plus_days(1) is some(next) {
    date_begins(next, clock)
  } else {
    date_begins(date, clock) + 86_400
  }
}

// The time from the start of the first date to the end of the last. Returns none if there is none,
// as for a date that the zone skipped.
pub fn whole_days(dates: Dates, clock: Zone) -> Span? {
  claim match result {
    some(days) =>
      days.from == date_begins(dates.from, clock) and days.until == date_ends(dates.through, clock)
    none => date_ends(dates.through, clock) <= date_begins(dates.from, clock)
  }

  // An approval never outlasts its last date, and never misses the start of its first.
  claim if result is some(days) and 0 < dates.from.year < 9998 and 0 < dates.through.year < 9998 {
    every at: Moment {
      (if at.seconds() < days.until { not clock.to_local(at).date.is_after(dates.through) })
        and (if at.seconds() < days.from { clock.to_local(at).date.is_before(dates.from) })
    }
  }

  spans.between(clock.start_of_day(dates.from).seconds(), end_of_day(dates.through, clock))
}

fn end_of_day(date: Date, clock: Zone) -> Instant {
  next = date.plus_days(1) else return (clock.start_of_day(date) + 24h).seconds()
  clock.start_of_day(next).seconds()
}

// The time for which an approval with these dates holds. It's none if the site skipped them all.
pub fn Dates.valid_at(self, site: Site) -> Span? { whole_days(self, site.clock) }
