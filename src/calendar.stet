// Ranges of dates, and the real time that they take on a local clock.
import time { Date }
import zone { Zone }
import ./sites { Site }
import ./spans { Instant, Span }

// Both are included.
pub data Dates { from: Date, through: Date } where from <= through, "`through` is before `from`"

pub spec fn is_among(ranges: [Dates], date: Date) -> Bool {
  any range in ranges {
    range.from.day_number() <= date.day_number() <= range.through.day_number()
  }
}

// The first second of a date on this clock, and the first one after it.
pub spec fn date_begins(date: Date, clock: Zone) -> Int { clock.start_of_day(date).seconds() }

pub spec fn date_ends(date: Date, clock: Zone) -> Int {
  if date.plus_days(1) is some(next) {
    date_begins(next, clock)
  } else {
    date_begins(date, clock) + 86_400
  }
}

// The time from the start of the first date to the end of the last. Returns none if there is none,
// as for a date that the zone skipped.
pub fn whole_days(dates: Dates, clock: Zone) -> Span? {
  claim match result {
    some(days) =>
      days.from == date_begins(dates.from, clock) and days.until == date_ends(dates.through, clock)
    none => date_ends(dates.through, clock) <= date_begins(dates.from, clock)
  }

  // An approval never outlasts its last date, and never misses the start of its first.
  claim if result is some(days) and 0 < dates.from.year < 9998 and 0 < dates.through.year < 9998 {
    every at: Moment {
      (if at.seconds() < days.until { not clock.to_local(at).date.is_after(dates.through) })
        and (if at.seconds() < days.from { clock.to_local(at).date.is_before(dates.from) })
    }
  }

  spans.between(clock.start_of_day(dates.from).seconds(), end_of_day(dates.through, clock))
}

fn end_of_day(date: Date, clock: Zone) -> Instant {
  next = date.plus_days(1) else return (clock.start_of_day(date) + 24h).seconds()
  clock.start_of_day(next).seconds()
}

// The time for which an approval with these dates holds. It's none if the site skipped them all.
pub fn Dates.valid_at(self, site: Site) -> Span? { whole_days(self, site.clock) }
