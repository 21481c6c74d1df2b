// Turns dates and times on a local clock into spans of real time.
import json { Json }
import time { Date, TimeOfDay }
import zone { LocalTime, Zone }
import ./spans { Instant, Span }

pub type Weekday = mon | tue | wed | thu | fri | sat | sun
pub type ClockTime = TimeOfDay where it.ms == 0, "can't have a fraction of a second"

// A shift that repeats. Its dates and weekdays are those on which it starts.
pub data Pattern {
  from: Date,
  through: Date,
  days: List<Weekday>? = none,
  except: List<Date> = [],
  start: ClockTime,
  end: ClockTime,
  ends_days_later: u32? = none,
}
  where from <= through, "`through` is before `from`",
    start < end or ends_days_later != 0, "`end` has to be after `start`"

pub Pattern is Json

// The time from the start of one date to the end of another. Returns none if there is none, as for
// a date that the zone skipped.
pub fn whole_days(from: Date, through: Date, clock: Zone) -> Span? {
  spans.between(clock.start_of_day(from).seconds(), end_of_day(through, clock))
}

fn end_of_day(date: Date, clock: Zone) -> Instant {
  next = date.plus_days(1) else return (clock.start_of_day(date) + 24h).seconds()
  clock.start_of_day(next).seconds()
}

const last_date = Date { year: 9999, month: 12, day: 31 }

// Lists the shifts that overlap `wanted`, and cuts them off at its end.
pub fn Pattern.shifts(self, clock: Zone, wanted: Span) -> List<Span> {
  nights: Int = @ends_days_later else if @start < @end { 0 } else { 1 }

  // A local date is never more than a day from the date in UTC.
  first = max(@from.day_number(), utc_day(wanted.from) - nights - 1)
  last = min(@through.day_number(), utc_day(wanted.until) + 1)
  var shifts = List<Span>()
  for day in first..=last {
    date = Date.from_day_number(day)
    if not @starts_on(date) { continue }
    from = instants_of(LocalTime { date, time: @start }, clock).latest
    until = match date.plus_days(nights) {
      some(end_date) => instants_of(LocalTime { date: end_date, time: @end }, clock).earliest
      none => end_of_day(last_date, clock)
    }

    if until > wanted.from and spans.between(from, min(until, wanted.until)) is some(shift) {
      shifts.push(shift)
    }
  }

  shifts
}

fn Pattern.starts_on(self, date: Date) -> Bool {
  (@days?.has(Weekday.all[date.weekday() - 1]) else true) and not @except.has(date)
}

fn utc_day(instant: Instant) -> Int { instant.floor_div(spans.day) }

data Instants { earliest: Instant, latest: Instant }

// When the clocks go back, a time comes twice, and a shift takes whichever makes it shorter. A time
// that the clocks skip comes at the moment that they jump.
fn instants_of(local: LocalTime, clock: Zone) -> Instants {
  (earliest, latest) = match clock.to_moment(local) {
    :unique(moment) => (moment, moment)
    :ambiguous(earlier, later) => (earlier, later)
    :skipped(before, _) => {
      jump = clock.next_change(before) else panic("a skipped time has a jump")
      (jump, jump)
    }
  }

  Instants { earliest: earliest.seconds(), latest: latest.seconds() }
}
