// Turns a pattern of shifts on a local clock into spans of real time. rota_slips.stet searches a
// pattern for the slips that a plan is refused for.
import json { Json }
import time { Date, TimeOfDay }
import zone { LocalTime, Zone }
import ./calendar { Dates, is_among }
import ./spans { Instant, Span }

part rota_meaning, rota_slips, proofs/rota

pub type Weekday = mon | tue | wed | thu | fri | sat | sun
pub type ClockTime = TimeOfDay where it.ms == 0, "can't have a fraction of a second"

// A shift that repeats. Its dates and weekdays are those on which it starts.
pub data Pattern {
  from: Date,
  through: Date,
  days: List<Weekday>? = none,
  except: List<Date> = [],
  start: ClockTime,
  end: ClockTime,
  ends_days_later: u32? = none,
}
  where from <= through, "`through` is before `from`",
    start < end or ends_days_later != 0, "`end` has to be after `start`"

pub Pattern is Json

pub fn Pattern.dates(self) -> Dates { Dates { from: @from, through: @through } }

const last_second = LocalTime {
  date: Date { year: 9999, month: 12, day: 31 },
  time: TimeOfDay { hour: 23, minute: 59, second: 59, ms: 0 },
}

// No real clock is a day from UTC, but a Zone's may be just over a week from it.
pub const max_offset_days = 8

// Lists the shifts that overlap `wanted`, and cuts them off at its end.
pub fn Pattern.shifts(self, leave: [Dates], clock: Zone, wanted: Span) -> List<Span> {
  // No shift is made up, and none is lost.
  claim every shift in result {
    any date: Date {
      any whole: Span {
        @has_shift(leave, date, whole, clock) and is_cut(shift, whole, wanted)
      }
    }
  }

  claim every date: Date {
    every whole: Span {
      if @has_shift(leave, date, whole, clock) and whole.overlaps(wanted) {
        any shift in result { is_cut(shift, whole, wanted) }
      }
    }
  }

  first = max(@from.day_number(), utc_day(wanted.from) - @nights() - max_offset_days)
  last = min(@through.day_number(), utc_day(wanted.until) + max_offset_days)
  prove every date: Date {
    every whole: Span {
      if @has_shift(leave, date, whole, clock) and whole.overlaps(wanted) {
        first <= date.day_number() <= last
      }
    }
  } by {
    shift_is_near_its_date(self, leave, date, whole, clock)
  }

  var shifts = List<Span>()
  for day in first..last + 1 {
    invariant every date: Date {
      every whole: Span {
        if first <= date.day_number() < day
            and @has_shift(leave, date, whole, clock)
            and whole.overlaps(wanted) {
          any shift in shifts { is_cut(shift, whole, wanted) }
        }
      }
    }

    whole = @shift_on(leave, Date.from_day_number(day), clock) else continue
    if whole.overlaps(wanted) {
      shifts.push(Span { from: whole.from, until: min(whole.until, wanted.until) })
    }
  }

  shifts
}

fn Pattern.nights(self) -> Int {
  @ends_days_later else if @start < @end { 0 } else { 1 }
}

fn Pattern.shift_on(self, leave: [Dates], date: Date, clock: Zone) -> Span? {
  proved require @from.day_number() <= date.day_number() <= @through.day_number()
  claim every shift: Span { @has_shift(leave, date, shift, clock) == (result == shift) }

  if not @has_weekday_of(date) or @except.has(date) { return none }
  if leave.any(dates => dates.from <= date <= dates.through) { return none }
  from = instants_of(LocalTime { date, time: @start }, clock).latest
  until = match date.plus_days(@nights()) {
    some(end_date) => instants_of(LocalTime { date: end_date, time: @end }, clock).earliest
    none => instants_of(last_second, clock).earliest + 1
  }

  spans.between(from, until)
}

fn Pattern.has_weekday_of(self, date: Date) -> Bool {
  @days?.has(Weekday.all[date.weekday() - 1]) else true
}

// The dates in `except` and the leave, in order of their beginnings.
fn Pattern.time_off(self, leave: [Dates]) -> List<Dates> {
  claim every date: Date { is_among(result, date) == @excepts(leave, date) }
  claim every i in 0..result.size {
    every j in 0..i { result[j].from.day_number() <= result[i].from.day_number() }
  }

  single_days = @except.map(date => Dates { from: date, through: date })
  (single_days + leave).sorted_by(dates => dates.from.day_number())
}

fn utc_day(instant: Instant) -> Int { instant.floor_div(spans.day) }

data Instants { earliest: Instant, latest: Instant }

// When the clocks go back, a time comes twice, and a shift takes whichever makes it shorter. A time
// that the clocks skip comes at the moment that they jump.
fn instants_of(local: LocalTime, clock: Zone) -> Instants {
  claim result.earliest == comes_at(local, :first, clock)
  claim result.latest == comes_at(local, :last, clock)

  (earliest, latest) = match clock.to_moment(local) {
    :unique(moment) => (moment, moment)
    :ambiguous(earlier, later) => (earlier, later)
    :skipped(before, after) => {
      jump = clock.next_change(before) else panic("a skipped time has a jump")
      if jump > after { panic("the jump is no later than the skipped time") }
      (jump, jump)
    }
  }

  Instants { earliest: earliest.seconds(), latest: latest.seconds() }
}
