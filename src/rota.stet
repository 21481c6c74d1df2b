// Turns a pattern of shifts on a local clock into spans of real time. rota_slips.stet searches a
// pattern for the slips that a plan is refused for.
import json { Json }
import time { Date, TimeOfDay }
import zone { LocalTime, Zone }
import ./calendar { DateSet, Dates, is_among }
import ./spans { Instant, Span }

part rota_meaning, rota_slips, proofs/rota

pub type Weekday = mon | tue | wed | thu | fri | sat | sun
pub type ClockTime = TimeOfDay where it.ms == 0, "can't have a fraction of a second"

// A shift that repeats. Its dates and weekdays are those on which it starts.
pub data Pattern {
  from: Date,
  through: Date,
  days: List<Weekday>? = none,
  except: List<Date> = [],
  start: ClockTime,
  end: ClockTime,
  ends_days_later: u32? = none,
}
  where from <= through, "`through` is before `from`",
    start < end or ends_days_later != 0, "`end` has to be after `start`"

pub Pattern is Json

pub fn Pattern.dates(self) -> Dates { Dates { from: @from, through: @through } }

fn Pattern.nights(self) -> Int {
  @ends_days_later else if @start < @end { 0 } else { 1 }
}

fn Pattern.has_weekday_of(self, date: Date) -> Bool {
  @days?.has(Weekday.all[date.weekday() - 1]) else true
}

// The dates on which any of its shifts could be under way.
fn Pattern.extent(self) -> Dates {
  Dates { from: @from, through: @through.plus_days(@nights()) else last_second.date }
}

// A pattern as one reader works it. `time_off` has both its `except` dates and that reader's leave.
pub type Rota {
  pub readonly pattern: read Pattern,
  time_off: DateSet,
  pub readonly leave: ProofOnly<List<Dates>>,  // Claims go by the leave as it was written.
}
  claim every date: Date {
    if @pattern.could_reach(date) {
      is_among(@time_off.ranges, date) == @pattern.excepts(@leave, date)
    }
  }

pub fn Rota.new(pattern: Pattern, leave: DateSet) -> Rota {
  from pattern
  claim identical(result.pattern, pattern) and result.leave == leave.given

  // A plan may give every shift its own pattern, and those needn't each sort all the time off.
  extent = pattern.extent()
  excepted = pattern.except.filter(date => extent.from <= date <= extent.through)
  days_off = excepted.map(date => calendar.one_day(date))
  away = leave.ranges_with(extent)
  prove every date: Date {
    if pattern.could_reach(date) {
      extent.from.day_number() <= date.day_number() <= extent.through.day_number()
    }
  }

  prove every date: Date { is_among(days_off, date) == excepted.has(date) }
  prove every date: Date {
    if pattern.could_reach(date) { is_among(away, date) == is_among(leave.given, date) }
  }

  time_off = DateSet(away + days_off)
  Rota { pattern, time_off, leave: leave.given }
}

const last_second = LocalTime {
  date: Date { year: 9999, month: 12, day: 31 },
  time: TimeOfDay { hour: 23, minute: 59, second: 59, ms: 0 },
}

// No real clock is a day from UTC, but a Zone's may be just over a week from it.
pub const max_offset_days = 8

// Lists the shifts that overlap `wanted`, and cuts them off at its end.
pub fn Rota.shifts(self, clock: Zone, wanted: Span) -> List<Span> {
  // No shift is made up, and none is lost.
  claim every shift in result {
    any date: Date {
      any whole: Span {
        @pattern.has_shift(@leave, date, whole, clock) and is_cut(shift, whole, wanted)
      }
    }
  }

  claim every date: Date {
    every whole: Span {
      if @pattern.has_shift(@leave, date, whole, clock) and whole.overlaps(wanted) {
        any shift in result { is_cut(shift, whole, wanted) }
      }
    }
  }

  first =
    max(@pattern.from.day_number(), utc_day(wanted.from) - @pattern.nights() - max_offset_days)
  last = min(@pattern.through.day_number(), utc_day(wanted.until) + max_offset_days)
  prove every date: Date {
    every whole: Span {
      if @pattern.has_shift(@leave, date, whole, clock) and whole.overlaps(wanted) {
        first <= date.day_number() <= last
      }
    }
  } by {
    shift_is_near_its_date(@pattern, @leave, date, whole, clock)
  }

  var shifts = List<Span>()
  for day in first..last + 1 {
    invariant every date: Date {
      every whole: Span {
        if first <= date.day_number() < day
            and @pattern.has_shift(@leave, date, whole, clock)
            and whole.overlaps(wanted) {
          any shift in shifts { is_cut(shift, whole, wanted) }
        }
      }
    }

    whole = @shift_on(Date.from_day_number(day), clock) else continue
    if whole.overlaps(wanted) {
      shifts.push(Span { from: whole.from, until: min(whole.until, wanted.until) })
    }
  }

  shifts
}

fn Rota.shift_on(self, date: Date, clock: Zone) -> Span? {
  proved require @pattern.from.day_number() <= date.day_number() <= @pattern.through.day_number()
  claim every shift: Span {
    @pattern.has_shift(@leave, date, shift, clock) == (result == shift)
  }

  if not @pattern.has_weekday_of(date) or @time_off.has(date) { return none }
  from = instants_of(LocalTime { date, time: @pattern.start }, clock).latest
  until = match date.plus_days(@pattern.nights()) {
    some(end_date) => instants_of(LocalTime { date: end_date, time: @pattern.end }, clock).earliest
    none => instants_of(last_second, clock).earliest + 1
  }

  spans.between(from, until)
}

fn utc_day(instant: Instant) -> Int { instant.floor_div(spans.day) }

data Instants { earliest: Instant, latest: Instant }

// When the clocks go back, a time comes twice, and a shift takes whichever makes it shorter. A time
// that the clocks skip comes at the moment that they jump.
fn instants_of(local: LocalTime, clock: Zone) -> Instants {
  claim result.earliest == comes_at(local, :first, clock)
  claim result.latest == comes_at(local, :last, clock)

  (earliest, latest) = match clock.to_moment(local) {
    :unique(moment) => (moment, moment)
    :ambiguous(earlier, later) => (earlier, later)
    :skipped(before, after) => {
      jump = clock.next_change(before) else panic("a skipped time has a jump")
      if jump > after { panic("the jump is no later than the skipped time") }
      (jump, jump)
    }
  }

  Instants { earliest: earliest.seconds(), latest: latest.seconds() }
}
