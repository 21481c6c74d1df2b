// Turns dates and times on a local clock into spans of real time.
import json { Json }
import time { Date, TimeOfDay }
import zone { LocalTime, Zone }
import ./calendar { Dates, is_among }
import ./spans { Instant, Span }

part proofs/rota

pub type Weekday = mon | tue | wed | thu | fri | sat | sun
pub type ClockTime = TimeOfDay where it.ms == 0, "can't have a fraction of a second"

// A shift that repeats. Its dates and weekdays are those on which it starts.
pub data Pattern {
  from: Date,
  through: Date,
  days: List<Weekday>? = none,
  except: List<Date> = [],
  start: ClockTime,
  end: ClockTime,
  ends_days_later: u32? = none,
}
  where from <= through, "`through` is before `from`",
    start < end or ends_days_later != 0, "`end` has to be after `start`"

pub Pattern is Json

pub fn Pattern.dates(self) -> Dates { Dates { from: @from, through: @through } }

const last_second = LocalTime {
  date: Date { year: 9999, month: 12, day: 31 },
  time: TimeOfDay { hour: 23, minute: 59, second: 59, ms: 0 },
}

pub type Showing = first | last

// The first or the last second at which the clock shows this time, or else when it jumps over it.
pub spec fn comes_at(local: LocalTime, showing: Showing, clock: Zone) -> Int {
  match clock.to_moment(local) {
    :unique(only) => only.seconds()
    :ambiguous(first, last) => if showing is :first { first.seconds() } else { last.seconds() }
    :skipped(before, after) =>
      min((clock.next_change(before) else after).seconds(), after.seconds())
  }
}

// Ties `comes_at` to what the clock shows. The zone library promises that for the years 1 to 9998.
pub proof fn comes_when_shown(local: LocalTime, clock: Zone, shown: Moment, showing: Showing) {
  require 0 < local.date.year < 9999 and clock.shows(shown, local)
  claim comes_at(local, :first, clock) <= shown.seconds() <= comes_at(local, :last, clock)
  claim any at: Moment {
    clock.shows(at, local) and at.seconds() == comes_at(local, showing, clock)
  }
}

spec fn Pattern.days_later(self) -> Int {
  if @ends_days_later is some(given) { Int(given) } else if @end <= @start { 1 } else { 0 }
}

// A pattern excepts its reader's leave, on top of its own dates.
spec fn Pattern.excepts(self, leave: [Dates], date: Date) -> Bool {
  @except.has(date) or is_among(leave, date)
}

// Whether a shift starts on this date, and isn't cancelled.
spec fn Pattern.has_start(self, leave: [Dates], date: Date) -> Bool {
  @from.day_number() <= date.day_number() <= @through.day_number()
    and (if @days is some(days) {
      any day in days { Int(day) + 1 == date.weekday() }
    } else {
      true
    })
    and not @excepts(leave, date)
}

// The rule for a pattern: is `shift` the whole of one that it starts on this date?
pub spec fn Pattern.has_shift(self, leave: [Dates], date: Date, shift: Span, clock: Zone) -> Bool {
  @has_start(leave, date)
    and shift.from == comes_at(LocalTime { date, time: @start }, :last, clock)
    and shift.until == match date.plus_days(@days_later()) {
      some(end_date) => comes_at(LocalTime { date: end_date, time: @end }, :first, clock)
      none => comes_at(last_second, :first, clock) + 1
    }
}

// Whether a shift starts on `start`, before the date, and ends on a date after it.
spec fn Pattern.runs_through(self, leave: [Dates], start: Date, date: Date) -> Bool {
  @has_start(leave, start)
    and start.day_number() < date.day_number() < start.day_number() + @days_later()
}

// No shift runs right through a date that the pattern excepts.
pub spec fn Pattern.keeps_days_off(self, leave: [Dates]) -> Bool {
  every date: Date {
    every start: Date {
      if @excepts(leave, date) { not @runs_through(leave, start, date) }
    }
  }
}

// Whether shifts start on both dates, and the later one does so before the earlier one ends. This
// goes by the plan's dates and times of day, so no clock plays a part.
spec fn Pattern.shifts_overlap(self, leave: [Dates], earlier: Date, later: Date) -> Bool {
  end_day = earlier.day_number() + @days_later()
  @has_start(leave, earlier)
    and @has_start(leave, later)
    and earlier.day_number() < later.day_number()
    and (later.day_number() < end_day or later.day_number() == end_day and @start < @end)
}

pub spec fn Pattern.keeps_shifts_apart(self, leave: [Dates]) -> Bool {
  every earlier: Date {
    every later: Date { not @shifts_overlap(leave, earlier, later) }
  }
}

// No real clock is a day from UTC, but a Zone's may be just over a week from it.
pub const max_offset_days = 8

// Lists the shifts that overlap `wanted`, and cuts them off at its end.
pub fn Pattern.shifts(self, leave: [Dates], clock: Zone, wanted: Span) -> List<Span> {
  // No shift is made up, and none is lost.
  claim every shift in result {
    any date: Date {
      any whole: Span {
        @has_shift(leave, date, whole, clock) and is_cut(shift, whole, wanted)
      }
    }
  }

  claim every date: Date {
    every whole: Span {
      if @has_shift(leave, date, whole, clock) and whole.overlaps(wanted) {
        any shift in result { is_cut(shift, whole, wanted) }
      }
    }
  }

  first = max(@from.day_number(), utc_day(wanted.from) - @nights() - max_offset_days)
  last = min(@through.day_number(), utc_day(wanted.until) + max_offset_days)
  prove every date: Date {
    every whole: Span {
      if @has_shift(leave, date, whole, clock) and whole.overlaps(wanted) {
        first <= date.day_number() <= last
      }
    }
  } by {
    shift_is_near_its_date(self, leave, date, whole, clock)
  }

  var shifts = List<Span>()
  for day in first..last + 1 {
    invariant every date: Date {
      every whole: Span {
        if first <= date.day_number() < day
            and @has_shift(leave, date, whole, clock)
            and whole.overlaps(wanted) {
          any shift in shifts { is_cut(shift, whole, wanted) }
        }
      }
    }

    whole = @shift_on(leave, Date.from_day_number(day), clock) else continue
    if whole.overlaps(wanted) {
      shifts.push(Span { from: whole.from, until: min(whole.until, wanted.until) })
    }
  }

  shifts
}

pub spec fn is_cut(shift: Span, whole: Span, wanted: Span) -> Bool {
  shift.from == whole.from
    and shift.until == min(whole.until, wanted.until)
    and wanted.from < shift.until
}

fn Pattern.nights(self) -> Int {
  @ends_days_later else if @start < @end { 0 } else { 1 }
}

fn Pattern.shift_on(self, leave: [Dates], date: Date, clock: Zone) -> Span? {
  proved require @from.day_number() <= date.day_number() <= @through.day_number()
  claim every shift: Span { @has_shift(leave, date, shift, clock) == (result == shift) }

  if not @has_weekday_of(date) or @except.has(date) { return none }
  if leave.any(dates => dates.from <= date <= dates.through) { return none }
  from = instants_of(LocalTime { date, time: @start }, clock).latest
  until = match date.plus_days(@nights()) {
    some(end_date) => instants_of(LocalTime { date: end_date, time: @end }, clock).earliest
    none => instants_of(last_second, clock).earliest + 1
  }

  spans.between(from, until)
}

fn Pattern.has_weekday_of(self, date: Date) -> Bool {
  @days?.has(Weekday.all[date.weekday() - 1]) else true
}

// The dates in `except` and the leave, in order of their beginnings.
fn Pattern.time_off(self, leave: [Dates]) -> List<Dates> {
  claim every date: Date { is_among(result, date) == @excepts(leave, date) }
  claim every i in 0..result.size {
    every j in 0..i { result[j].from.day_number() <= result[i].from.day_number() }
  }

  single_days = @except.map(date => Dates { from: date, through: date })
  (single_days + leave).sorted_by(dates => dates.from.day_number())
}

pub data WorkedDayOff { date: Date, shift_start: Date }

// Finds the first date, in `except` or the leave, that's in the middle of a shift that isn't
// cancelled.
pub fn Pattern.worked_day_off(self, leave: [Dates]) -> WorkedDayOff? {
  claim match result {
    some(found) =>
      @excepts(leave, found.date) and @runs_through(leave, found.shift_start, found.date)
    none => @keeps_days_off(leave)
  }

  if @nights() < 2 { return none }

  // With any weekday at all, each search below ends within a week, however long the shifts are.
  if @days is some(days) and days.is_empty() { return none }

  // A shift that runs through any day off runs through the first one after its start. So only the
  // dates since the previous day off need trying, and none of those is cancelled.
  time_off = @time_off(leave)
  var untried: Int = @from.day_number()
  for at, dates in time_off {
    invariant @from.day_number() <= untried
    invariant every done in time_off[..at] { done.through.day_number() < untried }
    invariant every day_off: Date {
      every start: Date {
        if @excepts(leave, day_off) and start.day_number() < untried {
          not @runs_through(leave, start, day_off)
        }
      }
    }

    date = dates.from
    prove every day_off: Date {
      if @excepts(leave, day_off) {
        day_off.day_number() < untried or date.day_number() <= day_off.day_number()
      }
    }

    first = max(untried, date.day_number() - @nights() + 1)
    last = min(@through.day_number(), date.day_number() - 1)
    for day in first..last + 1 {
      invariant every start: Date {
        if first <= start.day_number() < day { not @has_start(leave, start) }
      }

      shift_start = Date.from_day_number(day)
      if @has_weekday_of(shift_start) { return WorkedDayOff { date, shift_start } }
    }

    untried = max(untried, dates.through.day_number() + 1)
  }

  none
}

// The dates on which two shifts start.
pub data Overlap { earlier: Date, later: Date }

// Finds the first shift that starts before the previous one ends.
pub fn Pattern.first_overlap(self, leave: [Dates]) -> Overlap? {
  claim match result {
    some(found) => @shifts_overlap(leave, found.earlier, found.later)
    none => @keeps_shifts_apart(leave)
  }

  // A plan may give every shift its own pattern, and those needn't each sort the leave.
  if @from == @through { return none }

  // Two shifts overlap if they start no more than this many days apart.
  reach = if @start < @end { @nights() } else { @nights() - 1 }
  if not @has_weekdays_within(reach) { return none }

  // Now any fortnight without time off has an overlap. Time off is passed in one step, so the
  // search is short, however long the pattern runs.
  time_off = @time_off(leave)
  var day: Int = @from.day_number(), passed = 0
  var previous: Date? = none
  while day <= @through.day_number() {
    invariant @from.day_number() <= day and 0 <= passed <= time_off.size
    invariant every dates in time_off[..passed] { dates.through.day_number() < day }
    invariant if previous is some(last) { @has_start(leave, last) and last.day_number() < day }
    invariant every start: Date {
      if @has_start(leave, start) and start.day_number() < day {
        previous is some(last) and start.day_number() <= last.day_number()
      }
    }

    invariant every one: Date {
      every other: Date {
        if other.day_number() < day { not @shifts_overlap(leave, one, other) }
      }
    }

    if time_off.get(passed) is some(dates) and dates.from.day_number() <= day {
      day = max(day, dates.through.day_number() + 1)
      passed += 1
      continue
    }

    date = Date.from_day_number(day)
    prove not is_among(time_off, date)
    if @has_weekday_of(date) {
      if previous is some(earlier) and day - earlier.day_number() <= reach {
        return Overlap { earlier, later: date }
      }

      previous = date
    }

    day += 1
  }

  none
}

// Whether `days` lets two shifts start no more than this many days apart.
fn Pattern.has_weekdays_within(self, reach: Int) -> Bool {
  claim every earlier: Date {
    every later: Date {
      if @has_weekday_of(earlier)
          and @has_weekday_of(later)
          and 0 < later.day_number() - earlier.day_number() <= reach {
        result
      }
    }
  }

  worked = Weekday.all.filter(day => @days?.has(day) else true)
  prove every date: Date {
    if @has_weekday_of(date) {
      any day in worked { Int(day) + 1 == date.weekday() }
    }
  }

  worked.any(one => worked.any(next => 7 - (Int(one) - Int(next)).floor_mod(7) <= reach))
}

fn utc_day(instant: Instant) -> Int { instant.floor_div(spans.day) }

data Instants { earliest: Instant, latest: Instant }

// When the clocks go back, a time comes twice, and a shift takes whichever makes it shorter. A time
// that the clocks skip comes at the moment that they jump.
fn instants_of(local: LocalTime, clock: Zone) -> Instants {
  claim result.earliest == comes_at(local, :first, clock)
  claim result.latest == comes_at(local, :last, clock)

  (earliest, latest) = match clock.to_moment(local) {
    :unique(moment) => (moment, moment)
    :ambiguous(earlier, later) => (earlier, later)
    :skipped(before, after) => {
      jump = clock.next_change(before) else panic("a skipped time has a jump")
      if jump > after { panic("the jump is no later than the skipped time") }
      (jump, jump)
    }
  }

  Instants { earliest: earliest.seconds(), latest: latest.seconds() }
}
