// Searches a pattern for two slips: a day off in the middle of a shift, and shifts that overlap.
// Both go by the plan's dates and times of day, so no clock plays a part.
part of rota

pub data WorkedDayOff { date: Date, shift_start: Date }

// Finds the first day off that's in the middle of a shift that isn't cancelled.
pub fn Rota.worked_day_off(self) -> WorkedDayOff? {
  claim match result {
    some(found) => @pattern.excepts(@leave, found.date)
      and @pattern.runs_through(@leave, found.shift_start, found.date)
    none => @pattern.keeps_days_off(@leave)
  }

  if @pattern.nights() < 2 { return none }

  // With any weekday at all, each search below ends within a week, however long the shifts are.
  if @pattern.days is some(days) and days.is_empty() { return none }

  // A shift that runs through any day off runs through the first one after its start. So only the
  // dates since the previous day off need trying, and none of those is cancelled.
  time_off = @time_off.ranges
  var untried: Int = @pattern.from.day_number()
  for at, dates in time_off {
    invariant @pattern.from.day_number() <= untried
    invariant every done in time_off[..at] { done.through.day_number() < untried }
    invariant every day_off: Date {
      every start: Date {
        if @pattern.excepts(@leave, day_off) and start.day_number() < untried {
          not @pattern.runs_through(@leave, start, day_off)
        }
      }
    }

    date = dates.from
    first = max(untried, date.day_number() - @pattern.nights() + 1)
    last = min(@pattern.through.day_number(), date.day_number() - 1)
    for day in first..last + 1 {
      invariant every start: Date {
        if first <= start.day_number() < day { not @pattern.has_start(@leave, start) }
      }

      shift_start = Date.from_day_number(day)
      if @pattern.has_weekday_of(shift_start) { return WorkedDayOff { date, shift_start } }
    }

    untried = max(untried, dates.through.day_number() + 1)
  }

  none
}

// The dates on which two shifts start.
pub data Overlap { earlier: Date, later: Date }

// Finds the first shift that starts before the previous one ends.
pub fn Rota.first_overlap(self) -> Overlap? {
  claim match result {
    some(found) => @pattern.shifts_overlap(@leave, found.earlier, found.later)
    none => @pattern.keeps_shifts_apart(@leave)
  }

  // A plan may give every shift its own pattern, and one shift can't overlap itself.
  if @pattern.from == @pattern.through { return none }

  // Two shifts overlap if they start no more than this many days apart.
  reach = if @pattern.start < @pattern.end { @pattern.nights() } else { @pattern.nights() - 1 }
  if not @pattern.has_weekdays_within(reach) { return none }

  // Now any fortnight without time off has an overlap. Time off is passed in one step, so the
  // search is short, however long the pattern runs.
  time_off = @time_off.ranges
  var day: Int = @pattern.from.day_number(), passed = 0
  var previous: Date? = none
  while day <= @pattern.through.day_number() {
    invariant @pattern.from.day_number() <= day and 0 <= passed <= time_off.size
    invariant every dates in time_off[..passed] { dates.through.day_number() < day }
    invariant if previous is some(last) {
      @pattern.has_start(@leave, last) and last.day_number() < day
    }

    invariant every start: Date {
      if @pattern.has_start(@leave, start) and start.day_number() < day {
        previous is some(last) and start.day_number() <= last.day_number()
      }
    }

    invariant every one: Date {
      every other: Date {
        if other.day_number() < day { not @pattern.shifts_overlap(@leave, one, other) }
      }
    }

    if time_off.get(passed) is some(dates) and dates.from.day_number() <= day {
      day = max(day, dates.through.day_number() + 1)
      passed += 1
      continue
    }

    date = Date.from_day_number(day)
    prove not is_among(time_off, date)
    if @pattern.has_weekday_of(date) {
      if previous is some(earlier) and day - earlier.day_number() <= reach {
        return Overlap { earlier, later: date }
      }

      previous = date
    }

    day += 1
  }

  none
}

// Whether `days` lets two shifts start no more than this many days apart.
fn Pattern.has_weekdays_within(self, reach: Int) -> Bool {
  claim every earlier: Date {
    every later: Date {
      if @has_weekday_of(earlier)
          and @has_weekday_of(later)
          and 0 < later.day_number() - earlier.day_number() <= reach {
        result
      }
    }
  }

  worked = Weekday.all.filter(day => @days?.has(day) else true)
  prove every date: Date {
    if @has_weekday_of(date) {
      any day in worked { Int(day) + 1 == date.weekday() }
    }
  }

  worked.any(one => worked.any(next => days_until(one, next) <= reach))
}

// The days from one weekday until another next comes. The same weekday next comes in a week.
fn days_until(from: Weekday, next: Weekday) -> Int {
  ahead = Int(next) - Int(from)
  if ahead > 0 { ahead } else { ahead + 7 }
}

test days_until {
  :mon, :tue => 1
  :fri, :mon => 3
  :fri, :fri => 7
}
