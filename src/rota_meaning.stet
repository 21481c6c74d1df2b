// What a pattern means, in README.md's terms. The claims in rota.stet and rota_slips.stet name
// these.
part of rota

pub type Showing = first | last

// The first or the last second at which the clock shows this time, or else when it jumps over it.
pub spec fn comes_at(local: LocalTime, showing: Showing, clock: Zone) -> Int {
  match clock.to_moment(local) {
    :unique(only) => only.seconds()
    :ambiguous(first, last) => if showing is :first { first.seconds() } else { last.seconds() }
    :skipped(before, after) =>
      min((clock.next_change(before) else after).seconds(), after.seconds())
  }
}

// Ties `comes_at` to what the clock shows. The zone library promises that for the years 1 to 9998.
pub proof fn comes_when_shown(local: LocalTime, clock: Zone, shown: Moment, showing: Showing) {
  require 0 < local.date.year < 9999 and clock.shows(shown, local)
  claim comes_at(local, :first, clock) <= shown.seconds() <= comes_at(local, :last, clock)
  claim any at: Moment {
    clock.shows(at, local) and at.seconds() == comes_at(local, showing, clock)
  }
}

spec fn Pattern.days_later(self) -> Int {
  if @ends_days_later is some(given) { Int(given) } else if @end <= @start { 1 } else { 0 }
}

// Whether the date is from the start of the first possible shift to the end of the last.
spec fn Pattern.could_reach(self, date: Date) -> Bool {
  @from.day_number() <= date.day_number() <= @through.day_number() + @days_later()
}

// A pattern excepts its reader's leave, on top of its own dates.
spec fn Pattern.excepts(self, leave: [Dates], date: Date) -> Bool {
  @except.has(date) or is_among(leave, date)
}

// Whether a shift starts on this date, and isn't cancelled.
spec fn Pattern.has_start(self, leave: [Dates], date: Date) -> Bool {
  @from.day_number() <= date.day_number() <= @through.day_number()
    and (if @days is some(days) {
      any day in days { Int(day) + 1 == date.weekday() }
    } else {
      true
    })
    and not @excepts(leave, date)
}

// The rule for a pattern: is `shift` the whole of one that it starts on this date?
pub spec fn Pattern.has_shift(self, leave: [Dates], date: Date, shift: Span, clock: Zone) -> Bool {
  @has_start(leave, date)
    and shift.from == comes_at(LocalTime { date, time: @start }, :last, clock)
    and shift.until == match date.plus_days(@days_later()) {
      some(end_date) => comes_at(LocalTime { date: end_date, time: @end }, :first, clock)
      none => comes_at(last_second, :first, clock) + 1
    }
}

pub spec fn is_cut(shift: Span, whole: Span, wanted: Span) -> Bool {
  shift.from == whole.from
    and shift.until == min(whole.until, wanted.until)
    and wanted.from < shift.until
}

// Whether a shift starts on `start`, before the date, and ends on a date after it.
spec fn Pattern.runs_through(self, leave: [Dates], start: Date, date: Date) -> Bool {
  @has_start(leave, start)
    and start.day_number() < date.day_number() < start.day_number() + @days_later()
}

// No shift runs right through a date that the pattern excepts.
pub spec fn Pattern.keeps_days_off(self, leave: [Dates]) -> Bool {
  every date: Date {
    every start: Date {
      if @excepts(leave, date) { not @runs_through(leave, start, date) }
    }
  }
}

// Whether shifts start on both dates, and the later one does so before the earlier one ends. This
// goes by the plan's dates and times of day, so no clock plays a part.
spec fn Pattern.shifts_overlap(self, leave: [Dates], earlier: Date, later: Date) -> Bool {
  end_day = earlier.day_number() + @days_later()
  @has_start(leave, earlier)
    and @has_start(leave, later)
    and earlier.day_number() < later.day_number()
    and (later.day_number() < end_day or later.day_number() == end_day and @start < @end)
}

pub spec fn Pattern.keeps_shifts_apart(self, leave: [Dates]) -> Bool {
  every earlier: Date {
    every later: Date { not @shifts_overlap(leave, earlier, later) }
  }
}
