// Every reason to refuse a plan once it's decoded, with its message. Only the first that's met is
// reported. They're tried in this file's order: the names, each site, the calendar, and each
// reader.
part of plan

fn PlanFile.check_names(self) {
  claim if succeeds {
    are_distinct(@sites.map(site => site.name))
      and are_distinct(@readers.map(reader => reader.name))
  }

  check_distinct("sites", @sites.map(site => site.name), spelling.key)
  check_distinct("scans", @scans.map(scan => scan.name), spelling.key)

  // Names are the same if either key says so. The first matches ῳ with ω, and the second matches it
  // with ΩΙ. No one key could do both, since ω and ΩΙ differ.
  people = @readers.map(reader => reader.name)
  check_distinct("readers", people, spelling.reader_key)
  check_distinct("readers", people, spelling.folded_reader_key)

  for scan in @scans {
    urgencies = scan.urgencies.map(urgency => urgency.name)
    check_distinct("urgencies of {scan.name}", urgencies, spelling.key)
  }
}

// One person who was entered twice would pass for two readers, so spelling is compared loosely.
fn check_distinct(what: Str, names: [Text], key: fn(Str) -> Text) {
  claim if succeeds { are_distinct(names) }

  var seen = Set<Text>()
  for name in names {
    if not seen.add(key(name)) { fail Invalid { message: "two {what} are named \"{name}\"" } }
  }
}

// Letters such as EST or GMT may not have the summer time of the place that the planner means.
fn clock_of(owner: Str, name: Str) -> Zone {
  claim succeeds == is_allowed_zone(name)

  advice = "Use a place, such as America/New_York"
  clock = tzdata.load(name)
    else fail Invalid { message: "{owner}: no time zone is named \"{name}\". {advice}" }
  if not name.has('/') and name != "UTC" {
    fail Invalid { message: "{owner}: the time zone \"{name}\" isn't accepted. {advice}" }
  }

  clock
}

fn SiteEntry.period_on(self, clock: Zone, dates: Dates) -> Span {
  calendar.whole_days(dates, clock)
    else fail Invalid { message: "{@name}: its calendar skips the whole period" }
}

fn SiteEntry.check_scans(self, kinds: [ScanEntry]) {
  for name in @scans else [] {
    if not kinds.any(kind => kind.name == name) { fail unknown(@name, "scan", name) }
  }
}

// A time outside the calendar can't be written in a report. A day is left for a zone's offset.
fn check_in_calendar(from: Int, until: Int) {
  if from - spans.day < time.min_millis / 1000 or until + spans.day > time.max_millis / 1000 {
    fail Invalid {
      message: "the period, with its targets and look-ahead, has to fit inside the years 0 to 9999",
    }
  }
}

fn site_named(reader: Str, name: Str, sites: [Site]) -> read Site {
  sites.first_where(site => site.name == name) else fail unknown(reader, "site", name)
}

fn PlanFile.check_schedules(self, entry: ReaderEntry, schedules: [Schedule]) {
  proved require entry.has_just(schedules)
  claim if succeeds { entry.excepts_in_range() and entry.leave_in_range() }
  claim if succeeds { entry.keeps_days_off() and entry.keeps_shifts_apart() }

  for schedule in schedules { @check_limits(entry.name, schedule.entry) }
  in_range = entry.dates_in_range(schedules)
  entry.check_except_dates(schedules, in_range)
  entry.check_leave_dates(in_range)
  entry.check_long_shifts(schedules)
  entry.check_overlaps(schedules)
}

fn PlanFile.check_limits(self, reader: Str, duty: DutyEntry) {
  for name in duty.sites else [] {
    if not @sites.any(site => site.name == name) { fail unknown(reader, "site", name) }
  }

  for name in duty.urgencies else [] {
    if not @scans.any(scan => scan.urgencies.any(urgency => urgency.name == name)) {
      fail unknown(reader, "urgency", name)
    }
  }
}

// The dates in `from` to `through` of any of the reader's patterns.
fn ReaderEntry.dates_in_range(self, schedules: [Schedule]) -> DateSet {
  proved require @has_just(schedules)
  claim @ranges_over(result)

  DateSet(schedules.map(schedule => schedule.rota.pattern.dates()))
}

// A date needn't cancel anything, so that one list of dates can go on all of a reader's patterns.
fn ReaderEntry.check_except_dates(self, schedules: [Schedule], in_range: DateSet) {
  proved require @has_just(schedules) and @ranges_over(in_range)
  claim succeeds == @excepts_in_range()

  for at, schedule in schedules {
    invariant every done in schedules[..at] {
      every date in done.rota.pattern.except { @has_in_range(date) }
    }

    for date in schedule.rota.pattern.except {
      if not in_range.has(date) {
        fail @bad_except(date, "is outside `from` to `through` of all their patterns")
      }
    }
  }
}

// Leave may run beyond the patterns, but if it misses them all, its year is probably wrong.
fn ReaderEntry.check_leave_dates(self, in_range: DateSet) {
  proved require @ranges_over(in_range)
  claim succeeds == @leave_in_range()

  for dates in @leave {
    if not in_range.has_any(dates) {
      fail @bad_leave(dates.from, "is outside `from` to `through` of all their patterns")
    }
  }
}

fn ReaderEntry.check_long_shifts(self, schedules: [Schedule]) {
  proved require @has_just(schedules)
  claim succeeds == @keeps_days_off()

  for schedule in schedules {
    found = schedule.rota.worked_day_off() else continue
    which = "This one starts on {found.shift_start}"
    if schedule.rota.pattern.except.has(found.date) {
      rule = "`except` cancels only a shift that starts on that date"
      fail @bad_except(found.date, "is in the middle of a shift, but {rule}. {which}")
    }

    rule = "leave cancels only a shift that starts on one of its dates"
    fail @bad_leave(found.date, "begins in the middle of a shift, but {rule}. {which}")
  }
}

// One long shift that's entered with its first and last dates would start again on each of them.
fn ReaderEntry.check_overlaps(self, schedules: [Schedule]) {
  proved require @has_just(schedules)
  claim succeeds == @keeps_shifts_apart()

  for schedule in schedules {
    found = schedule.rota.first_overlap() else continue
    shifts = "one pattern's shifts that start on {found.earlier} and {found.later}"
    rule = "`from` and `through` are dates on which shifts start"
    fail Invalid { message: "{@name}: {shifts} overlap. {rule}" }
  }
}

fn unknown(owner: Str, what: Str, name: Str) -> Invalid {
  Invalid { message: "{owner}: no {what} is named \"{name}\"" }
}

fn ReaderEntry.bad_except(self, date: Date, reason: Str) -> Invalid {
  Invalid { message: "{@name}: the `except` date {date} {reason}" }
}

fn ReaderEntry.bad_leave(self, from: Date, reason: Str) -> Invalid {
  Invalid { message: "{@name}: the `leave` from {from} {reason}" }
}
