// Reads a planner's JSON file, checks its names, and turns its local dates into real time.
import format { Flat }
import json { Json }
import time { Date }
import tzdata
import unicode
import zone { Zone }
import ./calendar { DateSet, Dates }
import ./coverage
import ./roster { Approval, Duty, Reader, Scan }
import ./rota { Pattern, Rota }
import ./sites { Site }
import ./spans { Instant, Span }
import ./spelling
import ./verdicts { Cover, Role, Timing }

part plan_meaning

// Shifts are followed as far as `horizon`, which is past the target of every scan in the period.
pub data Plan { sites: List<Site>, readers: List<Reader>, horizon: Instant }

pub data Invalid { message: Text }

type Name = Text where not spelling.is_blank(it), "can't be blank"
type Names = List<Text> where not it.is_empty(), "can't be empty"
type Minutes = u32 where it >= 1

// A specialty is only ever matched exactly, so the rules for names don't apply to it.
type Specialty = Text
  where it.chars.any(c => not c.is_space() and not unicode.is_default_ignorable(c)),
    "can't be blank"

data PlanFile is Json {
  period: Dates,
  look_ahead_days: u32 = 14,
  sites: List<SiteEntry>,
  scans: List<ScanEntry>,
  readers: List<ReaderEntry>,
} where not sites.is_empty() and not scans.is_empty(), "needs at least one site and one scan"

data SiteEntry { name: Name, zone: Text, scans: Names? }

data ScanEntry { name: Name, specialty: Specialty, urgencies: List<UrgencyEntry> }
  where not urgencies.is_empty(), "needs at least one urgency"

data UrgencyEntry { name: Name, reading_minutes: Minutes, target_minutes: Minutes }

data ReaderEntry {
  name: Name,
  zone: Text,
  specialties: List<Text>,
  approvals: List<ApprovalEntry>,
  shifts: List<DutyEntry> = [],
  backup: List<BackupEntry> = [],
  leave: List<Dates> = [],
}

data ApprovalEntry { site: Name, dates: Flat<Dates> }
data DutyEntry { pattern: Flat<Pattern>, sites: Names?, urgencies: Names? }
data BackupEntry { duty: Flat<DutyEntry>, call_out_minutes: u32 }

// An unknown field is refused, since a misspelled limit on a shift would make up cover.
pub fn parse(source: Str) -> Plan {
  claim if succeeds {
    json.decode_strict<PlanFile>(source) returns written
      and written.plan() returns made
      and identical(made, result)
  }

  file = json.decode_strict<PlanFile>(source) catch e { fail Invalid { message: "{e}" } }
  file.plan()
}

fn PlanFile.plan(self) -> Plan {
  claim if succeeds { @describes(result) }
  claim if succeeds {
    sites_of(@sites, @period, @scans) returns listed and identical(listed, result.sites)
  }

  claim if succeeds {
    time_that_matters(result.sites, @look_ahead_days) returns needed
      and needed.until == result.horizon
  }

  claim if succeeds {
    are_distinct(@sites.map(site => site.name))
      and are_distinct(@readers.map(reader => reader.name))
  }

  claim if succeeds {
    (every site in @sites { is_allowed_zone(site.zone) })
      and every reader in @readers { is_allowed_zone(reader.zone) }
  }

  claim if succeeds {
    every reader in @readers {
      reader.excepts_in_range() and reader.leave_in_range() and reader.keeps_days_off()
    }
  }

  claim if succeeds {
    every reader in @readers { reader.keeps_shifts_apart() }
  }

  check_distinct("sites", @sites.map(site => site.name), spelling.key)
  check_distinct("scans", @scans.map(scan => scan.name), spelling.key)
  people = @readers.map(reader => reader.name)
  check_distinct("readers", people, spelling.reader_key)
  check_distinct("readers", people, spelling.folded_reader_key)
  for scan in @scans {
    urgencies = scan.urgencies.map(urgency => urgency.name)
    check_distinct("urgencies of {scan.name}", urgencies, spelling.key)
  }

  sites = sites_of(@sites, @period, @scans)
  wanted = time_that_matters(sites, @look_ahead_days)
  readers = @readers.map(reader => @reader(reader, sites, wanted))
  Plan { sites, readers, horizon: wanted.until }
}

// One person who was entered twice would pass for two readers, so spelling is compared loosely.
fn check_distinct(what: Str, names: [Text], key: fn(Str) -> Text) {
  claim if succeeds { are_distinct(names) }

  var seen = Set<Text>()
  for name in names {
    if not seen.add(key(name)) { fail Invalid { message: "two {what} are named \"{name}\"" } }
  }
}

fn unknown(owner: Str, what: Str, name: Str) -> Invalid {
  Invalid { message: "{owner}: no {what} is named \"{name}\"" }
}

// Letters such as EST or GMT may not have the summer time of the place that the planner means.
fn clock_of(owner: Str, name: Str) -> Zone {
  claim succeeds == is_allowed_zone(name)

  advice = "Use a place, such as America/New_York"
  clock = tzdata.load(name)
    else fail Invalid { message: "{owner}: no time zone is named \"{name}\". {advice}" }
  if not name.has('/') and name != "UTC" {
    fail Invalid { message: "{owner}: the time zone \"{name}\" isn't accepted. {advice}" }
  }

  clock
}

fn sites_of(entries: [SiteEntry], dates: Dates, kinds: [ScanEntry]) -> List<Site> {
  entries.map(entry => entry.site(dates, kinds))
}

fn SiteEntry.site(self, dates: Dates, kinds: [ScanEntry]) -> Site {
  claim if succeeds { @describes(result, dates, kinds) }
  claim if succeeds { is_allowed_zone(@zone) }

  clock = clock_of(@name, @zone)
  period = calendar.whole_days(dates, clock)
    else fail Invalid { message: "{@name}: its calendar skips the whole period" }
  for name in @scans else [] {
    if not kinds.any(kind => kind.name == name) { fail unknown(@name, "scan", name) }
  }

  scans = kinds.flat_map(kind => @scans_of(kind))
  Site { name: @name, clock, period, scans }
}

fn SiteEntry.scans_of(self, kind: ScanEntry) -> List<Scan> {
  claim every scan: Scan { result.has(scan) == @does(scan, kind) }

  if @scans is some(kinds) and not kinds.has(kind.name) { return [] }
  kind.urgencies.map(urgency => Scan {
    site: @name,
    kind: kind.name,
    urgency: urgency.name,
    specialty: kind.specialty,
    timing: Timing {
      reading: seconds(urgency.reading_minutes),
      target: seconds(urgency.target_minutes),
    },
  })
}

fn seconds(minutes: u32) -> spans.Seconds { Int(minutes) * 60 }

// From the first arrival to the last target, and then the look-ahead.
fn time_that_matters(sites: [Site], look_ahead_days: u32) -> Span {
  require not sites.is_empty()
  claim if succeeds { is_long_enough(result, sites, look_ahead_days) }

  var from = sites[0].period.from, last_target: Int = sites[0].period.until
  for site in sites {
    from = min(from, site.period.from)
    for scan in site.scans {
      last_target = max(last_target, site.period.until + scan.timing.target)
    }
  }

  // A time outside the calendar can't be written in a report. A day is left for a zone's offset.
  until = last_target + Int(look_ahead_days) * spans.day
  if from - spans.day < time.min_millis / 1000 or until + spans.day > time.max_millis / 1000 {
    fail Invalid {
      message: "the period, with its targets and look-ahead, has to fit inside the years 0 to 9999",
    }
  }

  Span { from, until }
}

fn PlanFile.reader(self, entry: ReaderEntry, sites: [Site], wanted: Span) -> Reader {
  claim if succeeds { entry.describes(result, sites, wanted) }
  claim if succeeds { is_allowed_zone(entry.zone) }
  claim if succeeds {
    entry.excepts_in_range() and entry.leave_in_range() and entry.keeps_days_off()
  }

  claim if succeeds { entry.keeps_shifts_apart() }

  clock = clock_of(entry.name, entry.zone)
  (approvals, empty_approvals) = entry.dated_approvals(sites)
  for shift in entry.shifts { @check_limits(entry.name, shift) }
  for backup in entry.backup { @check_limits(entry.name, backup.duty.value) }
  schedules = entry.schedules()
  entry.check_except_dates(schedules)
  entry.check_leave_dates(schedules)
  entry.check_long_shifts(schedules)
  entry.check_overlaps(schedules)

  duties = schedules.map(schedule => schedule.duty(clock, wanted))
  Reader { name: entry.name, specialties: entry.specialties, approvals, duties, empty_approvals }
}

// Also returns the sites of any approvals that hold at no time.
fn ReaderEntry.dated_approvals(self, sites: [Site]) -> (List<Approval>, List<Text>) {
  claim if succeeds { approve_alike(@approvals, result.0, sites) }

  var approvals = List<Approval>(), empty = List<Text>()
  for at, approval in @approvals {
    invariant approve_alike(@approvals[..at], approvals, sites)

    site = sites.first_where(site => site.name == approval.site)
      else fail unknown(@name, "site", approval.site)
    if approval.dates.value.valid_at(site) is some(valid) {
      approvals.push(Approval { site: site.name, valid })
    } else {
      empty.push(site.name)
    }
  }

  (approvals, empty)
}

// An entry under `shifts` or `backup`, with its reader's leave.
data Schedule { role: Role, entry: read DutyEntry, rota: Rota }

fn Schedule.new(role: Role, entry: DutyEntry, leave: DateSet) -> Schedule {
  from entry

  Schedule { role, entry, rota: Rota(entry.pattern.value, leave) }
}

fn ReaderEntry.schedules(self) -> List<Schedule> {
  claim @has_just(result)

  leave = DateSet(@leave)
  @shifts.map(shift => Schedule(:shift, shift, leave)) + @backup.map(backup => {
    Schedule(:backup(seconds(backup.call_out_minutes)), backup.duty.value, leave)
  })
}

fn Schedule.duty(self, clock: Zone, wanted: Span) -> Duty {
  proved require identical(@rota.pattern, @entry.pattern.value)
  claim every scan: Scan {
    every arrival: Instant {
      every start: Int {
        if wanted.from <= arrival {
          result.fits(scan, arrival, start)
            == (@entry.fits(@role, @rota.leave, clock, scan, arrival, start)
              and start + scan.timing.reading <= wanted.until)
        }
      }
    }
  }

  shifts = @rota.shifts(clock, wanted)
  Duty { role: @role, shifts, sites: @entry.sites, urgencies: @entry.urgencies }
}

fn PlanFile.check_limits(self, reader: Str, duty: DutyEntry) {
  for name in duty.sites else [] {
    if not @sites.any(site => site.name == name) { fail unknown(reader, "site", name) }
  }

  for name in duty.urgencies else [] {
    if not @scans.any(scan => scan.urgencies.any(urgency => urgency.name == name)) {
      fail unknown(reader, "urgency", name)
    }
  }
}

// The dates in `from` to `through` of any of the reader's patterns.
fn ReaderEntry.dates_in_range(self, schedules: [Schedule]) -> DateSet {
  proved require @has_just(schedules)
  claim every date: Date { calendar.is_among(result.given, date) == @has_in_range(date) }

  DateSet(schedules.map(schedule => schedule.rota.pattern.dates()))
}

// A date needn't cancel anything, so that one list of dates can go on all of a reader's patterns.
fn ReaderEntry.check_except_dates(self, schedules: [Schedule]) {
  proved require @has_just(schedules)
  claim succeeds == @excepts_in_range()

  in_range = @dates_in_range(schedules)
  for at, schedule in schedules {
    invariant every done in schedules[..at] {
      every date in done.rota.pattern.except { @has_in_range(date) }
    }

    for date in schedule.rota.pattern.except {
      if not in_range.has(date) {
        fail @bad_except(date, "is outside `from` to `through` of all their patterns")
      }
    }
  }
}

// Leave may run beyond the patterns, but if it misses them all, its year is probably wrong.
fn ReaderEntry.check_leave_dates(self, schedules: [Schedule]) {
  proved require @has_just(schedules)
  claim succeeds == @leave_in_range()

  in_range = @dates_in_range(schedules)
  for dates in @leave {
    if not in_range.has_any(dates) {
      fail @bad_leave(dates.from, "is outside `from` to `through` of all their patterns")
    }
  }
}

fn ReaderEntry.check_long_shifts(self, schedules: [Schedule]) {
  proved require @has_just(schedules)
  claim succeeds == @keeps_days_off()

  for schedule in schedules {
    found = schedule.rota.worked_day_off() else continue
    which = "This one starts on {found.shift_start}"
    if schedule.rota.pattern.except.has(found.date) {
      rule = "`except` cancels only a shift that starts on that date"
      fail @bad_except(found.date, "is in the middle of a shift, but {rule}. {which}")
    }

    rule = "leave cancels only a shift that starts on one of its dates"
    fail @bad_leave(found.date, "begins in the middle of a shift, but {rule}. {which}")
  }
}

// One long shift that's entered with its first and last dates would start again on each of them.
fn ReaderEntry.check_overlaps(self, schedules: [Schedule]) {
  proved require @has_just(schedules)
  claim succeeds == @keeps_shifts_apart()

  for schedule in schedules {
    found = schedule.rota.first_overlap() else continue
    shifts = "one pattern's shifts that start on {found.earlier} and {found.later}"
    rule = "`from` and `through` are dates on which shifts start"
    fail Invalid { message: "{@name}: {shifts} overlap. {rule}" }
  }
}

fn ReaderEntry.bad_except(self, date: Date, reason: Str) -> Invalid {
  Invalid { message: "{@name}: the `except` date {date} {reason}" }
}

fn ReaderEntry.bad_leave(self, from: Date, reason: Str) -> Invalid {
  Invalid { message: "{@name}: the `leave` from {from} {reason}" }
}
