// Reads a planner's JSON file, and turns its local dates into real time. plan_file.stet has the
// file's form, and plan_refusals.stet has the reasons to refuse a file of that form.
import format { Flat }
import json { Json }
import time { Date }
import tzdata
import unicode
import zone { Zone }
import ./calendar { DateSet, Dates }
import ./coverage
import ./roster { Approval, Duty, Reader, Scan }
import ./rota { Pattern, Rota }
import ./sites { Site }
import ./spans { Instant, Span }
import ./spelling
import ./verdicts { Cover, Role, Timing }

part plan_file, plan_refusals, plan_meaning, proofs/plan

// Shifts are followed as far as `horizon`, which is past the target of every scan in the period.
pub data Plan { sites: List<Site>, readers: List<Reader>, horizon: Instant }

pub data Invalid { message: Text }

// An unknown field is refused, since a misspelled limit on a shift would make up cover.
pub fn parse(source: Str) -> Plan {
  claim if succeeds {
    json.decode_strict<PlanFile>(source) returns written
      and written.plan() returns made
      and identical(made, result)
  }

  file = json.decode_strict<PlanFile>(source) catch e { fail Invalid { message: "{e}" } }
  file.plan()
}

fn PlanFile.plan(self) -> Plan {
  claim if succeeds { @describes(result) }
  claim if succeeds {
    sites_of(@sites, @period, @scans) returns listed and identical(listed, result.sites)
  }

  claim if succeeds {
    time_that_matters(result.sites, @look_ahead_days) returns needed
      and needed.until == result.horizon
  }

  claim if succeeds {
    are_distinct(@sites.map(site => site.name))
      and are_distinct(@readers.map(reader => reader.name))
  }

  claim if succeeds {
    (every site in @sites { is_allowed_zone(site.zone) })
      and every reader in @readers { is_allowed_zone(reader.zone) }
  }

  claim if succeeds {
    every reader in @readers {
      reader.excepts_in_range() and reader.leave_in_range() and reader.keeps_days_off()
    }
  }

  claim if succeeds {
    every reader in @readers { reader.keeps_shifts_apart() }
  }

  @check_names()
  sites = sites_of(@sites, @period, @scans)
  wanted = time_that_matters(sites, @look_ahead_days)
  readers = @readers.map(reader => @reader(reader, sites, wanted))
  Plan { sites, readers, horizon: wanted.until }
}

fn sites_of(entries: [SiteEntry], dates: Dates, kinds: [ScanEntry]) -> List<Site> {
  entries.map(entry => entry.site(dates, kinds))
}

fn SiteEntry.site(self, dates: Dates, kinds: [ScanEntry]) -> Site {
  claim if succeeds { @describes(result, dates, kinds) }
  claim if succeeds { is_allowed_zone(@zone) }

  clock = clock_of(@name, @zone)
  period = @period_on(clock, dates)
  @check_scans(kinds)
  scans = kinds.flat_map(kind => @scans_of(kind))
  Site { name: @name, clock, period, scans }
}

fn SiteEntry.scans_of(self, kind: ScanEntry) -> List<Scan> {
  claim every scan: Scan { result.has(scan) == @does(scan, kind) }

  if @scans is some(kinds) and not kinds.has(kind.name) { return [] }
  kind.urgencies.map(urgency => Scan {
    site: @name,
    kind: kind.name,
    urgency: urgency.name,
    specialty: kind.specialty,
    timing: Timing {
      reading: seconds(urgency.reading_minutes),
      target: seconds(urgency.target_minutes),
    },
  })
}

fn seconds(minutes: u32) -> spans.Seconds { Int(minutes) * 60 }

// From the first arrival to the last target, and then the look-ahead.
fn time_that_matters(sites: [Site], look_ahead_days: u32) -> Span {
  require not sites.is_empty()
  claim if succeeds { is_long_enough(result, sites, look_ahead_days) }

  var from = sites[0].period.from, last_target: Int = sites[0].period.until
  for site in sites {
    from = min(from, site.period.from)
    for scan in site.scans {
      last_target = max(last_target, site.period.until + scan.timing.target)
    }
  }

  until = last_target + Int(look_ahead_days) * spans.day
  check_in_calendar(from, until)
  Span { from, until }
}

fn PlanFile.reader(self, entry: ReaderEntry, sites: [Site], wanted: Span) -> Reader {
  claim if succeeds { entry.describes(result, sites, wanted) }
  claim if succeeds { is_allowed_zone(entry.zone) }
  claim if succeeds {
    entry.excepts_in_range() and entry.leave_in_range() and entry.keeps_days_off()
  }

  claim if succeeds { entry.keeps_shifts_apart() }

  clock = clock_of(entry.name, entry.zone)
  approvals = entry.dated_approvals(sites)
  schedules = entry.schedules()
  proof has_just_its_schedules(entry, schedules)
  @check_schedules(entry, schedules)
  duties = schedules.map(schedule => schedule.duty(clock, wanted))
  reader = Reader {
    name: entry.name,
    specialties: entry.specialties,
    approvals: approvals.valid,
    duties,
    empty_approvals: approvals.skipped_at,
  }

  proof reads_as_written(entry, reader, schedules, sites, clock, wanted)
  reader
}

// `skipped_at` has the site of each approval that holds at no time (see `Reader.empty_approvals`).
data DatedApprovals { valid: List<Approval> = [], skipped_at: List<Text> = [] }

fn ReaderEntry.dated_approvals(self, sites: [Site]) -> DatedApprovals {
  claim if succeeds { approve_alike(@approvals, result.valid, sites) }

  var dated = DatedApprovals {}
  for at, approval in @approvals {
    invariant approve_alike(@approvals[..at], dated.valid, sites)

    site = site_named(@name, approval.site, sites)
    if approval.dates.value.valid_at(site) is some(valid) {
      dated.valid.push(Approval { site: site.name, valid })
    } else {
      dated.skipped_at.push(site.name)
    }
  }

  dated
}

// An entry under `shifts` or `backup`, with its reader's leave.
data Schedule { role: Role, entry: read DutyEntry, rota: Rota }

fn Schedule.new(role: Role, entry: DutyEntry, leave: DateSet) -> Schedule {
  from entry
  claim result.is_of(role, entry, leave.given)

  Schedule { role, entry, rota: Rota(entry.pattern.value, leave) }
}

fn ReaderEntry.schedules(self) -> List<Schedule> {
  claim @lists(result)

  leave = DateSet(@leave)
  @shifts.map(shift => Schedule(:shift, shift, leave)) + @backup.map(backup => {
    Schedule(:backup(seconds(backup.call_out_minutes)), backup.duty.value, leave)
  })
}

fn Schedule.duty(self, clock: Zone, wanted: Span) -> Duty {
  proved require identical(@rota.pattern, @entry.pattern.value)
  claim @describes(result, clock, wanted)

  shifts = @rota.shifts(clock, wanted)
  Duty { role: @role, shifts, sites: @entry.sites, urgencies: @entry.urgencies }
}
