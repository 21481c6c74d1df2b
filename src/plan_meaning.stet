// What a plan file means, in README.md's terms. The claims in plan.stet and its parts tie a Plan to
// this.
part of plan

spec fn are_distinct(names: [Text]) -> Bool {
  every i in 0..names.size {
    every j in 0..i { names[i] != names[j] }
  }
}

spec fn is_allowed_zone(name: Str) -> Bool {
  tzdata.load(name) is not none and (name.has('/') or name == "UTC")
}

spec fn ScanEntry.describes(self, scan: Scan) -> Bool {
  scan.kind == @name and scan.specialty == @specialty and any urgency in @urgencies {
    scan.urgency == urgency.name
      and scan.timing.reading == urgency.reading_minutes * 60
      and scan.timing.target == urgency.target_minutes * 60
  }
}

spec fn is_within(limit: List<Text>?, name: Str) -> Bool {
  if limit is some(names) { names.has(name) } else { true }
}

spec fn SiteEntry.does(self, scan: Scan, kind: ScanEntry) -> Bool {
  scan.site == @name and is_within(@scans, scan.kind) and kind.describes(scan)
}

spec fn SiteEntry.describes(self, site: Site, period: Dates, kinds: [ScanEntry]) -> Bool {
  opaque
  site.name == @name
    and tzdata.load(@zone) is some(clock)
    and identical(site.clock, clock)
    and site.period.from == calendar.date_begins(period.from, clock)
    and site.period.until == calendar.date_ends(period.through, clock)
    and every scan: Scan {
      site.scans.has(scan) == any kind in kinds { @does(scan, kind) }
    }
}

// An approval's dates are on the clock of the site that it names.
spec fn ApprovalEntry.holds_at(self, instant: Int, sites: [Site]) -> Bool {
  sites.first_where(site => site.name == @site) is some(site)
    and calendar.date_begins(@dates.value.from, site.clock) <= instant
    and instant < calendar.date_ends(@dates.value.through, site.clock)
}

spec fn is_approved(entries: [ApprovalEntry], site: Str, instant: Int, sites: [Site]) -> Bool {
  any entry in entries { entry.site == site and entry.holds_at(instant, sites) }
}

spec fn approve_alike(entries: [ApprovalEntry], approvals: [Approval], sites: [Site]) -> Bool {
  every site: Text {
    every instant: Int {
      is_approved(entries, site, instant, sites) == any approval in approvals {
        approval.site == site and approval.valid.from <= instant < approval.valid.until
      }
    }
  }
}

spec fn DutyEntry.fits(
  self,
  role: Role,
  leave: [Dates],
  clock: Zone,
  scan: Scan,
  arrival: Int,
  start: Int,
) -> Bool {
  opaque
  is_within(@sites, scan.site) and is_within(@urgencies, scan.urgency) and any date: Date {
    any shift: Span {
      @pattern.value.has_shift(leave, date, shift, clock)
        and roster.fits_shift(shift, role, scan, arrival, start)
    }
  }
}

spec fn ReaderEntry.has_pattern(self, pattern: Pattern) -> Bool {
  (any shift in @shifts { identical(shift.pattern.value, pattern) })
    or any backup in @backup { identical(backup.duty.value.pattern.value, pattern) }
}

spec fn ReaderEntry.has_in_range(self, date: Date) -> Bool {
  any pattern: Pattern {
    @has_pattern(pattern)
      and not date.is_before(pattern.from)
      and not date.is_after(pattern.through)
  }
}

// Each `except` date lies in the range of one of the reader's patterns, which needn't be its own.
spec fn ReaderEntry.excepts_in_range(self) -> Bool {
  every pattern: Pattern {
    if @has_pattern(pattern) {
      every date in pattern.except { @has_in_range(date) }
    }
  }
}

// Each entry of leave has a date in the range of one of the reader's patterns.
spec fn ReaderEntry.leave_in_range(self) -> Bool {
  every dates in @leave {
    any date: Date {
      not date.is_before(dates.from) and not date.is_after(dates.through) and @has_in_range(date)
    }
  }
}

spec fn ReaderEntry.keeps_days_off(self) -> Bool {
  every pattern: Pattern {
    if @has_pattern(pattern) { pattern.keeps_days_off(@leave) }
  }
}

spec fn ReaderEntry.keeps_shifts_apart(self) -> Bool {
  every pattern: Pattern {
    if @has_pattern(pattern) { pattern.keeps_shifts_apart(@leave) }
  }
}

spec fn ReaderEntry.is_on_duty(self, clock: Zone, scan: Scan, arrival: Int, start: Int) -> Bool {
  is_on_shift = any shift in @shifts { shift.fits(:shift, @leave, clock, scan, arrival, start) }
  is_on_call = any backup in @backup {
    role = Role.backup(backup.call_out_minutes * 60)
    backup.duty.value.fits(role, @leave, clock, scan, arrival, start)
  }

  is_on_shift or is_on_call
}

// The rule for a reading, as the planner wrote it. It knows nothing of the period or the
// look-ahead.
spec fn ReaderEntry.may_read(self, sites: [Site], scan: Scan, arrival: Int, start: Int) -> Bool {
  opaque
  clock = tzdata.load(@zone) else return false
  @specialties.has(scan.specialty)
    and @is_on_duty(clock, scan, arrival, start)
    and every instant in start..start + scan.timing.reading {
      is_approved(@approvals, scan.site, instant, sites)
    }
}

// Inside `wanted`, the reader may do just those readings that the entry allows.
spec fn ReaderEntry.describes(self, reader: Reader, sites: [Site], wanted: Span) -> Bool {
  reader.name == @name and every scan: Scan {
    every arrival: Instant {
      every start: Int {
        if wanted.from <= arrival {
          reader.may_read(scan, arrival, start)
            == (@may_read(sites, scan, arrival, start)
              and start + scan.timing.reading <= wanted.until)
        }
      }
    }
  }
}

// Whether `wanted` has every arrival at every site, the target of each, and the look-ahead after
// it.
spec fn is_long_enough(wanted: Span, sites: [Site], look_ahead_days: Int) -> Bool {
  every site in sites {
    wanted.from <= site.period.from and every scan in site.scans {
      site.period.until + scan.timing.target + look_ahead_days * 86_400 <= wanted.until
    }
  }
}

spec fn PlanFile.describes(self, plan: Plan) -> Bool {
  plan.sites.size == @sites.size
    and plan.readers.size == @readers.size
    and (every i in 0..@sites.size { @sites[i].describes(plan.sites[i], @period, @scans) })
    and any wanted: Span {
      wanted.until == plan.horizon
        and is_long_enough(wanted, plan.sites, @look_ahead_days)
        and every id in 0..@readers.size {
          @readers[id].describes(plan.readers[id], plan.sites, wanted)
        }
    }
}

// The analysis counts a reader for an arrival just when the file lets them meet its target.
pub proof fn counts_as_written(
  file: PlanFile,
  plan: Plan,
  at: Size,
  scan: Scan,
  arrival: Instant,
  id: Size,
) {
  require file.describes(plan) and plan.judges(at, scan, arrival)
  claim coverage.meets_target(plan.readers, id, scan, arrival)
    == (id < file.readers.size and any start: Int {
      file.readers[id].may_read(plan.sites, scan, arrival, start)
        and start + scan.timing.reading <= arrival + scan.timing.target
    })
}

// Whether the site at this position does the scan, and has the arrival in its period.
spec fn Plan.judges(self, at: Size, scan: Scan, arrival: Instant) -> Bool {
  at < @sites.size and @sites[at].scans.has(scan) and @sites[at].period.has(arrival)
}

// Two files that differ only in their look-ahead give every arrival the same cover.
pub proof fn look_ahead_keeps_cover(
  file: PlanFile,
  look_ahead_days: u32,
  one: Plan,
  other: Plan,
  at: Size,
  scan: Scan,
  arrival: Instant,
) {
  require file.plan() returns made and identical(made, one)
  require PlanFile { ..file, look_ahead_days }.plan() returns remade and identical(remade, other)
  require one.judges(at, scan, arrival)
  claim identical(one.sites, other.sites)
  claim every cover: Cover {
    coverage.counts_readers(cover, one.readers, scan, arrival)
      == coverage.counts_readers(cover, other.readers, scan, arrival)
  }

  prove every id: Size {
    coverage.meets_target(one.readers, id, scan, arrival)
      == coverage.meets_target(other.readers, id, scan, arrival)
  } by {
    // Both plans count readers as their files do.
    counts_as_written(file, one, at, scan, arrival, id)

    // What a file allows doesn't depend on its look-ahead.
    counts_as_written(PlanFile { ..file, look_ahead_days }, other, at, scan, arrival, id)
  }
}

// Whether this time lies in one of the duty's shifts that starts on no date of the leave. It asks
// for the shifts as if there were no leave, so as not to share the rule that cancels them.
spec fn DutyEntry.is_worked(self, leave: [Dates], clock: Zone, from: Int, until: Int) -> Bool {
  opaque
  any date: Date {
    any shift: Span {
      @pattern.value.has_shift([], date, shift, clock)
        and shift.from <= from
        and until <= shift.until
        and every dates in leave { date.is_before(dates.from) or date.is_after(dates.through) }
    }
  }
}

spec fn ReaderEntry.is_at_work(self, from: Int, until: Int) -> Bool {
  opaque
  clock = tzdata.load(@zone) else return false
  (any shift in @shifts { shift.is_worked(@leave, clock, from, until) })
    or any backup in @backup { backup.duty.value.is_worked(@leave, clock, from, until) }
}

// Nobody is counted on for a shift, or for hours on call, that would start during their leave.
pub proof fn leave_is_not_worked(
  file: PlanFile,
  plan: Plan,
  at: Size,
  scan: Scan,
  arrival: Instant,
  id: Size,
  start: Int,
) {
  require file.describes(plan) and plan.judges(at, scan, arrival)
  require id < plan.readers.size and plan.readers[id].may_read(scan, arrival, start)
  claim file.readers[id].is_at_work(start, start + scan.timing.reading)

  reads_at_work(file.readers[id], plan.sites, scan, arrival, start)
}

proof fn reads_at_work(entry: ReaderEntry, sites: [Site], scan: Scan, arrival: Int, start: Int) {
  require entry.may_read(sites, scan, arrival, start)
  claim entry.is_at_work(start, start + scan.timing.reading)

  if tzdata.load(entry.zone) is some(clock) {
    prove every duty: DutyEntry {
      every role: Role {
        if duty.fits(role, entry.leave, clock, scan, arrival, start) {
          duty.is_worked(entry.leave, clock, start, start + scan.timing.reading)
        }
      }
    }
  }
}

// A reader may do just the same readings, whatever leave or other change the rest are given.
pub proof fn leave_keeps_others_hours(
  file: PlanFile,
  readers: List<ReaderEntry>,
  one: Plan,
  other: Plan,
  at: Size,
  scan: Scan,
  arrival: Instant,
  id: Size,
) {
  require file.plan() returns made and identical(made, one)
  require PlanFile { ..file, readers }.plan() returns remade and identical(remade, other)
  require id < file.readers.size and id < readers.size and identical(file.readers[id], readers[id])
  require one.judges(at, scan, arrival)
  claim every start: Int {
    one.readers[id].may_read(scan, arrival, start)
      == other.readers[id].may_read(scan, arrival, start)
  }
}
