part of plan

spec fn Schedule.is_of(self, role: Role, entry: DutyEntry, leave: [Dates]) -> Bool {
  @role == role
    and identical(@entry, entry)
    and identical(@rota.pattern, entry.pattern.value)
    and @rota.leave == leave
}

// Whether these are the reader's `shifts`, and then their `backup`.
spec fn ReaderEntry.lists(self, schedules: [Schedule]) -> Bool {
  opaque
  schedules.size == @shifts.size + @backup.size and every at in 0..schedules.size {
    if at < @shifts.size {
      schedules[at].is_of(:shift, @shifts[at], @leave)
    } else {
      backup = @backup[at - @shifts.size]
      schedules[at].is_of(:backup(backup.call_out_minutes * 60), backup.duty.value, @leave)
    }
  }
}

// Whether these have all of the reader's patterns and no others, each with the reader's leave.
spec fn ReaderEntry.has_just(self, schedules: [Schedule]) -> Bool {
  (every schedule in schedules { schedule.rota.leave == @leave }) and every pattern: Pattern {
    @has_pattern(pattern) == any schedule in schedules { identical(schedule.rota.pattern, pattern) }
  }
}

spec fn ReaderEntry.ranges_over(self, dates: DateSet) -> Bool {
  every date: Date { calendar.is_among(dates.given, date) == @has_in_range(date) }
}

proof fn has_just_its_schedules(entry: ReaderEntry, schedules: [Schedule]) {
  require entry.lists(schedules)
  claim entry.has_just(schedules)
  claim every schedule in schedules {
    identical(schedule.rota.pattern, schedule.entry.pattern.value)
  }

  prove every at in 0..entry.backup.size {
    identical(
      schedules[entry.shifts.size + at].rota.pattern,
      entry.backup[at].duty.value.pattern.value,
    )
  }
}

// Inside `wanted`, the duty has room for just those readings that the entry has.
spec fn Schedule.describes(self, duty: Duty, clock: Zone, wanted: Span) -> Bool {
  opaque
  every scan: Scan {
    every arrival: Instant {
      every start: Int {
        if wanted.from <= arrival {
          duty.fits(scan, arrival, start)
            == (@entry.fits(@role, @rota.leave, clock, scan, arrival, start)
              and start + scan.timing.reading <= wanted.until)
        }
      }
    }
  }
}

proof fn duties_fit_as_written(
  entry: ReaderEntry,
  schedules: [Schedule],
  duties: [Duty],
  clock: Zone,
  wanted: Span,
) {
  require entry.lists(schedules) and duties.size == schedules.size
  require every at in 0..duties.size { schedules[at].describes(duties[at], clock, wanted) }
  claim every scan: Scan {
    every arrival: Instant {
      every start: Int {
        if wanted.from <= arrival {
          (any duty in duties { duty.fits(scan, arrival, start) })
            == (entry.is_on_duty(clock, scan, arrival, start)
              and start + scan.timing.reading <= wanted.until)
        }
      }
    }
  }
}

proof fn reads_as_written(
  entry: ReaderEntry,
  reader: Reader,
  schedules: [Schedule],
  sites: [Site],
  clock: Zone,
  wanted: Span,
) {
  require tzdata.load(entry.zone) is some(loaded) and identical(loaded, clock)
  require reader.name == entry.name and reader.specialties == entry.specialties
  require approve_alike(entry.approvals, reader.approvals, sites)
  require entry.lists(schedules) and reader.duties.size == schedules.size
  require every at in 0..schedules.size {
    schedules[at].describes(reader.duties[at], clock, wanted)
  }

  claim entry.describes(reader, sites, wanted)

  duties_fit_as_written(entry, schedules, reader.duties, clock, wanted)
}
