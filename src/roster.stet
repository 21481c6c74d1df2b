// The radiologists, and the windows in which each may read a given scan.
import ./spans { Instant, Span }
import ./verdicts { Role, Timing, Window }

// One kind of scan, at one site and one urgency.
pub data Scan { site: Text, kind: Text, urgency: Text, specialty: Text, timing: Timing }

pub data Approval { site: Text, valid: Span }

// Shifts that are worked on the same terms. A list that's none puts no limit on the duty.
pub data Duty {
  role: Role = :shift,
  shifts: List<Span>,
  sites: List<Text>? = none,
  urgencies: List<Text>? = none,
}

pub data Reader {
  name: Text,
  specialties: List<Text>,
  approvals: List<Approval>,
  duties: List<Duty>,

  // The sites of any approvals that hold at no time, and so have no Span. That happens when the
  // site's zone skips an approval's only date, as Samoa's skipped 30 December 2011. Such an
  // approval allows no reading, but it still makes the reader's row `extend` and not `new`.
  empty_approvals: List<Text> = [],
}

// Whether the reader has any approval at the site, whatever its dates.
pub fn Reader.has_approval(self, site: Str) -> Bool {
  @approvals.any(approval => approval.site == site) or @empty_approvals.has(site)
}

pub fn Reader.with_approval(self, site: Str, valid: Span) -> Reader {
  claim result.works_like(self)
  claim every time: Int {
    result.is_approved(site, time) == (@is_approved(site, time) or valid.from <= time < valid.until)
  }

  claim every scan: Scan {
    every arrival: Instant {
      if scan.site == site {
        result.meets(scan, arrival) == @would_meet(valid, scan, arrival)
      }
    }
  }

  Reader { ..self, approvals: @approvals + [Approval { site, valid }] }
}

pub spec fn Reader.is_approved(self, site: Str, time: Int) -> Bool {
  any approval in @approvals {
    approval.site == site and approval.valid.from <= time < approval.valid.until
  }
}

pub spec fn Duty.includes(self, scan: Scan) -> Bool {
  (if @sites is some(sites) { sites.has(scan.site) } else { true })
    and (if @urgencies is some(urgencies) { urgencies.has(scan.urgency) } else { true })
}

// A backup is called once the scan has arrived and their hours on call have begun.
pub spec fn fits_shift(shift: Span, role: Role, scan: Scan, arrival: Int, start: Int) -> Bool {
  wait = if role is :backup(call_out) { call_out } else { 0 }
  start >= max(arrival, shift.from) + wait and start + scan.timing.reading <= shift.until
}

pub spec fn Duty.fits(self, scan: Scan, arrival: Int, start: Int) -> Bool {
  @includes(scan) and any shift in @shifts { fits_shift(shift, @role, scan, arrival, start) }
}

// The rule for a reading: may this reader begin at `start`, on a scan that came at `arrival`?
pub spec fn Reader.may_read(self, scan: Scan, arrival: Int, start: Int) -> Bool {
  opaque
  @specialties.has(scan.specialty)
    and (every time in start..start + scan.timing.reading { @is_approved(scan.site, time) })
    and any duty in @duties { duty.fits(scan, arrival, start) }
}

// Whether the reader could meet the target.
pub spec fn Reader.meets(self, scan: Scan, arrival: Int) -> Bool {
  any start: Int {
    @may_read(scan, arrival, start) and start + scan.timing.reading <= arrival + scan.timing.target
  }
}

// The same, if they were also approved at the scan's site during `added`.
pub spec fn Reader.would_meet(self, added: Span, scan: Scan, arrival: Int) -> Bool {
  opaque
  @specialties.has(scan.specialty) and any start: Int {
    (any duty in @duties { duty.fits(scan, arrival, start) })
      and start + scan.timing.reading <= arrival + scan.timing.target
      and every time in start..start + scan.timing.reading {
        @is_approved(scan.site, time) or added.from <= time < added.until
      }
  }
}

// Whether the two have the same specialties and duties, whatever their approvals.
pub spec fn Reader.works_like(self, other: Reader) -> Bool {
  identical(@specialties, other.specialties) and identical(@duties, other.duties)
}

// Every reading that the window offers is one that the rule allows.
pub spec fn Reader.allows(self, window: Window, scan: Scan) -> Bool {
  every arrival: Instant {
    if window.can_finish(scan.timing, arrival) { @may_read(scan, arrival, window.start(arrival)) }
  }
}

// One of the reader's windows offers a reading that begins at `start` or sooner.
pub spec fn offers(
  windows: [Window],
  reader: Int,
  scan: Scan,
  arrival: Instant,
  start: Int,
) -> Bool {
  any window in windows {
    window.reader == reader
      and window.can_finish(scan.timing, arrival)
      and window.start(arrival) <= start
  }
}

// Lists everyone's windows for a scan. A window names its reader by position in `readers`.
pub fn windows_for(readers: [Reader], scan: Scan) -> List<Window> {
  claim every window in result {
    window.reader < readers.size and readers[window.reader].allows(window, scan)
  }

  claim every id in 0..readers.size {
    every arrival: Instant {
      every start: Int {
        if readers[id].may_read(scan, arrival, start) { offers(result, id, scan, arrival, start) }
      }
    }
  }

  var windows = List<Window>()
  for at, reader in readers { windows.append(reader.windows(at, scan)) }

  windows
}

// The arrivals in the period whose target this reader could meet, in order.
pub fn Reader.timely_arrivals(self, scan: Scan, period: Span) -> List<Span> {
  claim spans.are_in_order(result) and spans.are_within(result, period)
  claim every arrival: Instant {
    spans.is_in_any(result, arrival) == (period.has(arrival) and @meets(scan, arrival))
  }

  spans.union(@windows(0, scan).filter_map(window => window.timely_arrivals(scan.timing, period)))
}

fn Reader.windows(self, id: Size, scan: Scan) -> List<Window> {
  claim every window in result { window.reader == id and @allows(window, scan) }
  claim every arrival: Instant {
    every start: Int {
      if @may_read(scan, arrival, start) { offers(result, id, scan, arrival, start) }
    }
  }

  if not @specialties.has(scan.specialty) { return [] }
  approved = @approved_spans(scan.site)
  duties = @duties.filter(duty => duty.takes(scan))
  windows = duties.flat_map(duty => duty.windows(id, approved))

  // An allowed reading lies in one joined approval and one shift, and those two make its window.
  prove every arrival: Instant {
    every start: Int {
      if @may_read(scan, arrival, start) { offers(windows, id, scan, arrival, start) }
    }
  } by {
    if approved.first_where(span => span.from <= start < span.until) is some(valid)
        and duties.first_where(
          duty => duty.shifts.any(shift => fits_shift(shift, duty.role, scan, arrival, start))
        ) is some(worked)
        and worked.shifts.first_where(shift => fits_shift(shift, worked.role, scan, arrival, start))
          is some(hours) {
      // Renewals were joined, so no approval carries on where this one ends.
      prove not @is_approved(scan.site, valid.until)
      prove start + scan.timing.reading <= valid.until
      prove window_in(id, worked.role, hours, valid) is some(window)
        and worked.windows(id, approved).has(window)
        and windows.has(window)
    }
  }

  windows
}

fn Duty.windows(self, reader: Size, approved: [Span]) -> List<Window> {
  claim every window in result {
    any shift in @shifts {
      any valid in approved { window_in(reader, @role, shift, valid) == window }
    }
  }

  claim every shift in @shifts {
    every valid in approved {
      if window_in(reader, @role, shift, valid) is some(window) { result.has(window) }
    }
  }

  approved.flat_map(valid => @shifts.filter_map(shift => window_in(reader, @role, shift, valid)))
}

fn Duty.takes(self, scan: Scan) -> Bool {
  claim result == @includes(scan)

  (@sites?.has(scan.site) else true) and (@urgencies?.has(scan.urgency) else true)
}

// An approval and its renewal are joined, so that a reading can cross from one to the other.
fn Reader.approved_spans(self, site: Str) -> List<Span> {
  claim every time: Int { spans.is_in_any(result, time) == @is_approved(site, time) }
  claim every span in result { not @is_approved(site, span.until) }

  spans.union(@approvals.filter(approval => approval.site == site).map(approval => approval.valid))
}

fn window_in(reader: Size, role: Role, shift: Span, approved: Span) -> Window? {
  from = max(shift.from + role.delay(), approved.from)
  until = min(shift.until, approved.until)
  if from < until { Window { reader, role, hours: Span { from, until } } } else { none }
}
