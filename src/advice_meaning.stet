// What the rows promise, in terms of readers and arrivals. The claims in advice.stet name these.
part of advice

spec fn may_be_listed(reader: Reader, site: Site, extend_only: Bool) -> Bool {
  not extend_only or reader.has_approval(site.name)
}

spec fn is_eligible(
  id: Size,
  kind: Kind,
  readers: [Reader],
  site: Site,
  extend_only: Bool,
) -> Bool {
  id < readers.size
    and may_be_listed(readers[id], site, extend_only)
    and (kind is :extend) == readers[id].has_approval(site.name)
}

// A row's dates mean what they would in a plan.
spec fn approves(row: Row, id: Int, time: Int, site: Site) -> Bool {
  row.reader == id
    and calendar.date_begins(row.dates.from, site.clock) <= time
    and time < calendar.date_ends(row.dates.through, site.clock)
}

// Whether `amended` is the readers with the rows added. Approvals at other sites may differ too.
spec fn have_rows(amended: [Reader], rows: [Row], readers: [Reader], site: Site) -> Bool {
  amended.size == readers.size and every id in 0..readers.size {
    amended[id].works_like(readers[id]) and every time: Int {
      amended[id].is_approved(site.name, time)
        == (readers[id].is_approved(site.name, time)
          or any row in rows { approves(row, id, time, site) })
    }
  }
}

// Whether the totals are the sums of those that `coverage.analyze` gives for the scans.
spec fn are_sums(totals: Totals, readers: [Reader], scans: [Scan], period: Span) -> Bool {
  totals.uncovered == scans.sum(scan => seconds_at(0, readers, scan, period))
    and totals.fragile == scans.sum(scan => seconds_at(1, readers, scan, period))
    and totals.covered == scans.sum(scan => seconds_at(2, readers, scan, period))
}

// Whether any arrival has better cover with `one` than with `other`.
spec fn is_deeper(one: [Reader], other: [Reader], scans: [Scan], period: Span) -> Bool {
  any scan in scans {
    any arrival: Instant {
      period.has(arrival) and depth(one, scan, arrival) > depth(other, scan, arrival)
    }
  }
}

// With the row and those above it added, the totals are just what the row says.
spec fn is_borne_out(row: Row, above: [Row], readers: [Reader], site: Site, scans: [Scan]) -> Bool {
  opaque
  every amended: List<Reader> {
    if have_rows(amended, above + [row], readers, site) {
      are_sums(row.left, amended, scans, site.period)
    }
  }
}

spec fn improves_cover(
  row: Row,
  above: [Row],
  readers: [Reader],
  site: Site,
  scans: [Scan],
) -> Bool {
  opaque
  every before: List<Reader> {
    every after: List<Reader> {
      if have_rows(before, above, readers, site)
          and have_rows(after, above + [row], readers, site) {
        is_deeper(after, before, scans, site.period)
      }
    }
  }
}

// Whether `other` is the readers with any approvals at all, for those who may be listed.
spec fn are_reapproved(other: [Reader], readers: [Reader], site: Site, extend_only: Bool) -> Bool {
  other.size == readers.size and every id in 0..readers.size {
    other[id].works_like(readers[id])
      and (may_be_listed(readers[id], site, extend_only) or identical(other[id], readers[id]))
  }
}

// No approvals at all would give any arrival better cover than the rows do.
spec fn leave_no_gain(
  rows: [Row],
  readers: [Reader],
  site: Site,
  scans: [Scan],
  extend_only: Bool,
) -> Bool {
  opaque
  every amended: List<Reader> {
    every other: List<Reader> {
      if have_rows(amended, rows, readers, site)
          and are_reapproved(other, readers, site, extend_only) {
        not is_deeper(other, amended, scans, site.period)
      }
    }
  }
}

// The gaps are just the scans that have uncovered time once the rows are added, with that time.
spec fn are_left(gaps: [Gap], rows: [Row], readers: [Reader], site: Site, scans: [Scan]) -> Bool {
  opaque
  every amended: List<Reader> {
    if have_rows(amended, rows, readers, site) {
      every gap: Gap {
        gaps.has(gap)
          == (scans.has(gap.scan)
            and 0 < gap.seconds == seconds_at(0, amended, gap.scan, site.period))
      }
    }
  }
}
