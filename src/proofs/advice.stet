part of advice

// Whether there's a tally for each scan, which is right for these readers.
spec fn follow(tallies: [Tally], readers: [Reader], scans: [Scan], period: Span) -> Bool {
  tallies.size == scans.size and every at in 0..scans.size {
    tallies[at].scan == scans[at]
      and tallies[at].period == period
      and tallies[at].describes(readers)
  }
}

spec fn has_gain(reader: Size, tallies: [Tally]) -> Bool {
  any tally in tallies { tally.has_gain(reader) }
}

spec fn is_candidate(reader: Int, candidates: [Candidate]) -> Bool {
  any candidate in candidates { candidate.reader == reader }
}

spec fn has_person(candidates: [Candidate], wanted: Candidate) -> Bool {
  any candidate in candidates {
    candidate.reader == wanted.reader and candidate.kind == wanted.kind
  }
}

spec fn are_same_people(one: [Candidate], other: [Candidate]) -> Bool {
  (every candidate in one { has_person(other, candidate) })
    and every candidate in other { has_person(one, candidate) }
}

// Whether the candidates are just the readers who may be listed.
spec fn are_eligible(
  candidates: [Candidate],
  readers: [Reader],
  site: Site,
  extend_only: Bool,
) -> Bool {
  (every candidate in candidates {
    is_eligible(candidate.reader, candidate.kind, readers, site, extend_only)
  })
    and every id in 0..readers.size {
      if may_be_listed(readers[id], site, extend_only) { is_candidate(id, candidates) }
    }
}

spec fn are_tally_sums(totals: Totals, tallies: [Tally], readers: [Reader]) -> Bool {
  totals.uncovered == tallies.sum(tally => seconds_at(0, readers, tally.scan, tally.period))
    and totals.fragile == tallies.sum(tally => seconds_at(1, readers, tally.scan, tally.period))
    and totals.covered == tallies.sum(tally => seconds_at(2, readers, tally.scan, tally.period))
}

proof fn sums_add_up(
  totals: Totals,
  tallies: [Tally],
  readers: [Reader],
  scans: [Scan],
  period: Span,
) {
  require follow(tallies, readers, scans, period) and are_tally_sums(totals, tallies, readers)
  claim are_sums(totals, readers, scans, period)
}

proof fn uncovered_time_means_gap(readers: [Reader], scans: [Scan], period: Span) {
  require readers.size <= 1 << 56
  claim (scans.sum(scan => seconds_at(0, readers, scan, period)) > 0)
    == any scan in scans { coverage.has_gap(readers, scan, period) }

  prove every scan in scans {
    seconds_at(0, readers, scan, period) >= 0
      and (seconds_at(0, readers, scan, period) > 0) == coverage.has_gap(readers, scan, period)
  } by {
    coverage.gap_has_seconds(readers, scan, period)
  }
}

proof fn dates_bring_gain(
  approved: Reader,
  valid: Span,
  readers: [Reader],
  id: Size,
  scan: Scan,
  period: Span,
) {
  require id < readers.size and approved.works_like(readers[id])
  require every arrival: Instant {
    approved.meets(scan, arrival) == readers[id].would_meet(valid, scan, arrival)
      and if period.has(arrival) and would_help(readers, id, scan, arrival) {
        approved.meets(scan, arrival)
      }
  }

  claim brings_gain(approved, readers, id, scan, period)
}

proof fn gain_deepens(
  approved: Reader,
  readers: [Reader],
  id: Size,
  tallies: [Tally],
  scans: [Scan],
  period: Span,
) {
  require id < readers.size and follow(tallies, readers, scans, period) and has_gain(id, tallies)
  require every at in 0..scans.size { brings_gain(approved, readers, id, scans[at], period) }
  claim is_deeper(readers.with_item_at(id, approved), readers, scans, period)

  if tallies.find_where(each => each.has_gain(id)) is some(at) {
    tally.gain_is_help(tallies[at], readers, id)
    prove every arrival: Instant {
      if period.has(arrival) and would_help(readers, id, scans[at], arrival) {
        depth(readers.with_item_at(id, approved), scans[at], arrival)
          > depth(readers, scans[at], arrival)
      }
    }
  }
}

// It doesn't matter how the rows were added.
proof fn amendments_agree(
  one: [Reader],
  other: [Reader],
  rows: [Row],
  readers: [Reader],
  site: Site,
  scans: [Scan],
) {
  require have_rows(one, rows, readers, site) and have_rows(other, rows, readers, site)
  require every scan in scans { scan.site == site.name }
  claim every scan in scans {
    (every arrival: Int { depth(one, scan, arrival) == depth(other, scan, arrival) })
      and every level in 0..3 {
        seconds_at(level, one, scan, site.period) == seconds_at(level, other, scan, site.period)
      }
  } by {
    coverage.same_approvals_same_cover(one, other, scan, site.period)
  }
}

proof fn row_is_right(
  row: Row,
  above: [Row],
  before: [Reader],
  after: [Reader],
  readers: [Reader],
  site: Site,
  scans: [Scan],
) {
  require have_rows(before, above, readers, site) and have_rows(after, [row], before, site)
  require are_sums(row.left, after, scans, site.period)
    and is_deeper(after, before, scans, site.period)
  require every scan in scans { scan.site == site.name }
  claim have_rows(after, above + [row], readers, site)
  claim is_borne_out(row, above, readers, site, scans)
  claim improves_cover(row, above, readers, site, scans)

  prove have_rows(after, above + [row], readers, site)
  prove every amended: List<Reader> {
    if have_rows(amended, above + [row], readers, site) {
      are_sums(row.left, amended, scans, site.period)
    }
  } by {
    amendments_agree(amended, after, above + [row], readers, site, scans)
  }

  prove every earlier: List<Reader> {
    every later: List<Reader> {
      if have_rows(earlier, above, readers, site)
          and have_rows(later, above + [row], readers, site) {
        is_deeper(later, earlier, scans, site.period)
      }
    }
  } by {
    amendments_agree(earlier, before, above, readers, site, scans)
  }
}

proof fn nobody_is_left(
  candidates: [Candidate],
  tallies: [Tally],
  last: [Reader],
  rows: [Row],
  readers: [Reader],
  site: Site,
  scans: [Scan],
  extend_only: Bool,
) {
  require have_rows(last, rows, readers, site) and follow(tallies, last, scans, site.period)
  require are_eligible(candidates, readers, site, extend_only)
  require every candidate in candidates { not has_gain(candidate.reader, tallies) }
  require every scan in scans { scan.site == site.name }
  claim leave_no_gain(rows, readers, site, scans, extend_only)

  prove every at in 0..scans.size {
    every id in 0..readers.size {
      if may_be_listed(readers[id], site, extend_only) {
        every arrival: Instant {
          if site.period.has(arrival) { not would_help(last, id, scans[at], arrival) }
        }
      }
    }
  }

  prove every amended: List<Reader> {
    every other: List<Reader> {
      if have_rows(amended, rows, readers, site)
          and are_reapproved(other, readers, site, extend_only) {
        not is_deeper(other, amended, scans, site.period)
      }
    }
  } by {
    amendments_agree(amended, last, rows, readers, site, scans)
    prove every scan in scans {
      every arrival: Instant {
        if site.period.has(arrival) { depth(other, scan, arrival) <= depth(last, scan, arrival) }
      }
    } by {
      nobody_does_better(other, last, rows, readers, site, scan, arrival, extend_only)
    }
  }
}

proof fn nobody_does_better(
  other: [Reader],
  last: [Reader],
  rows: [Row],
  readers: [Reader],
  site: Site,
  scan: Scan,
  arrival: Instant,
  extend_only: Bool,
) {
  require have_rows(last, rows, readers, site) and are_reapproved(other, readers, site, extend_only)
  require scan.site == site.name and every id in 0..readers.size {
    if may_be_listed(readers[id], site, extend_only) { not would_help(last, id, scan, arrival) }
  }

  claim depth(other, scan, arrival) <= depth(last, scan, arrival)

  if depth(last, scan, arrival) < 2 {
    prove every id in 0..readers.size {
      if other[id].meets(scan, arrival) { last[id].meets(scan, arrival) }
    }
  }
}

spec fn are_tally_gaps(gaps: [Gap], tallies: [Tally], readers: [Reader]) -> Bool {
  every gap: Gap {
    gaps.has(gap) == any tally in tallies {
      tally.scan == gap.scan and 0 < gap.seconds == seconds_at(0, readers, tally.scan, tally.period)
    }
  }
}

proof fn gaps_are_left(
  gaps: [Gap],
  tallies: [Tally],
  last: [Reader],
  rows: [Row],
  readers: [Reader],
  site: Site,
  scans: [Scan],
) {
  require have_rows(last, rows, readers, site) and follow(tallies, last, scans, site.period)
  require are_tally_gaps(gaps, tallies, last) and every scan in scans { scan.site == site.name }
  claim are_left(gaps, rows, readers, site, scans)

  prove every amended: List<Reader> {
    if have_rows(amended, rows, readers, site) {
      every scan in scans {
        seconds_at(0, amended, scan, site.period) == seconds_at(0, last, scan, site.period)
      }
    }
  } by {
    amendments_agree(amended, last, rows, readers, site, scans)
  }
}
