// The library's main call: the cover for one kind of scan, at one site and one urgency.
import ./roster { Reader, Scan }
import ./spans { Instant, Span }
import ./timeline { Piece }
import ./verdicts { Cover, Verdict, Window }

part proofs/coverage

// The longest run of arrivals that have the same cover, whoever is first.
pub data Stretch { arrivals: Span, cover: Cover }

// `pieces` maps the arrivals to their first readers, and `stretches` divides them by cover.
pub type Coverage {
  pub readonly scan: Scan,
  pub readonly period: Span,
  pub readonly pieces: List<Piece>,
  pub readonly stretches: List<Stretch>,
}
  claim timeline.fills(@pieces, @period.from, @period.until)
  claim divides(@stretches, @period.from, @period.until)

// Every second from `from` to `until` is in exactly one stretch, and no other second is in any.
pub spec fn divides(stretches: [Stretch], from: Int, until: Int) -> Bool {
  every time: Instant {
    stretches.count(stretch => stretch.arrivals.from <= time < stretch.arrivals.until)
      == if from <= time < until { 1 } else { 0 }
  }
}

// The reading in `first` is allowed, and nobody could begin one sooner. If it's none, nobody could
// read the scan at all.
pub spec fn names_first(first: Window?, readers: [Reader], scan: Scan, arrival: Instant) -> Bool {
  (if first is some(window) {
    window.reader < readers.size
      and readers[window.reader].may_read(scan, arrival, window.start(arrival))
  } else {
    true
  })
    and every id in 0..readers.size {
      every start: Int {
        if readers[id].may_read(scan, arrival, start) {
          first is some(window) and window.start(arrival) <= start
        }
      }
    }
}

pub spec fn meets_target(readers: [Reader], id: Size, scan: Scan, arrival: Instant) -> Bool {
  id < readers.size and any start: Int {
    readers[id].may_read(scan, arrival, start)
      and start + scan.timing.reading <= arrival + scan.timing.target
  }
}

pub spec fn counts_readers(cover: Cover, readers: [Reader], scan: Scan, arrival: Instant) -> Bool {
  match cover {
    :uncovered => every id: Size { not meets_target(readers, id, scan, arrival) }
    :fragile(sole) => every id: Size { meets_target(readers, id, scan, arrival) == (id == sole) }
    :covered => any one: Size {
      any another: Size {
        one != another
          and meets_target(readers, one, scan, arrival)
          and meets_target(readers, another, scan, arrival)
      }
    }
  }
}

// Whether the period has an arrival whose target nobody could meet.
pub spec fn has_gap(readers: [Reader], scan: Scan, period: Span) -> Bool {
  opaque
  any arrival: Instant {
    period.has(arrival) and counts_readers(:uncovered, readers, scan, arrival)
  }
}

// How many people could meet the target, counting no further than two.
pub spec fn depth(readers: [Reader], scan: Scan, arrival: Int) -> Int {
  opaque

  claim 0 <= result <= 2

  min(readers.count(reader => reader.meets(scan, arrival)), 2)
}

pub spec fn level_of(cover: Cover) -> Int {
  match cover {
    :uncovered => 0
    :fragile(_) => 1
    :covered => 2
  }
}

pub spec fn gives_depths(stretches: [Stretch], readers: [Reader], scan: Scan) -> Bool {
  every stretch in stretches {
    every arrival in stretch.arrivals.from..stretch.arrivals.until {
      depth(readers, scan, arrival) == level_of(stretch.cover)
    }
  }
}

// Judges every arrival in the period. Shifts after the period count too, since a scan can wait.
pub fn analyze(readers: [Reader], scan: Scan, period: Span) -> Coverage {
  claim result.scan == scan and result.period == period
  claim every piece in result.pieces {
    every arrival: Instant {
      if piece.arrivals.has(arrival) {
        names_first(piece.verdict.first, readers, scan, arrival)
          and counts_readers(piece.verdict.cover, readers, scan, arrival)
      }
    }
  }

  claim every stretch in result.stretches {
    every arrival: Instant {
      if stretch.arrivals.has(arrival) { counts_readers(stretch.cover, readers, scan, arrival) }
    }
  }

  claim has_gap(readers, scan, period)
    == any stretch in result.stretches { stretch.cover is :uncovered }

  // The claims about approvals are in these terms, so this ties them to what `gaps` prints.
  claim gives_depths(result.stretches, readers, scan)
  claim every totals: Totals {
    if totals.adds_up(result.stretches) { totals.are_for(readers, scan, period) }
  }

  windows = roster.windows_for(readers, scan)
  pieces = timeline.map_arrivals(windows, scan.timing, period)
  prove every piece in pieces {
    every arrival: Instant {
      if piece.arrivals.has(arrival) {
        names_first(piece.verdict.first, readers, scan, arrival)
          and counts_readers(piece.verdict.cover, readers, scan, arrival)
      }
    }
  } by {
    windows_stand_for_readers(piece.verdict, windows, readers, scan, arrival)
  }

  stretches = join_by_cover(pieces, period)
  proof gaps_are_uncovered_stretches(stretches, readers, scan, period)
  proof stretches_give_depths(stretches, readers, scan)
  proof totals_count_seconds(stretches, readers, scan, period)
  Coverage { scan, period, pieces, stretches }
}

fn join_by_cover(pieces: [Piece], period: Span) -> List<Stretch> {
  proved require timeline.fills(pieces, period.from, period.until)
  claim divides(result, period.from, period.until)
  claim every stretch in result { stretch.follows(pieces) }
  claim every i in 1..result.size { result[i - 1].cover != result[i].cover }

  var stretches = List<Stretch>(), from = period.from
  for at, piece in pieces {
    invariant period.from <= from and divides(stretches, period.from, from)
    invariant if at < pieces.size { from <= pieces[at].arrivals.from } else { from == period.until }
    invariant if at < pieces.size and stretches.last() is some(last) {
      last.cover != pieces[at].verdict.cover
    }

    invariant every arrival: Instant {
      if at < pieces.size and from <= arrival < pieces[at].arrivals.from {
        has_cover(pieces, arrival, pieces[at].verdict.cover)
      }
    }

    cover = piece.verdict.cover
    if pieces.get(at + 1) is some(next) and next.verdict.cover == cover { continue }
    stretches.push(Stretch { arrivals: Span { from, until: piece.arrivals.until }, cover })
    from = piece.arrivals.until
  }

  stretches
}

// Returns none for an arrival outside the period.
pub fn Coverage.at(self, arrival: Instant) -> Verdict? {
  claim (result is not none) == @period.has(arrival)
  claim if result is some(verdict) {
    any piece in @pieces { piece.arrivals.has(arrival) and piece.verdict == verdict }
  }

  if not @period.has(arrival) { return none }
  @pieces[@pieces.partition_point(piece => piece.arrivals.until <= arrival)].verdict
}

// How many seconds of the period have each kind of cover.
pub data Totals { covered: Int, fragile: Int, uncovered: Int }

pub spec fn Totals.adds_up(self, stretches: [Stretch]) -> Bool {
  @covered == seconds_in(stretches.filter(stretch => stretch.cover is :covered))
    and @fragile == seconds_in(stretches.filter(stretch => stretch.cover is :fragile(_)))
    and @uncovered == seconds_in(stretches.filter(stretch => stretch.cover is :uncovered))
}

pub spec fn seconds_in(stretches: [Stretch]) -> Int {
  stretches.sum(stretch => stretch.arrivals.until - stretch.arrivals.from)
}

// The seconds of the period that are uncovered at depth 0, fragile at 1 or covered at 2.
pub spec fn seconds_at(level: Int, readers: [Reader], scan: Scan, period: Span) -> Int {
  opaque
  range_list(period.from, period.until).count(arrival => depth(readers, scan, arrival) == level)
}

pub spec fn Totals.are_for(self, readers: [Reader], scan: Scan, period: Span) -> Bool {
  @uncovered == seconds_at(0, readers, scan, period)
    and @fragile == seconds_at(1, readers, scan, period)
    and @covered == seconds_at(2, readers, scan, period)
}

pub fn Coverage.totals(self) -> Totals {
  claim result.adds_up(@stretches)
  claim (result.uncovered > 0) == any stretch in @stretches { stretch.cover is :uncovered }

  var totals = Totals { covered: 0, fragile: 0, uncovered: 0 }
  for stretch in @stretches {
    match stretch.cover {
      :covered => totals.covered += stretch.arrivals.seconds()
      :fragile(_) => totals.fragile += stretch.arrivals.seconds()
      :uncovered => totals.uncovered += stretch.arrivals.seconds()
    }
  }

  totals
}
