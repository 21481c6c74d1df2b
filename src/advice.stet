// Says which further approvals at a site would close its gaps.
import ./coverage { Totals }
import ./dating { Dates, Need }
import ./plan { Site }
import ./roster { Reader, Scan }
import ./spans
import ./tally { Tally }

// It's `extend` for a reader who has any approval at the site, whatever its dates.
pub type Kind = extend | new

// One approval to add. `left` has the totals once it and the rows above it are added.
pub data Row { reader: Size, kind: Kind, dates: Dates, left: Totals }

pub data Gap { scan: Scan, seconds: Int }

// Totals are sums over the scans. `still_uncovered` is what's left after the last row.
pub data Advice { as_written: Totals, rows: List<Row>, still_uncovered: List<Gap> }

// Lists the reader who would help most, again and again, until nobody would improve any cover.
pub fn advise(readers: [Reader], site: Site, scans: [Scan], extend_only: Bool) -> Advice {
  require every scan in scans { scan.site == site.name }

  var tallies = scans.map(scan => Tally(readers, scan, site.period))
  var candidates = List<Candidate>()
  for id, reader in readers {
    kind: Kind = if reader.has_approval(site.name) { :extend } else { :new }
    if kind is :extend or not extend_only { candidates.push(weigh(id, kind, tallies)) }
  }

  as_written = sum_of(tallies)
  var rows = List<Row>()
  while choose(edit candidates, tallies) is some(best) {
    needs = tallies.map(tally => Need { scan: tally.scan, arrivals: tally.gain(best.reader) })
    dates = dating.dates_for(needs, readers[best.reader], site)
    for edit tally in tallies { tally.approve(best.reader) }
    rows.push(Row { reader: best.reader, kind: best.kind, dates, left: sum_of(tallies) })
  }

  gaps = tallies.map(tally => Gap { scan: tally.scan, seconds: tally.totals().uncovered })
  Advice { as_written, rows, still_uncovered: gaps.filter(gap => gap.seconds > 0) }
}

// The seconds of arrivals whose cover a reader would improve, and how many of those are uncovered.
data Candidate { reader: Size, kind: Kind, improved: Int, closed: Int }

fn weigh(reader: Size, kind: Kind, tallies: [Tally]) -> Candidate {
  Candidate {
    reader,
    kind,
    improved: tallies.sum(tally => spans.total_seconds(tally.gain(reader))),
    closed: tallies.sum(tally => spans.total_seconds(tally.gaps_closed(reader))),
  }
}

// The lowest is listed first. Of two who close as much, the one who improves more leaves less
// fragile time.
fn Candidate.rank(self) -> (Int, Int, Bool, Int) { (-@closed, -@improved, @kind is :new, @reader) }

// Returns none if nobody would improve any cover. As rows are added, a candidate's figures can only
// fall, so there's no need to weigh again anyone whose old figures already lose.
fn choose(edit candidates: List<Candidate>, tallies: [Tally]) -> Candidate? {
  candidates.sort_by(candidate => candidate.rank())
  var best: Candidate? = none
  for edit candidate in candidates {
    if best is some(leader) and leader.rank() < candidate.rank() { break }
    candidate = weigh(candidate.reader, candidate.kind, tallies)
    if candidate.improved == 0 { continue }
    if best is some(leader) and leader.rank() < candidate.rank() { continue }
    best = candidate
  }

  best
}

fn sum_of(tallies: [Tally]) -> Totals {
  totals = tallies.map(tally => tally.totals())
  Totals {
    covered: totals.sum(each => each.covered),
    fragile: totals.sum(each => each.fragile),
    uncovered: totals.sum(each => each.uncovered),
  }
}
