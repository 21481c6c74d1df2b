// Says which further approvals at a site would close its gaps.
import ./calendar { Dates }
import ./coverage { Totals, depth, seconds_at }
import ./dating { Need }
import ./roster { Reader, Scan }
import ./sites { Site }
import ./spans { Instant, Span }
import ./tally { Tally, brings_gain, would_help }

part advice_meaning, proofs/advice

// It's `extend` for a reader who has any approval at the site, whatever its dates.
pub type Kind = extend | new

// One approval to add. `left` has the totals once it and the rows above it are added.
pub data Row { reader: Size, kind: Kind, dates: Dates, left: Totals }

pub data Gap { scan: Scan, seconds: Int }

// Totals are sums over the scans. `still_uncovered` is what's left after the last row.
pub data Advice { as_written: Totals, rows: List<Row>, still_uncovered: List<Gap> }

// Lists the reader who would help most, again and again, until nobody would improve any cover.
pub fn advise(readers: [Reader], site: Site, scans: [Scan], extend_only: Bool) -> Advice {
  require every scan in scans { scan.site == site.name }
  claim are_sums(result.as_written, readers, scans, site.period)
  claim (result.as_written.uncovered > 0)
    == any scan in scans { coverage.has_gap(readers, scan, site.period) }

  claim every row in result.rows {
    is_eligible(row.reader, row.kind, readers, site, extend_only)
  }

  // Each row's totals are exact, each improves some cover, and after the last nothing could.
  claim every at in 0..result.rows.size {
    is_borne_out(result.rows[at], result.rows[..at], readers, site, scans)
      and improves_cover(result.rows[at], result.rows[..at], readers, site, scans)
  }

  claim leave_no_gain(result.rows, readers, site, scans, extend_only)
  claim are_left(result.still_uncovered, result.rows, readers, site, scans)

  var tallies = scans.map(scan => Tally(readers, scan, site.period))
  var candidates = candidates_at(site, readers, extend_only, tallies)
  as_written = sum_of(tallies)
  proof sums_add_up(as_written, tallies, readers, scans, site.period)
  proof uncovered_time_means_gap(readers, scans, site.period)

  var amended = copy readers, rows = List<Row>()
  loop {
    // The tallies count each listed reader as always approved, and `amended` has just the rows'
    // dates. Those bring the whole gain, so both give every arrival the same cover.
    invariant have_rows(amended, rows, readers, site)
      and follow(tallies, amended, scans, site.period)
    invariant are_eligible(candidates, readers, site, extend_only)

    best = choose(edit candidates, tallies) else break
    spec before = amended
    row = add_row(best, edit amended, edit tallies, site, proof_only(scans))
    proof row_is_right(row, rows, before, amended, readers, site, scans)
    rows.push(row)
  }

  proof nobody_is_left(candidates, tallies, amended, rows, readers, site, scans, extend_only)
  still_uncovered = gaps_in(tallies)
  proof gaps_are_left(still_uncovered, tallies, amended, rows, readers, site, scans)
  Advice { as_written, rows, still_uncovered }
}

// Dates the chosen reader's approval, and adds it to the readers and to their tallies.
fn add_row(
  chosen: Candidate,
  edit readers: List<Reader>,
  edit tallies: List<Tally>,
  site: Site,
  scans: ProofOnly<[Scan]>,
) -> Row {
  proved require follow(tallies, readers, scans, site.period)
    and every scan in scans { scan.site == site.name }
  proved require chosen.reader < readers.size and has_gain(chosen.reader, tallies)
  claim result.reader == chosen.reader and result.kind == chosen.kind
  claim have_rows(readers, [result], old readers, site)
  claim follow(tallies, readers, scans, site.period)
  claim are_sums(result.left, readers, scans, site.period)
  claim is_deeper(readers, old readers, scans, site.period)

  id = chosen.reader
  needs = tallies.map(tally => Need { scan: tally.scan, arrivals: tally.gain(id) })
  dates = dating.dates_for(needs, readers[id], site)
  valid = dates.valid_at(site) else panic("dates that meet a need have some time in them")
  approved = readers[id].with_approval(site.name, valid)
  prove every at in 0..scans.size {
    brings_gain(approved, readers, id, scans[at], site.period)
  } by {
    dates_bring_gain(approved, valid, readers, id, scans[at], site.period)
  }

  proof gain_deepens(approved, readers, id, tallies, scans, site.period)
  for edit tally in tallies { tally.approve(id) }

  readers[id] = approved
  left = sum_of(tallies)
  proof sums_add_up(left, tallies, readers, scans, site.period)
  Row { reader: id, kind: chosen.kind, dates, left }
}

// The seconds of arrivals whose cover a reader would improve, and how many of those are uncovered.
data Candidate { reader: Size, kind: Kind, improved: Int, closed: Int }

fn candidates_at(
  site: Site,
  readers: [Reader],
  extend_only: Bool,
  tallies: [Tally],
) -> List<Candidate> {
  claim are_eligible(result, readers, site, extend_only)

  var candidates = List<Candidate>()
  for id, reader in readers {
    kind: Kind = if reader.has_approval(site.name) { :extend } else { :new }
    if kind is :extend or not extend_only { candidates.push(weigh(id, kind, tallies)) }
  }

  candidates
}

fn weigh(reader: Size, kind: Kind, tallies: [Tally]) -> Candidate {
  claim result.reader == reader and result.kind == kind
  claim (result.improved != 0) == has_gain(reader, tallies)

  Candidate {
    reader,
    kind,
    improved: tallies.sum(tally => spans.total_seconds(tally.gain(reader))),
    closed: tallies.sum(tally => spans.total_seconds(tally.gaps_closed(reader))),
  }
}

// The lowest is listed first. Of two who close as much, the one who improves more leaves less
// fragile time.
fn Candidate.rank(self) -> (Int, Int, Bool, Int) { (-@closed, -@improved, @kind is :new, @reader) }

// Returns none if nobody would improve any cover. As rows are added, a candidate's figures can only
// fall, so there's no need to weigh again anyone whose old figures already lose.
fn choose(edit candidates: List<Candidate>, tallies: [Tally]) -> Candidate? {
  claim are_same_people(candidates, old candidates)
  claim match result {
    some(best) => has_gain(best.reader, tallies) and has_person(candidates, best)
    none => every candidate in candidates { not has_gain(candidate.reader, tallies) }
  }

  candidates.sort_by(candidate => candidate.rank())
  var best: Candidate? = none
  for edit candidate in candidates {
    if best is some(leader) and leader.rank() < candidate.rank() { break }
    candidate = weigh(candidate.reader, candidate.kind, tallies)
    if candidate.improved == 0 { continue }
    if best is some(leader) and leader.rank() < candidate.rank() { continue }
    best = candidate
  }

  best
}

fn sum_of(tallies: [Tally]) -> Totals {
  claim every readers: List<Reader> {
    if every tally in tallies { tally.describes(readers) } {
      are_tally_sums(result, tallies, readers)
    }
  }

  totals = tallies.map(tally => tally.totals())
  Totals {
    covered: totals.sum(each => each.covered),
    fragile: totals.sum(each => each.fragile),
    uncovered: totals.sum(each => each.uncovered),
  }
}

fn gaps_in(tallies: [Tally]) -> List<Gap> {
  claim every readers: List<Reader> {
    if every tally in tallies { tally.describes(readers) } {
      are_tally_gaps(result, tallies, readers)
    }
  }

  tallies
    .map(tally => Gap { scan: tally.scan, seconds: tally.totals().uncovered })
    .filter(gap => gap.seconds > 0)
}
