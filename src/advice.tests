import random { Rng }
import ./roster { Approval, Duty }
import ./samples { head_scan, hour, hours, instant_scan, north, on_duty, on_shift }

const period = hours(0, 48)
const lapsed = hours(-48, -24)

fn listed(readers: [Reader], extend_only: Bool = false) -> List<Size> {
  advise(readers, north(period), [instant_scan], extend_only).rows.map(row => row.reader)
}

test "an hour less uncovered beats any amount less fragile" {
  working = on_shift(hours(0, 20), [period])
  expect listed([working, on_shift(hours(0, 21)), on_shift(hours(30, 32))]) == [2, 1]
}

test "a tie goes to the least fragile time, then to an extension, then to the first in the plan" {
  working = on_shift(hours(0, 1), [period])
  new = on_shift(hours(1, 9))
  extension = on_shift(hours(1, 9), [lapsed])
  expect listed([working, extension, on_shift(hours(0, 9))]) == [2, 1]
  expect listed([new, new, extension]) == [2, 0]
}

test "a reader whose hours were taken by the rows above falls behind" {
  readers = [on_shift(hours(0, 10)), on_shift(hours(0, 9)), on_shift(hours(20, 21))]
  expect listed(readers) == [0, 2, 1]
}

test "a new reader can be left out of the choosing" {
  readers = [on_shift(hours(0, 10)), on_shift(hours(0, 9), [lapsed])]
  expect listed(readers, extend_only: true) == [1]
}

test "with no readers or no scans, there are no rows" {
  expect listed([]).is_empty()
  expect advise([on_shift(hours(0, 9))], north(period), [], false) == Advice {
    as_written: Totals { covered: 0, fragile: 0, uncovered: 0 },
    rows: [],
    still_uncovered: [],
  }
}

// Shifts are in blocks of four hours, so that readers often tie.
fn drawn_reader(edit rng: Rng) -> Reader {
  shifts = List.filled_by(rng.between(1, 3), _ => {
    block = rng.below(13)
    hours(block * 4, (block + rng.between(1, 3)) * 4)
  })

  Reader {
    ..on_duty([Duty { shifts }], rng.sample([lapsed, hours(0, 24), hours(24, 48)], rng.below(2))),
    specialties: rng.sample(["neuro", "chest"], rng.between(1, 2)),
  }
}

// The uncovered time and the fragile time, from a whole analysis.
fn time_left(readers: [Reader], scans: [Scan]) -> (Int, Int) {
  totals = scans.map(each => coverage.analyze(readers, each, period).totals())
  (totals.sum(each => each.uncovered), totals.sum(each => each.fragile))
}

test "a long list is the one that comes of trying every reader for every row" (
  seed: Int,
  extend_only: Bool,
) {
  var rng = random.new(seed)
  var readers = List.filled_by(16, _ => drawn_reader(edit rng))
  chest = Scan { ..head_scan(reading: 1, target: 4 * hour + 1), specialty: "chest" }
  scans = [instant_scan, chest]
  found = advise(readers, north(period), scans, extend_only)

  var expected = List<(Int, Int, Bool, Size)>()
  loop {
    var tries = List<(Int, Int, Bool, Size)>()
    for id, tried in readers {
      is_new = tried.approvals.is_empty()
      if is_new and extend_only { continue }
      var trial = copy readers
      trial[id].approvals.push(Approval { site: "North", valid: hours(-999, 999) })
      (uncovered, fragile) = time_left(trial, scans)
      tries.push((uncovered, fragile, is_new, id))
    }

    best = tries.sorted().first() else break
    if (best.0, best.1) == time_left(readers, scans) { break }
    expected.push(best)
    readers[best.3].approvals.push(Approval { site: "North", valid: hours(-999, 999) })
  }

  expect found.rows.map(row => (row.left.uncovered, row.left.fragile, row.kind is :new, row.reader))
    == expected
}
