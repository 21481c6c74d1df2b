// These tests import the library by its name, so they see only what another project would.
import cover { Approval, Duty, Reader, Scan, Span, Stretch, Timing, Totals }

test "a caller can build readers without a plan file, and read each kind of answer" {
  period = Span { from: 0, until: 100 }
  timing = Timing { reading: 10, target: 30 }
  scan = Scan { site: "North", kind: "CT", urgency: "stat", specialty: "neuro", timing }
  reader = Reader {
    name: "Ana",
    specialties: ["neuro"],
    approvals: [Approval { site: "North", valid: Span { from: 0, until: 60 } }],
    duties: [Duty { role: :backup(5), shifts: [period] }],
  }

  found = cover.analyze([reader], scan, period)
  expect found.stretches == [
    Stretch { arrivals: Span { from: 0, until: 46 }, cover: :fragile(0) },
    Stretch { arrivals: Span { from: 46, until: 100 }, cover: :uncovered },
  ]
  expect found.totals() == Totals { covered: 0, fragile: 46, uncovered: 54 }
  expect found.at(20) == found.pieces[0].verdict
  expect found.pieces[0].verdict.first.map(window => window.finish(timing, 20)) == 35
}

test "a caller can tell why a plan was refused" {
  expect cover.parse("") fails cover.Invalid { message: "must be JSON, but is empty" }
}

const example: Str = embed "../examples/group.json"

test "a caller can ask which approvals would close a site's gaps" {
  group = cover.parse(example)
  harbor = group.sites[0]
  stat = harbor.scans[0]
  found = cover.approvals(group.readers, harbor, [stat])
  expect found.as_written == cover.analyze(group.readers, stat, harbor.period).totals()

  expect found.rows.size == 1
  row = found.rows[0]
  expect group.readers[row.reader].name == "Ben Okafor" and row.kind is :extend
  expect "{row.dates.from} {row.dates.through}" == "2027-03-15 2027-03-16"

  // His hours, from 18:00 to 04:00 at Harbor, are all that Ana's and Cleo's leave out.
  expect row.left.uncovered == 0 and found.still_uncovered.is_empty()
}

test "a caller's plan follows the leave" {
  leave = `"leave": [{"from": "2027-03-01", "through": "2027-03-31"}]`
  group = cover.parse(example.replace(`"specialties"`, leave + `, "specialties"`))
  harbor = group.sites[0]
  expect cover.analyze(group.readers, harbor.scans[0], harbor.period).stretches
    == [Stretch { arrivals: harbor.period, cover: :uncovered }]
  expect cover.approvals(group.readers, harbor, harbor.scans).rows.is_empty()
}
