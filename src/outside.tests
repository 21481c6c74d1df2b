// These tests import the library by its name, so they see only what another project would.
import cover { Approval, Duty, Reader, Scan, Span, Stretch, Timing, Totals }

test "a caller can build readers without a plan file, and read each kind of answer" {
  period = Span { from: 0, until: 100 }
  timing = Timing { reading: 10, target: 30 }
  scan = Scan { site: "North", kind: "CT", urgency: "stat", specialty: "neuro", timing }
  reader = Reader {
    name: "Ana",
    specialties: ["neuro"],
    approvals: [Approval { site: "North", valid: Span { from: 0, until: 60 } }],
    duties: [Duty { role: :backup(5), shifts: [period] }],
  }

  found = cover.analyze([reader], scan, period)
  expect found.stretches == [
    Stretch { arrivals: Span { from: 0, until: 46 }, cover: :fragile(0) },
    Stretch { arrivals: Span { from: 46, until: 100 }, cover: :uncovered },
  ]
  expect found.totals() == Totals { covered: 0, fragile: 46, uncovered: 54 }
  expect found.at(20) == found.pieces[0].verdict
  expect found.pieces[0].verdict.first.map(window => window.finish(timing, 20)) == 35
}

test "a caller can tell why a plan was refused" {
  expect cover.parse("") fails cover.Invalid { message: "must be JSON, but is empty" }
}
