const head = Scan {
  site: "North",
  kind: "CT head",
  urgency: "stat",
  specialty: "neuro",
  timing: Timing { reading: 20, target: 60 },
}

fn span(from: Instant, until: Instant) -> Span { Span { from, until } }

fn ana(duty: Duty, approved: [Span]) -> Reader {
  approvals = approved.map(valid => Approval { site: "North", valid })
  Reader { name: "Ana", specialties: ["neuro"], approvals, duties: [duty] }
}

fn hours(reader: Reader, scan: Scan) -> List<Span> {
  windows_for([reader], scan).map(window => window.hours)
}

test "a reader needs the specialty, and an approval at that site" {
  reader = ana(Duty { shifts: [span(0, 100)] }, [span(0, 999)])
  expect hours(reader, head) == [span(0, 100)]
  expect hours(reader, Scan { ..head, specialty: "chest" }).is_empty()
  expect hours(reader, Scan { ..head, site: "South" }).is_empty()
}

test "a lapse in approval splits a shift, and a renewal doesn't" {
  duty = Duty { shifts: [span(0, 100)] }
  expect hours(ana(duty, [span(51, 90), span(10, 50)]), head) == [span(10, 50), span(51, 90)]
  expect hours(ana(duty, [span(50, 90), span(10, 50)]), head) == [span(10, 90)]
}

test "two shifts in a row stay apart" {
  shifts: List<Span> = [span(0, 100), span(100, 200)]
  expect hours(ana(Duty { shifts }, [span(0, 999)]), head) == shifts
}

test "a duty may be limited to some sites or urgencies" {
  duty = Duty { shifts: [span(0, 100)], sites: ["North"], urgencies: ["stat"] }
  expect hours(ana(duty, [span(0, 999)]), head) == [span(0, 100)]
  expect hours(ana(Duty { ..duty, sites: ["South"] }, [span(0, 999)]), head).is_empty()
  expect hours(ana(Duty { ..duty, urgencies: ["routine"] }, [span(0, 999)]), head).is_empty()
}

test "a backup can't be called before their hours begin" {
  duty = Duty { role: :backup(30), shifts: [span(0, 100), span(200, 230)] }
  expect hours(ana(duty, [span(0, 999)]), head) == [span(30, 100)]
}
