import ./samples { head_scan, on_duty, on_shift, span }

const head = head_scan(reading: 20, target: 60)

fn window_hours(reader: Reader, scan: Scan) -> List<Span> {
  windows_for([reader], scan).map(window => window.hours)
}

test "a reader needs the specialty, and an approval at that site" {
  reader = on_shift(span(0, 100), [span(0, 999)])
  expect window_hours(reader, head) == [span(0, 100)]
  expect window_hours(reader, Scan { ..head, specialty: "chest" }).is_empty()
  expect window_hours(reader, Scan { ..head, site: "South" }).is_empty()
}

test "a lapse in approval splits a shift, and a renewal doesn't" {
  duty = Duty { shifts: [span(0, 100)] }
  expect window_hours(on_duty([duty], [span(51, 90), span(10, 50)]), head)
    == [span(10, 50), span(51, 90)]
  expect window_hours(on_duty([duty], [span(50, 90), span(10, 50)]), head) == [span(10, 90)]
}

test "two shifts in a row stay apart" {
  shifts: List<Span> = [span(0, 100), span(100, 200)]
  expect window_hours(on_duty([Duty { shifts }], [span(0, 999)]), head) == shifts
}

test "a duty may be limited to some sites or urgencies" {
  duty = Duty { shifts: [span(0, 100)], sites: ["North"], urgencies: ["stat"] }
  expect window_hours(on_duty([duty], [span(0, 999)]), head) == [span(0, 100)]
  for other in [Duty { ..duty, sites: ["South"] }, Duty { ..duty, urgencies: ["routine"] }] {
    expect window_hours(on_duty([other], [span(0, 999)]), head).is_empty()
  }
}

test "a backup can't be called before their hours begin" {
  duty = Duty { role: :backup(30), shifts: [span(0, 100), span(200, 230)] }
  expect window_hours(on_duty([duty], [span(0, 999)]), head) == [span(30, 100)]
}
