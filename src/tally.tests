import ./roster { Approval, Duty }
import ./verdicts { Timing }

const period = Span { from: 0, until: 100 }

// A reading takes one second and can't wait, so a reader's arrivals are just their hours.
const head = Scan {
  site: "North",
  kind: "CT head",
  urgency: "stat",
  specialty: "neuro",
  timing: Timing { reading: 1, target: 1 },
}

fn span(from: spans.Instant, until: spans.Instant) -> Span { Span { from, until } }

fn reader(shift: Span, approved: [Span]) -> Reader {
  Reader {
    name: "someone",
    specialties: ["neuro"],
    approvals: approved.map(valid => Approval { site: "North", valid }),
    duties: [Duty { shifts: [shift] }],
  }
}

test "nobody gains by being their own second reader" {
  tally = Tally([reader(span(0, 50), [span(0, 20)])], head, period)
  expect tally.gain(0) == [span(20, 50)]
}

test "a gain leaves out what's covered, and the gaps closed leave out what's fragile too" {
  readers = [reader(span(0, 20), [period]), reader(span(0, 40), [period]), reader(span(10, 60), [])]
  tally = Tally(readers, head, period)
  expect tally.gain(2) == [span(20, 60)]
  expect tally.gaps_closed(2) == [span(40, 60)]
}

type Tick = Int where 0 <= it <= 10
data Hours { one: Tick, other: Tick }
data Person { shift: Hours, approved: List<Hours> }

fn Hours.span(self) -> Span { span(min(@one, @other) * 10, max(@one, @other) * 10 + 10) }

test "after each approval, the totals are those of a new analysis" (
  people: List<Person>,
  approved: List<Tick>,
) {
  scan = Scan { ..head, timing: Timing { reading: 15, target: 25 } }
  var readers =
    people.map(person => reader(person.shift.span(), person.approved.map(hours => hours.span())))
  var tally = Tally(readers, scan, period)
  expect tally.totals() == coverage.analyze(readers, scan, period).totals()
  for id in approved.filter(id => id < readers.size) {
    tally.approve(id)
    readers[id] = readers[id].with_approval("North", spans.all_time)
    expect tally.totals() == coverage.analyze(readers, scan, period).totals()
    expect tally.gain(id).is_empty()
  }
}
