import ./samples { head_scan, instant_scan, on_shift, span }

const period = span(0, 100)

test "nobody gains by being their own second reader" {
  tally = Tally([on_shift(span(0, 50), [span(0, 20)])], instant_scan, period)
  expect tally.gain(0) == [span(20, 50)]
}

test "a gain leaves out what's covered, and the gaps closed leave out what's fragile too" {
  readers = [
    on_shift(span(0, 20), [period]),
    on_shift(span(0, 40), [period]),
    on_shift(span(10, 60), []),
  ]
  tally = Tally(readers, instant_scan, period)
  expect tally.gain(2) == [span(20, 60)]
  expect tally.gaps_closed(2) == [span(40, 60)]
}

type Tick = Int where 0 <= it <= 10
data Hours { one: Tick, other: Tick }
data Person { shift: Hours, approved: List<Hours> }

fn Hours.span(self) -> Span { span(min(@one, @other) * 10, max(@one, @other) * 10 + 10) }

test "after each approval, the totals are those of a new analysis" (
  people: List<Person>,
  approved: List<Tick>,
) {
  scan = head_scan(reading: 15, target: 25)
  var readers =
    people.map(person => on_shift(person.shift.span(), person.approved.map(hours => hours.span())))
  var tally = Tally(readers, scan, period)
  expect tally.totals() == coverage.analyze(readers, scan, period).totals()
  for id in approved.filter(id => id < readers.size) {
    tally.approve(id)
    readers[id] = readers[id].with_approval("North", spans.all_time)
    expect tally.totals() == coverage.analyze(readers, scan, period).totals()
    expect tally.gain(id).is_empty()
  }
}
