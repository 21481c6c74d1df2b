const timing = Timing { reading: 20, target: 60 }
const day = Window { reader: 0, role: :shift, hours: Span { from: 100, until: 200 } }
const on_call = Window { reader: 1, role: :backup(30), hours: Span { from: 0, until: 300 } }

fn both(one: Window, another: Window, arrival: Instant) -> Verdict {
  one.verdict(timing, arrival).plus(another.verdict(timing, arrival), arrival)
}

test "a reading may end with its window, but not after it" {
  expect day.verdict(timing, 180) == Verdict { first: day, cover: :fragile(0) }
  expect day.verdict(timing, 181) == nobody
}

test "a scan may wait for a window, until its target is missed" {
  expect day.verdict(timing, 60) == Verdict { first: day, cover: :fragile(0) }
  expect day.verdict(timing, 59) == Verdict { first: day, cover: :uncovered }
}

test "a backup starts after the call-out, and loses a tie" {
  expect on_call.finish(timing, 69) == 119
  expect both(day, on_call, 69) == Verdict { first: on_call, cover: :covered }
  expect both(day, on_call, 70).first == day
  expect both(on_call, day, 70).first == day
}

test "one person with two windows is still a single reader" {
  expect both(day, Window { ..on_call, reader: 0 }, 150).cover == :fragile(0)
}
