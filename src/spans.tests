import ./samples { span }

test "spans that touch or overlap are joined, in whatever order they come" {
  expect union([span(5, 9), span(0, 5), span(6, 7)]) == [span(0, 9)]
}

test "a gap of one second keeps two spans apart" {
  expect union([span(6, 9), span(0, 5)]) == [span(0, 5), span(6, 9)]
}

test "a span has its start and not its end" {
  expect span(2, 4).has(2) and span(2, 4).has(3) and not span(2, 4).has(4)
  expect span(2, 4).seconds() == 2
}

// One bit for each second, from 0 to 6.
fn spans_of(bits: Int) -> List<Span> {
  seconds = [0, 1, 2, 3, 4, 5, 6].filter(second => (bits >> second) % 2 == 1)
  union(seconds.map(second => span(second, second + 1)))
}

test "a difference has just the seconds of the first that the second lacks" {
  for bits in 0..128 {
    for removed in 0..128 {
      expect difference(spans_of(bits), spans_of(removed)) == spans_of(bits & ~removed)
    }
  }
}

expect total_seconds([span(0, 5), span(6, 9)]) == 8
