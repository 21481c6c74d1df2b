fn span(from: Instant, until: Instant) -> Span { Span { from, until } }

test "spans that touch or overlap are joined, in whatever order they come" {
  expect union([span(5, 9), span(0, 5), span(6, 7)]) == [span(0, 9)]
}

test "a gap of one second keeps two spans apart" {
  expect union([span(6, 9), span(0, 5)]) == [span(0, 5), span(6, 9)]
}

test "a span has its start and not its end" {
  expect span(2, 4).has(2) and span(2, 4).has(3) and not span(2, 4).has(4)
  expect span(2, 4).seconds() == 2
}
