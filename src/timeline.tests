fn shift(reader: Size, from: Instant, until: Instant) -> Window {
  Window { reader, role: :shift, hours: Span { from, until } }
}

fn piece(from: Instant, until: Instant, first: Window?, cover: verdicts.Cover) -> Piece {
  Piece { arrivals: Span { from, until }, verdict: Verdict { first, cover } }
}

test "a handover leaves a gap when the target is under two readings" {
  early = shift(0, 0, 100)
  late = shift(1, 100, 200)
  expect map_arrivals(
    [early, late],
    Timing { reading: 20, target: 30 },
    Span { from: 0, until: 200 },
  )
    == [
      piece(0, 81, early, :fragile(0)),
      piece(81, 90, late, :uncovered),
      piece(90, 181, late, :fragile(1)),
      piece(181, 200, none, :uncovered),
    ]
}

test "a shift that's about to start overtakes a backup" {
  backup = Window { ..shift(0, 0, 500), role: :backup(30) }
  day = shift(1, 100, 500)
  expect map_arrivals(
    [backup, day],
    Timing { reading: 20, target: 60 },
    Span { from: 0, until: 200 },
  )
    == [
      piece(0, 60, backup, :fragile(0)),
      piece(60, 70, backup, :covered),
      piece(70, 200, day, :covered),
    ]
}

test "with no windows, the whole period is uncovered" {
  expect map_arrivals([], Timing { reading: 1, target: 1 }, Span { from: 5, until: 9 })
    == [piece(5, 9, none, :uncovered)]
}
